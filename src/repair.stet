// Makes corrections to a phrase, and leaves the rest of it as it was written.

// `start` and `end` count the phrase's UTF-8 bytes, and `text` is what's between them.
pub data Correction { text: Text, start: Size, end: Size, replacement: Text }

// Where the last correction ends.
spec fn end_of(corrections: [Correction]) -> Int { corrections.last()?.end else 0 }

// The corrections are all in the text, from left to right, and don't overlap.
spec fn are_in_order(text: [u8], corrections: [Correction]) -> Bool {
  claim if result { corrections.size <= end_of(corrections) <= text.size }

  last = corrections.last() else return true
  others = corrections[..corrections.size - 1]
  are_in_order(text, others) and end_of(others) <= last.start < last.end <= text.size
}

// The text with its corrections made, as far as the end of the last one.
spec fn corrected_start(text: [u8], corrections: [Correction]) -> [u8] {
  last = corrections.last() else return []
  others = corrections[..corrections.size - 1]
  if not are_in_order(text, corrections) { return [] }
  corrected_start(text, others) + text[end_of(others)..last.start] + last.replacement.bytes
}

// `output` is the text with these corrections made, and no other change.
pub spec fn is_corrected(text: [u8], corrections: [Correction], output: [u8]) -> Bool {
  are_in_order(text, corrections)
    and output == corrected_start(text, corrections) + text[end_of(corrections)..]
}

// Where the byte at `at` ends up, once the corrections that come before it are made.
pub spec fn moved(at: Int, corrections: [Correction]) -> Int {
  last = corrections.last() else return at
  growth = if last.end <= at { last.replacement.size - (last.end - last.start) } else { 0 }
  moved(at, corrections[..corrections.size - 1]) + growth
}

proof fn moves_with_the_end(text: [u8], corrections: [Correction], at: Int) {
  require are_in_order(text, corrections), end_of(corrections) <= at

  claim moved(at, corrections) == corrected_start(text, corrections).size + at - end_of(corrections)

  if not corrections.is_empty() {
    moves_with_the_end(text, corrections[..corrections.size - 1], at)
  }
}

// A part of the text that no correction touches is still there, in its place.
pub proof fn keeps_untouched(
  text: [u8],
  corrections: [Correction],
  output: [u8],
  start: Int,
  end: Int,
) {
  require is_corrected(text, corrections, output), 0 <= start < end <= text.size
  require every correction in corrections { correction.end <= start or end <= correction.start }

  claim appears_at(output, text[start..end], moved(start, corrections))

  keeps_untouched_in_start(text, corrections, start, end)
  if end_of(corrections) <= start { moves_with_the_end(text, corrections, start) }
}

proof fn keeps_untouched_in_start(text: [u8], corrections: [Correction], start: Int, end: Int) {
  require are_in_order(text, corrections), 0 <= start < end <= text.size
  require every correction in corrections { correction.end <= start or end <= correction.start }

  claim end_of(corrections) <= start
    or appears_at(corrected_start(text, corrections), text[start..end], moved(start, corrections))

  if not corrections.is_empty() {
    others = corrections[..corrections.size - 1]
    keeps_untouched_in_start(text, others, start, end)
    if end_of(others) <= start { moves_with_the_end(text, others, start) }
  }
}

// Where the word at `start` goes, once this correction is made at `at`.
fn Correction.shift(self, start: Size, at: Size) -> Size {
  if start < at { return start }

  // An ending that becomes a whole word gets a space before it.
  start + @replacement.size - if start == at { @replacement.trim_start().size } else { @text.size }
}

// One way to correct the words so far. `output` takes the place of the phrase's first `done` bytes.
// `starts` follows some of the phrase's words, as the corrections move them.
pub type Repair {
  output: Text = "",
  done: Size = 0,
  pub readonly starts: List<Size>,
  pub readonly made: ProofOnly<List<Correction>> = proof_only([]),
}

pub spec fn Repair.is_of(self, text: Str) -> Bool {
  are_in_order(text, @made)
    and @done == end_of(@made)
    and @output.bytes == corrected_start(text, @made)
}

pub fn Repair.new(take starts: List<Size>) -> Repair {
  claim result.made.is_empty() and every text: Str { result.is_of(text) }

  Repair { starts }
}

pub fn Repair.is_like(self, other: Repair) -> Bool {
  @output == other.output and @done == other.done
}

pub fn Repair.extended(self, text: Str, corrections: [Correction]) -> Repair {
  proved require @is_of(text)
  proved require every correction in corrections { correction.start < correction.end <= text.size }
  claim result.is_of(text) and result.made == @made + corrections

  var repair = self
  for correction in corrections {
    repair.output.add(text[repair.done..correction.start])
    repair.starts = repair.starts.map(start => correction.shift(start, repair.output.size))
    repair.output.add(correction.replacement)
    repair.done = correction.end
    repair.made = proof_only(repair.made + [correction])
  }

  repair
}

// The whole phrase, with the corrections so far.
pub fn Repair.finished(self, text: Str) -> Text {
  proved require @is_of(text)
  claim is_corrected(text, @made, result) and @made.size <= text.size

  @output + text[@done..]
}
