// A phrase with its cheapest readings, and the corrections that they need. The findings and the
// suggestions are both made from this.
import ./choice { Choice }
import ./circumflex
import ./dictionary { Candidate, Sense }
import ./grammar { Grammar }
import ./letters { Mutation }
import ./lookup { Lookup, Word }
import ./meaning
import ./phrase { Span }
import ./repair { Correction }
import ./search { Step }

// A phrase, its known words, and the best steps at each of them.
pub data Analysis { text: Str, words: List<Word>, layers: List<List<Step>>, unknown: List<Span> }

// The correction covers just one of the known words, and quotes the bytes that are there.
pub spec fn Analysis.is_on_known_word(self, correction: Correction) -> Bool {
  correction.start < correction.end <= @text.size
    and correction.text.bytes == @text.bytes[correction.start..correction.end]
    and any word in @words {
      word.span.start == correction.start and word.span.end == correction.end
    }
}

// The correction keeps this sense's two-letter letter whole, and changes nothing but the mutation
// and a missing circumflex. So it never takes a circumflex away.
pub spec fn is_well_spelled(
  correction: Correction,
  sense: Sense,
  candidate: Candidate,
  to: Mutation,
) -> Bool {
  (written, replacement) = (correction.text, correction.replacement)
  if candidate.is_bare {
    circumflex.is_faithful(sense.letter, written, candidate.mutation, replacement, to)
  } else {
    letters.keeps_whole(sense.letter, written, candidate.mutation, replacement, to)
      and letters.changes_only_initial(sense.letter, written, candidate.mutation, replacement, to)
  }
}

// One of the ways that are left to read the word at `start` has this meaning.
pub spec fn Analysis.may_mean(self, welsh: Grammar, start: Int, given: Str) -> Bool {
  any word in @words {
    word.span.start == start
      and any candidate in word.candidates { meaning.has_meaning(welsh, candidate, given) }
  }
}

// The words are in the order that they were written, and each step reads its word as a candidate.
pub spec fn Analysis.is_aligned(self) -> Bool {
  @layers.size == @words.size
    and every at in 1..@words.size { @words[at - 1].span.end <= @words[at].span.start }
    and every at, steps in @layers {
      every step in steps { @words[at].candidates.has(step.candidate) }
    }
}

pub fn analyze(welsh: Grammar, text: Str, choices: [Choice]) -> Analysis {
  claim result.text == text and result.is_aligned()
  claim search.has_wrong_step(result.layers) == not meaning.has_good_reading(welsh, result.words)
  claim result.words == lookup.look_up(welsh, text, choices).words
    and result.unknown == lookup.look_up(welsh, text, choices).unknown

  Lookup { words, unknown } = lookup.look_up(welsh, text, choices)
  Analysis { text, layers: search.best_steps(welsh, words), words, unknown }
}

pub fn Analysis.is_wrong(self) -> Bool { @layers.any(steps => steps.any(step => step.is_wrong())) }

fn Analysis.correction(self, at: Size, replacement: Str) -> Correction {
  span = @words[at].span
  Correction { text: span.text(@text), start: span.start, end: span.end, replacement }
}

// Whether the word at `at` is joined to the one before it, as in "mae'r".
fn Analysis.is_joined(self, at: Size) -> Bool {
  start = @words[at].span.start
  @words.any(word => word.span.end == start) or @unknown.any(span => span.end == start)
}

// What takes the place of the word at `at`, when the next word has it spelled as `key`.
fn Analysis.respelled(self, at: Size, key: Str) -> Text {
  // It takes both words to tell whether a lone Y is in capitals, or just begins a sentence.
  span = @words[at].span
  end = if letters.is_all_capitals(span.text(@text)) { span.end } else { @words[at + 1].span.end }
  word = letters.capitalized_like(@text[span.start..end], key)
  if @is_joined(at) and not phrase.starts_with_apostrophe(key) { " {word}" } else { word }
}

pub fn Analysis.corrections(self, welsh: Grammar, at: Size, step: Step) -> List<Correction> {
  claim every correction in result { @is_on_known_word(correction) }
  claim result.is_empty() == not step.is_wrong()
  claim if @is_aligned() {
    every correction in result {
      if correction.start == @words[at].span.start {
        is_well_spelled(
          correction,
          welsh.sense(step.candidate),
          step.candidate,
          step.judgment.mutation,
        )
      }
    }
  }

  var corrections = List<Correction>()
  span = @words[at].span
  if step.judgment.respelling is some(spelling) {
    corrections.push(@correction(at - 1, @respelled(at - 1, welsh.spellings[spelling].key)))
  }

  (written, required) = (step.candidate.mutation, step.judgment.mutation)
  letter = welsh.sense(step.candidate).letter
  if step.candidate.is_bare {
    whole = circumflex.corrected(span.text(@text), step.candidate.key, letter, written, required)
    corrections.push(@correction(at, whole))
  } else if written != required {
    corrections.push(@correction(at, letters.remutate(span.text(@text), letter, written, required)))
  }

  corrections
}

// One of the best readings makes this correction, for the word at `at`.
pub spec fn Analysis.proposes_at(self, welsh: Grammar, at: Int, correction: Correction) -> Bool {
  0 <= at < @layers.size and any step in @layers[at] {
    @corrections(welsh, at, step) returns _ and @corrections(welsh, at, step).has(correction)
  }
}

pub spec fn Analysis.proposes(self, welsh: Grammar, correction: Correction) -> Bool {
  opaque
  @is_on_known_word(correction)
    and any at in 0..@layers.size { @proposes_at(welsh, at, correction) }
}
