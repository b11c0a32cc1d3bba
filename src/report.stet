// What the server has to say about a phrase.
part proofs/report

import json { Json }
import ./circumflex
import ./dictionary { Candidate, Sense }
import ./grammar { Grammar }
import ./intent { Intent }
import ./judge { Context }
import ./letters { Mutation }
import ./lookup { Lookup, tokens_of }
import ./meaning { Choice }
import ./phrase { Span }
import ./repair { Correction, Repair }
import ./search { Sources, Step, Word }
import ./settle

// Each ambiguous word can double the number of ways to correct a phrase.
const max_suggestions = 8

// Here `start` and `end` always count the phrase's UTF-8 bytes, and `text` is what's between them.
pub data Unknown { text: Text, start: Size, end: Size }
pub data Trigger { text: Text, start: Size, end: Size, meaning: Text }

// One thing that the writer may have meant by a word. `mutation` is the one that it then needs.
pub data Reading {
  base: Text,
  meaning: Text,
  mutation: Mutation,
  trigger: Trigger?,
  reason: Text,
  corrections: List<Correction>,
}

// A word `depends` if it's right in some readings, in which another word is wrong instead.
pub type Status = right | wrong | depends | unchecked

// A word that has been changed, or should have been.
pub data Finding { text: Text, start: Size, end: Size, status: Status, readings: List<Reading> }

pub type Verdict = ok | wrong

// Each suggestion is the whole phrase, with the corrections of one reading.
pub data Report is Json {
  verdict: Verdict,
  suggestions: List<Text>,
  words: List<Finding>,
  unknown: List<Unknown>,
}

// A phrase, its known words, and the best steps at each of them.
type Analysis { text: Str, words: List<Word>, layers: List<List<Step>>, unknown: List<Span> }

// The correction covers just one of the known words, and quotes the bytes that are there.
spec fn Analysis.is_on_known_word(self, correction: Correction) -> Bool {
  correction.start < correction.end <= @text.size
    and correction.text.bytes == @text.bytes[correction.start..correction.end]
    and any word in @words {
      word.span.start == correction.start and word.span.end == correction.end
    }
}

spec fn Analysis.are_well_placed(self, readings: [Reading]) -> Bool {
  every reading in readings {
    every correction in reading.corrections { @is_on_known_word(correction) }
  }
}

// The bytes that are quoted for an unknown word are at its place, and no known word overlaps it.
spec fn Analysis.stands_apart(self, unknown: Unknown) -> Bool {
  unknown.start < unknown.end <= @text.size
    and unknown.text.bytes == @text.bytes[unknown.start..unknown.end]
    and every word in @words {
      word.span.end <= unknown.start or unknown.end <= word.span.start
    }
}

// The correction keeps this sense's two-letter letter whole, and changes nothing but the mutation
// and a missing circumflex. So it never takes a circumflex away.
spec fn is_well_spelled(
  correction: Correction,
  sense: Sense,
  candidate: Candidate,
  to: Mutation,
) -> Bool {
  (written, replacement) = (correction.text, correction.replacement)
  if candidate.is_bare {
    circumflex.is_faithful(sense.letter, written, candidate.mutation, replacement, to)
  } else {
    letters.keeps_whole(sense.letter, written, candidate.mutation, replacement, to)
      and letters.changes_only_initial(sense.letter, written, candidate.mutation, replacement, to)
  }
}

// That's so wherever the reading corrects the word at `start`.
spec fn Reading.keeps_whole(self, start: Int, sense: Sense, candidate: Candidate) -> Bool {
  @base == sense.word and every correction in @corrections {
    if correction.start == start { is_well_spelled(correction, sense, candidate, @mutation) }
  }
}

spec fn keeps_letters_whole(welsh: Grammar, word: Word, readings: [Reading]) -> Bool {
  opaque
  every reading in readings {
    any candidate in word.candidates {
      welsh.dictionary.senses.get(candidate.sense) is some(sense)
        and reading.keeps_whole(word.span.start, sense, candidate)
    }
  }
}

// One of the ways that are left to read the word at `start` has this meaning.
spec fn Analysis.may_mean(self, welsh: Grammar, start: Int, given: Str) -> Bool {
  any word in @words {
    word.span.start == start
      and any candidate in word.candidates { meaning.has_meaning(welsh, candidate, given) }
  }
}

// The reading gives such a meaning to the word at `start`, and to its trigger.
spec fn Analysis.allows(self, welsh: Grammar, start: Int, reading: Reading) -> Bool {
  opaque
  @may_mean(welsh, start, reading.meaning)
    and if reading.trigger is some(trigger) { @may_mean(welsh, trigger.start, trigger.meaning) }
}

fn analyze(welsh: Grammar, text: Str, meant: [Intent]) -> Analysis {
  claim result.text == text and result.is_aligned()
  claim search.has_wrong_step(result.layers) == not meaning.has_good_reading(welsh, result.words)
  claim result.words == lookup.look_up(welsh, text, meant).words
    and result.unknown == lookup.look_up(welsh, text, meant).unknown

  Lookup { words, unknown } = lookup.look_up(welsh, text, meant)
  Analysis { text, layers: search.best_steps(welsh, words), words, unknown }
}

fn Analysis.correction(self, at: Size, replacement: Str) -> Correction {
  span = @words[at].span
  Correction { text: span.text(@text), start: span.start, end: span.end, replacement }
}

// Whether the word at `at` is joined to the one before it, as in "mae'r".
fn Analysis.is_joined(self, at: Size) -> Bool {
  start = @words[at].span.start
  @words.any(word => word.span.end == start) or @unknown.any(span => span.end == start)
}

// What takes the place of the word at `at`, when the next word has it spelled as `key`.
fn Analysis.respelled(self, at: Size, key: Str) -> Text {
  // It takes both words to tell whether a lone Y is in capitals, or just begins a sentence.
  span = @words[at].span
  end = if letters.is_all_capitals(span.text(@text)) { span.end } else { @words[at + 1].span.end }
  word = letters.capitalized_like(@text[span.start..end], key)
  if @is_joined(at) and not phrase.starts_with_apostrophe(key) { " {word}" } else { word }
}

fn Analysis.corrections(self, welsh: Grammar, at: Size, step: Step) -> List<Correction> {
  claim every correction in result { @is_on_known_word(correction) }
  claim result.is_empty() == not step.is_wrong()
  claim if @is_aligned() {
    every correction in result {
      if correction.start == @words[at].span.start {
        is_well_spelled(
          correction,
          welsh.sense(step.candidate),
          step.candidate,
          step.judgment.mutation,
        )
      }
    }
  }

  var corrections = List<Correction>()
  span = @words[at].span
  if step.judgment.respelling is some(spelling) {
    corrections.push(@correction(at - 1, @respelled(at - 1, welsh.spellings[spelling].key)))
  }

  (written, required) = (step.candidate.mutation, step.judgment.mutation)
  letter = welsh.sense(step.candidate).letter
  if step.candidate.is_bare {
    whole = circumflex.corrected(span.text(@text), step.candidate.key, letter, written, required)
    corrections.push(@correction(at, whole))
  } else if written != required {
    corrections.push(@correction(at, letters.remutate(span.text(@text), letter, written, required)))
  }

  corrections
}

fn reason_for(welsh: Grammar, step: Step) -> Text {
  var reason: Text = match step.judgment.cause {
    :rule(at) => welsh.rules[at].reason
    :nothing => "Nothing here changes this word."
    :unknown => "This can't be checked, because what comes before it isn't known."
    :title => "This isn't checked, because it comes after a title."
    :impossible_pair => "This can't be checked, because it doesn't fit after the word before it."
  }

  if step.judgment.respelling is some(at) { reason.add(" {welsh.spellings[at].reason}") }
  if step.candidate.is_bare { reason.add(" {welsh.circumflex_for(step.candidate).reason}") }
  reason
}

// Returns a reading for each word that could be the step's trigger, or one if there's no trigger.
fn Analysis.readings(
  self,
  welsh: Grammar,
  at: Size,
  sources: Sources,
  step: Step,
) -> List<Reading> {
  claim @are_well_placed(result)
  claim not result.is_empty()
    and every reading in result { reading.corrections == @corrections(welsh, at, step) }
  claim if @is_aligned() and @layers[at].has(step) {
    keeps_letters_whole(welsh, @words[at], result)
      and every reading in result { @allows(welsh, @words[at].span.start, reading) }
  }

  sense = welsh.sense(step.candidate)
  reading = Reading {
    base: sense.word,
    meaning: sense.meaning,
    mutation: step.judgment.mutation,
    trigger: none,
    reason: reason_for(welsh, step),
    corrections: @corrections(welsh, at, step),
  }

  triggers = search.triggers(@layers, sources, step).map(((position, candidate)) => {
    span = @words[position].span
    Trigger {
      text: span.text(@text),
      start: span.start,
      end: span.end,
      meaning: welsh.sense(candidate).meaning,
    }
  })

  if triggers.is_empty() {
    [reading]
  } else {
    triggers.map(trigger => Reading { ..reading, trigger })
  }
}

fn status_of(steps: [Step]) -> Status {
  if steps.all(step => step.is_wrong()) { return :wrong }
  if steps.any(step => step.is_wrong()) { return :depends }
  if steps.any(step => step.judgment.cause is :unknown | :title | :impossible_pair) {
    :unchecked
  } else {
    :right
  }
}

// The finding is about a known word, and its corrections keep two-letter letters whole.
spec fn Analysis.spells_well(self, welsh: Grammar, finding: Finding) -> Bool {
  opaque
  any word in @words {
    word.span.start == finding.start
      and word.span.end == finding.end
      and keeps_letters_whole(welsh, word, finding.readings)
  }
}

spec fn Finding.has_correction(self) -> Bool {
  any reading in @readings { not reading.corrections.is_empty() }
}

spec fn Finding.lists(self, correction: Correction) -> Bool {
  any reading in @readings { reading.corrections.has(correction) }
}

fn Analysis.finding(self, welsh: Grammar, at: Size, sources: Sources) -> Finding? {
  claim if result is some(finding) { @are_well_placed(finding.readings) }
  claim (result is some(finding) and finding.has_correction())
    == any step in @layers[at] { step.is_wrong() }
  claim if @is_aligned() and result is some(finding) { @spells_well(welsh, finding) }
  claim if @is_aligned() and result is some(finding) {
    every reading in finding.readings { @allows(welsh, finding.start, reading) }
  }

  claim every correction: Correction {
    if @proposes_at(welsh, at, correction) { result is some(finding) and finding.lists(correction) }
  }

  steps = @layers[at]
  if steps.all(step => step.candidate.mutation is :radical and not step.is_wrong()) { return none }
  var readings = List<Reading>()
  for done, step in steps {
    invariant if @is_aligned() { keeps_letters_whole(welsh, @words[at], readings) }
    invariant if @is_aligned() {
      every reading in readings { @allows(welsh, @words[at].span.start, reading) }
    }

    invariant if every other in steps { not other.is_wrong() } {
      every reading in readings { reading.corrections.is_empty() }
    }

    invariant every earlier in steps[..done] {
      any reading in readings { reading.corrections == @corrections(welsh, at, earlier) }
    }

    for reading in @readings(welsh, at, sources, step) { readings.push_unique(reading) }
  }

  span = @words[at].span
  Finding {
    text: span.text(@text),
    start: span.start,
    end: span.end,
    status: status_of(steps),
    readings,
  }
}

type Repairs = List<Repair>

fn add_repair(edit repairs: Repairs, take added: Repair) {
  claim identical(repairs, old repairs) or identical(repairs, old repairs + [added])

  if repairs.size < max_suggestions and not repairs.any(other => other.is_like(added)) {
    repairs.push(added)
  }
}

// A corrected phrase, and the learner's choices for the same words in it.
data Suggestion { text: Text, meant: List<Intent> }

fn Suggestion.is_accepted(self, welsh: Grammar) -> Bool {
  lookup.fits(welsh, @text, @meant) and not analyze(welsh, @text, @meant).is_wrong()
}

// Follows the steps from word to word, so that no suggestion mixes two readings.
fn Analysis.suggestions(self, welsh: Grammar, meant: [Intent]) -> List<Suggestion> {
  claim every suggestion in result { @suggests(welsh, suggestion.text) }

  untouched = Repair(meant.map(choice => choice.start))
  var reached = Map<Context, Repairs>.of_pairs([(judge.sentence_start(welsh), [untouched])])
  for at, steps in @layers {
    invariant every _, repairs in reached { @are_sound(welsh, repairs) }

    var next = Map<Context, Repairs>()
    for step in steps {
      invariant every _, repairs in next { @are_sound(welsh, repairs) }

      corrections = @corrections(welsh, at, step)
      prove every correction in corrections { @proposes(welsh, correction) }
      earlier = reached.get(step.before) else panic("each step follows another")
      for so_far in earlier {
        add_repair(edit next.get_or_insert(step.after, []), so_far.extended(@text, corrections))
      }
    }

    reached = next
  }

  var whole = Repairs()
  for _, repairs in reached {
    invariant @are_sound(welsh, whole)

    for complete in repairs { add_repair(edit whole, complete) }
  }

  whole.map(complete => Suggestion {
    text: complete.finished(@text),
    meant: List.filled_by(meant.size, at => Intent { ..meant[at], start: complete.starts[at] }),
  })
}

fn Analysis.is_wrong(self) -> Bool { @layers.any(steps => steps.any(step => step.is_wrong())) }

// A correction beside an apostrophe may change where the words are split, and one that makes or
// unmakes a title changes the gap after it. A tutor's spelling could even make an address.
fn Analysis.could_be_resplit(self, welsh: Grammar, correction: Correction) -> Bool {
  phrase.ends_with_apostrophe(@text[..correction.start])
    or phrase.starts_with_apostrophe(@text[correction.end..])
    or phrase.is_address(correction.replacement)
    or [correction.text, correction.replacement].any(
      word => phrase.starts_with_apostrophe(word)
        or phrase.is_title(word, listed => welsh.dictionary.knows(listed))
    )
}

// A corrected phrase usually has a reading that satisfies the rules, and so is accepted. But if the
// reading has an impossible pair, a new form may look like a word that avoids it. And the phrase
// may be split in another way, a pronoun may settle another word, or a word may have a lookalike.
fn Analysis.could_be_reread(self, welsh: Grammar, findings: [Finding]) -> Bool {
  @layers.any(steps => steps.any(step => step.judgment.cause is :impossible_pair))
    or findings.any(
      finding => finding.readings.any(
        reading => reading.corrections.any(
          correction => @could_be_resplit(welsh, correction)
            or settle.tells_apart(welsh, correction.text, correction.replacement)
            or lookup.could_change_lookalikes(welsh, correction.text, correction.replacement)
        )
      )
    )
}

// A suggestion is the phrase with some of the report's corrections made, and no other change. Each
// unknown word is still there, moved only by the corrections that come before it.
spec fn is_faithful(text: Str, words: [Finding], unknown: [Unknown], suggestion: Str) -> Bool {
  opaque
  any made: [Correction] {
    repair.is_corrected(text, made, suggestion)
      and every correction in made {
        any word in words { word.lists(correction) }
      }
      and every word in unknown {
        appears_at(suggestion, word.text, repair.moved(word.start, made))
      }
  }
}

// No reading gives the word at `start` any other meaning, even as a trigger.
spec fn only_means(words: [Finding], start: Int, said: Str) -> Bool {
  opaque
  every word in words {
    every reading in word.readings {
      (word.start != start or reading.meaning == said)
        and if reading.trigger is some(trigger) and trigger.start == start {
          trigger.meaning == said
        }
    }
  }
}

fn Analysis.findings(self, welsh: Grammar) -> List<Finding> {
  claim every word in result { @are_well_placed(word.readings) }
  claim @is_covered_by(welsh, result, @layers.size)
  claim search.has_wrong_step(@layers) == any word in result { word.has_correction() }
  claim if @is_aligned() {
    every word in result { @spells_well(welsh, word) }
  }

  claim if @is_aligned() {
    every word in result {
      every reading in word.readings { @allows(welsh, word.start, reading) }
    }
  }

  sources = search.sources(welsh, @layers)
  var words = List<Finding>()
  for at in 0..@layers.size {
    if @finding(welsh, at, sources[at]) is some(finding) { words.push(finding) }
  }

  words
}

fn Analysis.unknown_words(self) -> List<Unknown> {
  @unknown.map(span => Unknown { text: span.text(@text), start: span.start, end: span.end })
}

spec fn spares(words: [Finding], address: Span) -> Bool {
  every word in words {
    every reading in word.readings {
      every correction in reading.corrections {
        correction.end <= address.start or address.end <= correction.start
      }
    }
  }
}

pub fn check(welsh: Grammar, text: Str, meant: [Intent] = []) -> Report {
  // A phrase is never marked wrong if one of its readings satisfies the rules.
  claim every reading: [Choice] {
    if meaning.satisfies_rules(welsh, analyze(welsh, text, meant).words, reading) {
      result.verdict is :ok and result.suggestions.is_empty()
    }
  }

  // And it's always marked wrong if it has no good reading.
  claim (result.verdict is :ok)
    == meaning.has_good_reading(welsh, analyze(welsh, text, meant).words)

  // A phrase is marked wrong just when the report has a correction for it.
  claim (result.verdict is :wrong) == any word in result.words { word.has_correction() }

  // Every correction points to its exact place, and never to an unknown word.
  claim every word in result.words { analyze(welsh, text, meant).are_well_placed(word.readings) }

  // No correction touches an address.
  claim every address in phrase.addresses(text) { spares(result.words, address) }

  // What the learner is told to write never splits a two-letter letter, and putting back a
  // circumflex changes nothing else but the mutation.
  claim every word in result.words { analyze(welsh, text, meant).spells_well(welsh, word) }

  // Each word that the dictionary lacks is listed as unknown, at its exact place.
  claim every unknown in result.unknown { analyze(welsh, text, meant).stands_apart(unknown) }
  claim every token in tokens_of(welsh, text) {
    welsh.dictionary.knows(token.span.text(text)) or any unknown in result.unknown {
      unknown.start == token.span.start and unknown.end == token.span.end
    }
  }

  // A suggestion differs from the phrase only at its corrections, and keeps each unknown word.
  claim every suggestion in result.suggestions {
    is_faithful(text, result.words, result.unknown, suggestion)
  }

  // A meaning that was chosen is never overruled.
  claim every choice in meant {
    if choice.wish is :meaning(said) { only_means(result.words, choice.start, said) }
  }

  // A word that's left is listed as unknown, and so by the claims above is never changed.
  claim every choice in meant {
    if choice.wish is :leave {
      any unknown in result.unknown { unknown.start == choice.start }
    }
  }

  analysis = analyze(welsh, text, meant)
  words = analysis.findings(welsh)
  prove every choice in meant {
    if choice.wish is :meaning(said) { only_means(words, choice.start, said) }
  } by {
    if choice.wish is :meaning(said) { keeps_meaning(welsh, analysis, words, choice.start, said) }
  }

  unknown = analysis.unknown_words()
  is_wrong = analysis.is_wrong()
  var made: List<Suggestion> = if is_wrong { analysis.suggestions(welsh, meant) } else { [] }
  if is_wrong and analysis.could_be_reread(welsh, words) {
    made.retain(suggestion => suggestion.is_accepted(welsh))
  }

  suggestions = made.map(suggestion => suggestion.text)
  prove every suggestion in suggestions { is_faithful(text, words, unknown, suggestion) } by {
    suggestion_is_faithful(welsh, analysis, words, unknown, suggestion)
  }

  Report { verdict: if is_wrong { :wrong } else { :ok }, suggestions, words, unknown }
}
