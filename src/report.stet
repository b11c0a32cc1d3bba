// What the server has to say about a phrase.
part proofs/report

import json { Json }
import ./analysis { Analysis, analyze, is_well_spelled }
import ./dictionary { Candidate, Sense }
import ./grammar { Grammar }
import ./intent { Intent }
import ./letters { Mutation }
import ./lookup { tokens_of }
import ./meaning { Choice }
import ./phrase { Span }
import ./repair { Correction }
import ./search { Sources, Step, Word }
import ./suggestions

// Here `start` and `end` always count the phrase's UTF-8 bytes, and `text` is what's between them.
pub data Unknown { text: Text, start: Size, end: Size }
pub data Trigger { text: Text, start: Size, end: Size, meaning: Text }

// One thing that the writer may have meant by a word. `mutation` is the one that it then needs.
pub data Reading {
  base: Text,
  meaning: Text,
  mutation: Mutation,
  trigger: Trigger?,
  reason: Text,
  corrections: List<Correction>,
}

// A word `depends` if it's right in some readings, in which another word is wrong instead.
pub type Status = right | wrong | depends | unchecked

// A word that has been changed, or should have been.
pub data Finding { text: Text, start: Size, end: Size, status: Status, readings: List<Reading> }

pub type Verdict = ok | wrong

// Each suggestion is the whole phrase, with the corrections of one reading.
pub data Report is Json {
  verdict: Verdict,
  suggestions: List<Text>,
  words: List<Finding>,
  unknown: List<Unknown>,
}

spec fn are_well_placed(analysis: Analysis, readings: [Reading]) -> Bool {
  every reading in readings {
    every correction in reading.corrections { analysis.is_on_known_word(correction) }
  }
}

// The reading's correction of the word at `start` is well spelled for this sense.
spec fn Reading.keeps_whole(self, start: Int, sense: Sense, candidate: Candidate) -> Bool {
  @base == sense.word and every correction in @corrections {
    if correction.start == start { is_well_spelled(correction, sense, candidate, @mutation) }
  }
}

spec fn keeps_letters_whole(welsh: Grammar, word: Word, readings: [Reading]) -> Bool {
  opaque
  every reading in readings {
    any candidate in word.candidates {
      welsh.dictionary.senses.get(candidate.sense) is some(sense)
        and reading.keeps_whole(word.span.start, sense, candidate)
    }
  }
}

// The reading gives such a meaning to the word at `start`, and to its trigger.
spec fn allows(welsh: Grammar, analysis: Analysis, start: Int, reading: Reading) -> Bool {
  opaque
  analysis.may_mean(welsh, start, reading.meaning)
    and if reading.trigger is some(trigger) {
      analysis.may_mean(welsh, trigger.start, trigger.meaning)
    }
}

fn reason_for(welsh: Grammar, step: Step) -> Text {
  var reason: Text = match step.judgment.cause {
    :rule(at) => welsh.rules[at].reason
    :nothing => "Nothing here changes this word."
    :unknown => "This can't be checked, because what comes before it isn't known."
    :title => "This isn't checked, because it comes after a title."
    :impossible_pair => "This can't be checked, because it doesn't fit after the word before it."
  }

  if step.judgment.respelling is some(at) { reason.add(" {welsh.spellings[at].reason}") }
  if step.candidate.is_bare { reason.add(" {welsh.circumflex_for(step.candidate).reason}") }
  reason
}

// Returns a reading for each word that could be the step's trigger, or one if there's no trigger.
fn readings_of(
  welsh: Grammar,
  analysis: Analysis,
  at: Size,
  sources: Sources,
  step: Step,
) -> List<Reading> {
  claim are_well_placed(analysis, result)
  claim not result.is_empty()
    and every reading in result { reading.corrections == analysis.corrections(welsh, at, step) }
  claim if analysis.is_aligned() and analysis.layers[at].has(step) {
    keeps_letters_whole(welsh, analysis.words[at], result) and every reading in result {
      allows(welsh, analysis, analysis.words[at].span.start, reading)
    }
  }

  sense = welsh.sense(step.candidate)
  reading = Reading {
    base: sense.word,
    meaning: sense.meaning,
    mutation: step.judgment.mutation,
    trigger: none,
    reason: reason_for(welsh, step),
    corrections: analysis.corrections(welsh, at, step),
  }

  triggers = search.triggers(analysis.layers, sources, step).map(((position, candidate)) => {
    span = analysis.words[position].span
    Trigger {
      text: span.text(analysis.text),
      start: span.start,
      end: span.end,
      meaning: welsh.sense(candidate).meaning,
    }
  })

  if triggers.is_empty() {
    [reading]
  } else {
    triggers.map(trigger => Reading { ..reading, trigger })
  }
}

fn status_of(steps: [Step]) -> Status {
  if steps.all(step => step.is_wrong()) { return :wrong }
  if steps.any(step => step.is_wrong()) { return :depends }
  if steps.any(step => step.judgment.cause is :unknown | :title | :impossible_pair) {
    :unchecked
  } else {
    :right
  }
}

// The finding is about a known word, and its corrections keep two-letter letters whole.
spec fn spells_well(welsh: Grammar, analysis: Analysis, finding: Finding) -> Bool {
  opaque
  any word in analysis.words {
    word.span.start == finding.start
      and word.span.end == finding.end
      and keeps_letters_whole(welsh, word, finding.readings)
  }
}

spec fn Finding.has_correction(self) -> Bool {
  any reading in @readings { not reading.corrections.is_empty() }
}

spec fn Finding.lists(self, correction: Correction) -> Bool {
  any reading in @readings { reading.corrections.has(correction) }
}

fn finding_at(welsh: Grammar, analysis: Analysis, at: Size, sources: Sources) -> Finding? {
  claim if result is some(finding) { are_well_placed(analysis, finding.readings) }
  claim (result is some(finding) and finding.has_correction())
    == any step in analysis.layers[at] { step.is_wrong() }
  claim if analysis.is_aligned() and result is some(finding) {
    spells_well(welsh, analysis, finding)
  }

  claim if analysis.is_aligned() and result is some(finding) {
    every reading in finding.readings { allows(welsh, analysis, finding.start, reading) }
  }

  claim every correction: Correction {
    if analysis.proposes_at(welsh, at, correction) {
      result is some(finding) and finding.lists(correction)
    }
  }

  steps = analysis.layers[at]
  if steps.all(step => step.candidate.mutation is :radical and not step.is_wrong()) { return none }
  var readings = List<Reading>()
  for done, step in steps {
    invariant if analysis.is_aligned() { keeps_letters_whole(welsh, analysis.words[at], readings) }
    invariant if analysis.is_aligned() {
      every reading in readings {
        allows(welsh, analysis, analysis.words[at].span.start, reading)
      }
    }

    invariant if every other in steps { not other.is_wrong() } {
      every reading in readings { reading.corrections.is_empty() }
    }

    invariant every earlier in steps[..done] {
      any reading in readings {
        reading.corrections == analysis.corrections(welsh, at, earlier)
      }
    }

    for reading in readings_of(welsh, analysis, at, sources, step) { readings.push_unique(reading) }
  }

  span = analysis.words[at].span
  Finding {
    text: span.text(analysis.text),
    start: span.start,
    end: span.end,
    status: status_of(steps),
    readings,
  }
}

// The bytes that are quoted for an unknown word are at its place, and no known word overlaps it.
spec fn stands_apart(analysis: Analysis, unknown: Unknown) -> Bool {
  unknown.start < unknown.end <= analysis.text.size
    and unknown.text.bytes == analysis.text.bytes[unknown.start..unknown.end]
    and every word in analysis.words {
      word.span.end <= unknown.start or unknown.end <= word.span.start
    }
}

// A suggestion is the phrase with some of the report's corrections made, and no other change. Each
// unknown word is still there, moved only by the corrections that come before it.
spec fn is_faithful(text: Str, words: [Finding], unknown: [Unknown], suggestion: Str) -> Bool {
  opaque
  any made: [Correction] {
    repair.is_corrected(text, made, suggestion)
      and every correction in made {
        any word in words { word.lists(correction) }
      }
      and every word in unknown {
        appears_at(suggestion, word.text, repair.moved(word.start, made))
      }
  }
}

// No reading gives the word at `start` any other meaning, even as a trigger.
spec fn only_means(words: [Finding], start: Int, said: Str) -> Bool {
  opaque
  every word in words {
    every reading in word.readings {
      (word.start != start or reading.meaning == said)
        and if reading.trigger is some(trigger) and trigger.start == start {
          trigger.meaning == said
        }
    }
  }
}

fn findings_of(welsh: Grammar, analysis: Analysis) -> List<Finding> {
  claim every word in result { are_well_placed(analysis, word.readings) }
  claim is_covered_by(welsh, analysis, result, analysis.layers.size)
  claim search.has_wrong_step(analysis.layers) == any word in result { word.has_correction() }
  claim if analysis.is_aligned() {
    every word in result { spells_well(welsh, analysis, word) }
  }

  claim if analysis.is_aligned() {
    every word in result {
      every reading in word.readings { allows(welsh, analysis, word.start, reading) }
    }
  }

  sources = search.sources(welsh, analysis.layers)
  var words = List<Finding>()
  for at in 0..analysis.layers.size {
    if finding_at(welsh, analysis, at, sources[at]) is some(finding) { words.push(finding) }
  }

  words
}

fn unknown_words(analysis: Analysis) -> List<Unknown> {
  analysis.unknown.map(span => Unknown {
    text: span.text(analysis.text),
    start: span.start,
    end: span.end,
  })
}

spec fn spares(words: [Finding], address: Span) -> Bool {
  every word in words {
    every reading in word.readings {
      every correction in reading.corrections {
        correction.end <= address.start or address.end <= correction.start
      }
    }
  }
}

pub fn check(welsh: Grammar, text: Str, meant: [Intent] = []) -> Report {
  // A phrase is never marked wrong if one of its readings satisfies the rules.
  claim every reading: [Choice] {
    if meaning.satisfies_rules(welsh, analyze(welsh, text, meant).words, reading) {
      result.verdict is :ok and result.suggestions.is_empty()
    }
  }

  // And it's always marked wrong if it has no good reading.
  claim (result.verdict is :ok)
    == meaning.has_good_reading(welsh, analyze(welsh, text, meant).words)

  // A phrase is marked wrong just when the report has a correction for it.
  claim (result.verdict is :wrong) == any word in result.words { word.has_correction() }

  // Every correction points to its exact place, and never to an unknown word.
  claim every word in result.words { are_well_placed(analyze(welsh, text, meant), word.readings) }

  // No correction touches an address.
  claim every address in phrase.addresses(text) { spares(result.words, address) }

  // What the learner is told to write never splits a two-letter letter, and putting back a
  // circumflex changes nothing else but the mutation.
  claim every word in result.words { spells_well(welsh, analyze(welsh, text, meant), word) }

  // Each word that the dictionary lacks is listed as unknown, at its exact place.
  claim every unknown in result.unknown { stands_apart(analyze(welsh, text, meant), unknown) }
  claim every token in tokens_of(welsh, text) {
    welsh.dictionary.knows(token.span.text(text)) or any unknown in result.unknown {
      unknown.start == token.span.start and unknown.end == token.span.end
    }
  }

  // A suggestion differs from the phrase only at its corrections, and keeps each unknown word.
  claim every suggestion in result.suggestions {
    is_faithful(text, result.words, result.unknown, suggestion)
  }

  // A meaning that was chosen is never overruled.
  claim every choice in meant {
    if choice.wish is :meaning(said) { only_means(result.words, choice.start, said) }
  }

  // A word that's left is listed as unknown, and so by the claims above is never changed.
  claim every choice in meant {
    if choice.wish is :leave {
      any unknown in result.unknown { unknown.start == choice.start }
    }
  }

  analysis = analyze(welsh, text, meant)
  words = findings_of(welsh, analysis)
  prove every choice in meant {
    if choice.wish is :meaning(said) { only_means(words, choice.start, said) }
  } by {
    if choice.wish is :meaning(said) { keeps_meaning(welsh, analysis, words, choice.start, said) }
  }

  unknown = unknown_words(analysis)
  is_wrong = analysis.is_wrong()
  texts: List<Text> = if is_wrong { suggestions.of(welsh, analysis, words, meant) } else { [] }
  prove every suggestion in texts { is_faithful(text, words, unknown, suggestion) } by {
    suggestion_is_faithful(welsh, analysis, words, unknown, suggestion)
  }

  Report { verdict: if is_wrong { :wrong } else { :ok }, suggestions: texts, words, unknown }
}
