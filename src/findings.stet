// Says what was found at each word: its readings, with their triggers, reasons and corrections.
import ./analysis { Analysis, is_well_spelled }
import ./grammar { Grammar }
import ./lookup { Word }
import ./repair { Correction }
import ./report { Finding, Reading, Status, Trigger }
import ./search { Step }
import ./triggers { Sources }

pub spec fn are_well_placed(analysis: Analysis, readings: [Reading]) -> Bool {
  every reading in readings {
    every correction in reading.corrections { analysis.is_on_known_word(correction) }
  }
}

// Each reading is of one of the word's senses, and any correction of the word is well spelled for
// it.
spec fn are_well_spelled(welsh: Grammar, word: Word, readings: [Reading]) -> Bool {
  opaque
  every reading in readings {
    any candidate in word.candidates {
      welsh.dictionary.senses.get(candidate.sense) is some(sense)
        and reading.base == sense.word
        and every correction in reading.corrections {
          if correction.start == word.span.start {
            is_well_spelled(correction, sense, candidate, reading.mutation)
          }
        }
    }
  }
}

// The reading gives such a meaning to the word at `start`, and to its trigger.
pub spec fn allows(welsh: Grammar, analysis: Analysis, start: Int, reading: Reading) -> Bool {
  opaque
  analysis.may_mean(welsh, start, reading.meaning)
    and if reading.trigger is some(trigger) {
      analysis.may_mean(welsh, trigger.start, trigger.meaning)
    }
}

fn reason_for(welsh: Grammar, step: Step) -> Text {
  var reason: Text = match step.judgment.cause {
    :rule(at) => welsh.rules[at].reason
    :nothing => "Nothing here changes this word."
    :unknown => "This can't be checked, because what comes before it isn't known."
    :title => "This isn't checked, because it comes after a title."
    :impossible_pair => "This can't be checked, because it doesn't fit after the word before it."
  }

  if step.judgment.respelling is some(at) { reason.add(" {welsh.spellings[at].reason}") }
  if step.candidate.is_bare { reason.add(" {welsh.circumflex_for(step.candidate).reason}") }
  reason
}

// Returns a reading for each word that could be the step's trigger, or one if there's no trigger.
fn readings_of(
  welsh: Grammar,
  analysis: Analysis,
  at: Size,
  sources: Sources,
  step: Step,
) -> List<Reading> {
  proved require triggers.are_from(sources, analysis.layers)
  claim are_well_placed(analysis, result)
  claim not result.is_empty()
    and every reading in result { reading.corrections == analysis.corrections(welsh, at, step) }
  claim if analysis.is_aligned() and analysis.layers[at].has(step) {
    are_well_spelled(welsh, analysis.words[at], result) and every reading in result {
      allows(welsh, analysis, analysis.words[at].span.start, reading)
    }
  }

  sense = welsh.sense(step.candidate)
  reading = Reading {
    base: sense.word,
    meaning: sense.meaning,
    mutation: step.judgment.mutation,
    trigger: none,
    reason: reason_for(welsh, step),
    corrections: analysis.corrections(welsh, at, step),
  }

  named = triggers.of(sources, step).map(source => {
    span = analysis.words[source.word].span
    Trigger {
      text: span.text(analysis.text),
      start: span.start,
      end: span.end,
      meaning: welsh.dictionary.senses[source.sense].meaning,
    }
  })

  if named.is_empty() { [reading] } else { named.map(trigger => Reading { ..reading, trigger }) }
}

fn status_of(steps: [Step]) -> Status {
  if steps.all(step => step.is_wrong()) { return :wrong }
  if steps.any(step => step.is_wrong()) { return :depends }
  if steps.any(step => step.judgment.cause is :unknown | :title | :impossible_pair) {
    :unchecked
  } else {
    :right
  }
}

// The finding is about a known word, and its corrections are well spelled.
pub spec fn spells_well(welsh: Grammar, analysis: Analysis, finding: Finding) -> Bool {
  opaque
  any word in analysis.words {
    word.span.start == finding.start
      and word.span.end == finding.end
      and are_well_spelled(welsh, word, finding.readings)
  }
}

fn finding_at(welsh: Grammar, analysis: Analysis, at: Size, sources: Sources) -> Finding? {
  proved require triggers.are_from(sources, analysis.layers)
  claim if result is some(finding) { are_well_placed(analysis, finding.readings) }
  claim (result is some(finding) and finding.has_correction())
    == any step in analysis.layers[at] { step.is_wrong() }
  claim if analysis.is_aligned() and result is some(finding) {
    spells_well(welsh, analysis, finding)
  }

  claim if analysis.is_aligned() and result is some(finding) {
    every reading in finding.readings { allows(welsh, analysis, finding.start, reading) }
  }

  claim every correction: Correction {
    if analysis.proposes_at(welsh, at, correction) {
      result is some(finding) and finding.lists(correction)
    }
  }

  steps = analysis.layers[at]
  if steps.all(step => step.candidate.mutation is :radical and not step.is_wrong()) { return none }
  var readings = List<Reading>()
  for done, step in steps {
    invariant if analysis.is_aligned() { are_well_spelled(welsh, analysis.words[at], readings) }
    invariant if analysis.is_aligned() {
      every reading in readings {
        allows(welsh, analysis, analysis.words[at].span.start, reading)
      }
    }

    invariant if every other in steps { not other.is_wrong() } {
      every reading in readings { reading.corrections.is_empty() }
    }

    invariant if any earlier in steps[..done] { earlier.is_wrong() } {
      any reading in readings { not reading.corrections.is_empty() }
    }

    invariant every earlier in steps[..done] {
      any reading in readings {
        reading.corrections == analysis.corrections(welsh, at, earlier)
      }
    }

    for reading in readings_of(welsh, analysis, at, sources, step) { readings.push_unique(reading) }
  }

  span = analysis.words[at].span
  Finding {
    text: span.text(analysis.text),
    start: span.start,
    end: span.end,
    status: status_of(steps),
    readings,
  }
}

// The findings list each correction that is proposed for the first `count` words.
pub spec fn is_covered_by(
  welsh: Grammar,
  analysis: Analysis,
  words: [Finding],
  count: Int,
) -> Bool {
  every at in 0..count {
    every correction: Correction {
      if analysis.proposes_at(welsh, at, correction) {
        any word in words { word.lists(correction) }
      }
    }
  }
}

// Has each word that has changed, or should have.
pub fn of(welsh: Grammar, analysis: Analysis) -> List<Finding> {
  claim every word in result { are_well_placed(analysis, word.readings) }
  claim is_covered_by(welsh, analysis, result, analysis.layers.size)
  claim search.has_wrong_step(analysis.layers) == any word in result { word.has_correction() }
  claim if analysis.is_aligned() {
    every word in result { spells_well(welsh, analysis, word) }
  }

  claim if analysis.is_aligned() {
    every word in result {
      every reading in word.readings { allows(welsh, analysis, word.start, reading) }
    }
  }

  sources = triggers.sources(welsh, analysis.layers)
  var words = List<Finding>()
  for at in 0..analysis.layers.size {
    if finding_at(welsh, analysis, at, sources[at]) is some(finding) { words.push(finding) }
  }

  words
}
