// Makes the corrected phrases that a learner is offered.
import ./analysis { Analysis, analyze }
import ./choice { Choice }
import ./grammar { Grammar }
import ./judge { Context }
import ./lookup
import ./recheck
import ./repair { Correction, Repair }
import ./report { Finding }

// Each ambiguous word can double the number of ways to correct a phrase.
const max_suggestions = 8

// Each repair has made only corrections that the best readings propose.
spec fn are_sound(welsh: Grammar, analysis: Analysis, repairs: [Repair]) -> Bool {
  every one in repairs {
    one.is_of(analysis.text)
      and every correction in one.made { analysis.proposes(welsh, correction) }
  }
}

// The suggestion is the phrase with only such corrections made.
pub spec fn suggests(welsh: Grammar, analysis: Analysis, suggestion: Str) -> Bool {
  opaque
  any made: [Correction] {
    repair.is_corrected(analysis.text, made, suggestion)
      and every correction in made { analysis.proposes(welsh, correction) }
  }
}

type Repairs = List<Repair>

fn add_repair(edit repairs: Repairs, take added: Repair) {
  claim identical(repairs, old repairs) or identical(repairs, old repairs + [added])

  if repairs.size < max_suggestions and not repairs.any(other => other.is_like(added)) {
    repairs.push(added)
  }
}

// A corrected phrase, and the learner's choices for the same words in it.
data Suggestion { text: Text, choices: List<Choice> }

fn Suggestion.is_accepted(self, welsh: Grammar) -> Bool {
  lookup.fits(welsh, @text, @choices) and not analyze(welsh, @text, @choices).is_wrong()
}

// Follows the steps from word to word, so that no suggestion mixes two readings.
fn repaired(welsh: Grammar, analysis: Analysis, choices: [Choice]) -> List<Suggestion> {
  claim every suggestion in result { suggests(welsh, analysis, suggestion.text) }

  untouched = Repair(choices.map(choice => choice.start))
  var reached = Map<Context, Repairs>.of_pairs([(judge.sentence_start(welsh), [untouched])])
  for at, steps in analysis.layers {
    invariant every _, repairs in reached { are_sound(welsh, analysis, repairs) }

    var next = Map<Context, Repairs>()
    for step in steps {
      invariant every _, repairs in next { are_sound(welsh, analysis, repairs) }

      corrections = analysis.corrections(welsh, at, step)
      prove every correction in corrections { analysis.proposes(welsh, correction) }
      earlier = reached.get(step.before) else panic("each step follows another")
      for so_far in earlier {
        add_repair(
          edit next.get_or_insert(step.after, []),
          so_far.extended(analysis.text, corrections),
        )
      }
    }

    reached = next
  }

  var whole = Repairs()
  for _, repairs in reached {
    invariant are_sound(welsh, analysis, whole)

    for complete in repairs { add_repair(edit whole, complete) }
  }

  whole.map(complete => Suggestion {
    text: complete.finished(analysis.text),
    choices: List.filled_by(choices.size, at => Choice {
      ..choices[at],
      start: complete.starts[at],
    }),
  })
}

// The suggestions for a phrase that's wrong, without any that would be marked wrong too.
pub fn of(
  welsh: Grammar,
  analysis: Analysis,
  findings: [Finding],
  choices: [Choice],
) -> List<Text> {
  claim every suggestion in result { suggests(welsh, analysis, suggestion) }

  var made = repaired(welsh, analysis, choices)
  if recheck.is_needed(welsh, analysis, findings) {
    made.retain(suggestion => suggestion.is_accepted(welsh))
  }

  made.map(suggestion => suggestion.text)
}
