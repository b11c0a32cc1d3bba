// Finds the words that are named as the cause of a change.
//
// A step knows which rule decided it, but not which word set that rule off, since readings with
// different triggers can share the step. So each word that could be named is carried forward for as
// long as its rule is in force. Looking back from every step instead takes too long where a trigger
// reaches across a whole phrase of ambiguous words.
import ./grammar { Grammar }
import ./judge { Context }
import ./search { Step }

// A word, in one of its senses, that's named as the trigger if `rule` decides a later word.
pub data Source {
  rule: Size,   // a position in the grammar's rules
  word: Size,   // a position among the phrase's known words
  sense: Size,  // a position in the dictionary
  rank: Size,   // where that sense comes among the word's, when several are named
}

// For each context before a word, each rule's nearest source in each reading that leads there.
pub type Sources = Map<Context, Set<Source>>

// One of the best readings gives the source's word its sense.
pub spec fn Source.is_from(self, layers: [List<Step>]) -> Bool {
  @word < layers.size and any step in layers[@word] { step.candidate.sense == @sense }
}

pub spec fn are_from(sources: Sources, layers: [List<Step>]) -> Bool {
  every _, reaching in sources {
    every source in reaching { source.is_from(layers) }
  }
}

// Only these rules will be asked for a trigger.
fn deciding_rules(layers: [List<Step>]) -> Set<Size> {
  var rules = Set<Size>()
  for steps in layers {
    for step in steps {
      if step.judgment.cause is :rule(rule) { rules.add(rule) }
    }
  }

  rules
}

// Whether the rule's trigger, or its earlier word, still counts in this context.
fn is_in_force(rule: Size, context: Context) -> Bool {
  context.reaches[rule] is :yes or context.primed.has(rule)
}

// Carries the sources past one word. For each rule, the word either takes the place of those that
// came before it, or lets them through, or ends them.
fn past_word(
  welsh: Grammar,
  layers: [List<Step>],
  deciding: Set<Size>,
  word: Size,
  before: Sources,
) -> Sources {
  claim if are_from(before, layers) { are_from(result, layers) }

  var after = Sources(), senses = List<Size>()
  for step in layers[word] { senses.push_unique(step.candidate.sense) }
  for rank, sense in senses {
    naming = deciding.filter(
      rule => welsh.rules[rule].named_trigger() is some(pattern)
        and pattern.matches(welsh.dictionary.senses[sense])
    )

    for step in layers[word] {
      if step.candidate.sense != sense { continue }
      edit onward = after.get_or_insert(step.after, Set())
      for rule in naming { onward.add(Source { rule, word, sense, rank }) }
      earlier = before.get(step.before) else continue
      for source in earlier {
        if is_in_force(source.rule, step.after) and not naming.has(source.rule) {
          onward.add(source)
        }
      }
    }
  }

  after
}

// Returns the sources that reach each word.
pub fn sources(welsh: Grammar, layers: [List<Step>]) -> List<Sources> {
  claim every reaching in result { are_from(reaching, layers) }

  deciding = deciding_rules(layers)
  var found: List<Sources> = [Sources()]
  for word in 0..layers.size {
    found.push(past_word(welsh, layers, deciding, word, found[word]))
  }

  found
}

// The words that triggered a step's rule, nearest first. `before` has the sources of the step's
// word.
pub fn of(before: Sources, step: Step) -> List<Source> {
  claim every source in result {
    before.get(step.before) is some(reaching) and reaching.has(source)
  }

  :rule(rule) = step.judgment.cause else return []
  reaching = before.get(step.before) else return []
  reaching.keys()
    .filter(source => source.rule == rule)
    .sorted_by(source => (-source.word, source.rank))
}
