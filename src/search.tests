import ./phrase { Span }
import ./starter

// These are ambiguous, as triggers or as the words that triggers change.
type Sample =
  | ei
  | y
  | i
  | a
  | gwaith
  | waith
  | mawr
  | fawr
  | law
  | cath
  | chath
  | gwelodd
  | hen
  | dair

type Samples = List<Sample> where 1 <= it.size <= 6

fn words_of(welsh: Grammar, samples: [(Gap, Sample)]) -> List<Word> {
  samples.map(((gap, sample)) => Word {
    span: Span { start: 0, end: 1 },
    gap,
    candidates: welsh.dictionary.candidates(sample.name),
  })
}

// Judges each word of a reading by the one after it, whether or not a rule looks there.
fn steps_of(welsh: Grammar, words: [Word], reading: [Candidate]) -> List<Step> {
  var steps = List<Step>()
  for at, candidate in reading {
    before = steps.last()?.after else judge.sentence_start(welsh)
    cost = steps.last()?.cost_after() else no_cost
    next = if words.get(at + 1)?.gap == Gap.space { reading.get(at + 1) } else { none }
    var step = take_step(welsh, before, cost, words[at].gap, candidate, next)
    if not welsh.looks_ahead(candidate) { step.after.promised = none }
    steps.push(step)
  }

  steps
}

// Lists every reading, as its steps.
fn every_reading(welsh: Grammar, words: [Word]) -> List<List<Step>> {
  var readings: List<List<Candidate>> = [[]]
  for word in words {
    readings = readings.flat_map(reading => word.candidates.map(candidate => reading + [candidate]))
  }

  readings.map(reading => steps_of(welsh, words, reading))
}

// These rules tell the samples' senses apart from the word before, and can do so twice in a row.
// The last tells them apart from far ahead.
const forward_rules = """
  after,across,word,letters,followed_by,earlier_in_sentence,unless_between,change,reason
  his,,noun,,adjective,,,soft,Why.
  ,,adjective,,feminine,,,soft,Why.
  ,,noun,,noun -feminine or pronoun,,,soft or aspirate,Why.
  feminine,,adjective,,,,,soft,Why.
  ,,noun,,,her or pronoun,feminine,aspirate,Why.
  """

const forward_welsh: Grammar = starter.with_file(:rules, forward_rules)

test "the steps that are found are just those of the cheapest readings" (
  samples: Samples,
  odd_gap: Gap,
  odd_at: u8,
) {
  welsh = if each(false, true) { forward_welsh } else { starter.welsh }
  gapped = List.filled_by(
    samples.size,
    at => (if at == odd_at { odd_gap } else { Gap.space }, samples[at]),
  )
  words = words_of(welsh, gapped)
  readings = every_reading(welsh, words)
  least = readings.map(steps => steps[steps.size - 1].cost_after()).min()
  cheapest = readings.filter(steps => steps[steps.size - 1].cost_after() == least)
  for at, found in best_steps(welsh, words) {
    expect Set.of(found) == Set.of(cheapest.map(steps => steps[at]))
  }
}

expect best_steps(starter.welsh, []).is_empty()
