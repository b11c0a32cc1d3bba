import ./starter

// These are ambiguous, as triggers or as the words that triggers change.
type Sample = ei | y | i | a | gwaith | waith | mawr | fawr | law | cath | chath | gwelodd | hen
type Samples = List<Sample> where 1 <= it.size <= 6

fn words_of(welsh: Grammar, samples: [(Gap, Sample)]) -> List<Word> {
  samples.map(((gap, sample)) => Word {
    span: Span { start: 0, end: 1 },
    gap,
    candidates: welsh.dictionary.candidates(sample.name),
  })
}

// Lists every reading, as its steps.
fn every_reading(welsh: Grammar, words: [Word]) -> List<List<Step>> {
  var readings: List<List<Step>> = [[]]
  for word in words {
    readings = readings.flat_map(steps => {
      before = steps.last()?.after else judge.sentence_start(welsh)
      cost = steps.last()?.cost_after() else no_cost
      word.candidates.map(
        candidate => steps + [take_step(welsh, before, cost, word.gap, candidate)]
      )
    })
  }

  readings
}

const starter_welsh: Grammar = starter.welsh()

test "the steps that are found are just those of the cheapest readings" (
  samples: Samples,
  odd_gap: Gap,
  odd_at: u8,
) {
  gapped = List.filled_by(
    samples.size,
    at => (if at == odd_at { odd_gap } else { Gap.space }, samples[at]),
  )
  words = words_of(starter_welsh, gapped)
  readings = every_reading(starter_welsh, words)
  least = readings.map(steps => steps[steps.size - 1].cost_after()).min()
  cheapest = readings.filter(steps => steps[steps.size - 1].cost_after() == least)
  for at, found in best_steps(starter_welsh, words) {
    expect Set.of(found) == Set.of(cheapest.map(steps => steps[at]))
  }
}

expect best_steps(starter_welsh, []).is_empty()
