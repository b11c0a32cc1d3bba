// Finds the readings of a phrase that need the fewest corrections.
//
// A reading picks one candidate for each word, so a phrase can have exponentially many. But
// readings that leave the same context go on in the same ways, so only the cheapest way to reach
// each context has to be followed.
//
// Where a rule looks at the next word, there's a step for each way to read that word. The step's
// context then promises that way, so the word still has one meaning in each reading.
import ./dictionary { Candidate }
import ./grammar { Grammar }
import ./judge { Context, Judgment }
import ./phrase { Gap, Span }

// A known word. `gap` covers any unknown words that come just before it, and is then never :space.
pub data Word { span: Span, gap: Gap, candidates: List<Candidate> }

// A reading's impossible pairs, and then its wrong words. Costs compare in that order, so one with
// an impossible pair is only chosen if no reading is without one.
type Cost = (Size, Size)

const no_cost: Cost = (0, 0)

// One word of a reading. It follows any step whose `after` is its `before`.
pub data Step {
  before: Context,
  candidate: Candidate,
  judgment: Judgment,
  after: Context,
  cost_before: Cost,
}

// The least that it costs to reach each context.
type Costs = Map<Context, Cost>

pub fn Step.is_wrong(self) -> Bool {
  @judgment.mutation != @candidate.mutation or @judgment.respelling is not none
}

fn Step.cost_after(self) -> Cost {
  (impossible, wrong) = @cost_before
  if @judgment.cause is :impossible_pair { return (impossible + 1, wrong) }
  if @is_wrong() { (impossible, wrong + 1) } else { @cost_before }
}

fn take_step(
  welsh: Grammar,
  before: Context,
  cost_before: Cost,
  gap: Gap,
  candidate: Candidate,
  next: Candidate?,
) -> Step {
  context = before.past_gap(welsh, gap)
  Step {
    before,
    candidate,
    judgment: context.judge(welsh, candidate, next),
    after: context.past_word(welsh, candidate, next),
    cost_before,
  }
}

// The ways to read the word that comes straight after the one at `at`.
fn following(words: [Word], at: Size) -> [Candidate] {
  if at + 1 < words.size and words[at + 1].gap is :space { words[at + 1].candidates } else { [] }
}

// A candidate gets a step for each of these. `next` has the ways to read the word after it.
fn promises(welsh: Grammar, candidate: Candidate, next: [Candidate]) -> List<Candidate?> {
  if next.is_empty() or not welsh.looks_ahead(candidate) { return [none] }
  next.map(promised => some(promised))
}

// The context that a reading leaves after its first `count` words.
spec fn leaves(welsh: Grammar, reading: [Step], count: Int, context: Context) -> Bool {
  if count == 0 {
    judge.sentence_start(welsh) returns _ and context == judge.sentence_start(welsh)
  } else {
    0 < count <= reading.size and context == reading[count - 1].after
  }
}

// `step` reads the word as one of its candidates, and the rules have nothing against it.
spec fn is_flawless(welsh: Grammar, word: Word, step: Step) -> Bool {
  word.candidates.has(step.candidate)
    and take_step(
      welsh, step.before, no_cost, word.gap, step.candidate, step.after.promised,
    ) returns _
    and take_step(welsh, step.before, no_cost, word.gap, step.candidate, step.after.promised)
      == step
    and not step.is_wrong()
    and step.judgment.cause is not :impossible_pair
}

// If a rule looks past the word at `at`, it sees the next word just as this reading has it.
spec fn sees_next(welsh: Grammar, words: [Word], reading: [Step], at: Int) -> Bool {
  0 <= at < reading.size == words.size
    and welsh.looks_ahead(reading[at].candidate) returns _
    and if at + 1 < words.size
        and words[at + 1].gap is :space
        and welsh.looks_ahead(reading[at].candidate) {
          reading[at].after.promised == reading[at + 1].candidate
        } else {
          reading[at].after.promised is none
        }
}

// A reading, written out as a step for each word, that satisfies the rules.
pub spec fn satisfies_rules(welsh: Grammar, words: [Word], reading: [Step]) -> Bool {
  reading.size == words.size and every at in 0..words.size {
    leaves(welsh, reading, at, reading[at].before)
      and is_flawless(welsh, words[at], reading[at])
      and sees_next(welsh, words, reading, at)
  }
}

// `step` is flawless, keeps the promise before it, and makes one that the next word can keep.
spec fn is_open(welsh: Grammar, word: Word, next: [Candidate], step: Step) -> Bool {
  is_flawless(welsh, word, step)
    and step.before.admits(step.candidate)
    and promises(welsh, step.candidate, next) returns _
    and promises(welsh, step.candidate, next).has(step.after.promised)
}

fn all_steps(welsh: Grammar, costs: Costs, word: Word, next: [Candidate]) -> List<Step> {
  claim every step: Step {
    if costs.get(step.before) == no_cost and is_open(welsh, word, next, step) { result.has(step) }
  }

  var steps = List<Step>()
  for before, cost in costs {
    invariant every step: Step {
      if costs.get(step.before) == no_cost
          and is_open(welsh, word, next, step)
          and not _rest.has(step.before) {
        steps.has(step)
      }
    }

    for at, candidate in word.candidates {
      invariant every step: Step {
        if cost == no_cost
            and step.before == before
            and is_open(welsh, word, next, step)
            and word.candidates[..at].has(step.candidate) {
          steps.has(step)
        }
      }

      if not before.admits(candidate) { continue }
      for promised in promises(welsh, candidate, next) {
        steps.push(take_step(welsh, before, cost, word.gap, candidate, promised))
      }
    }
  }

  steps
}

fn costs_after(steps: [Step]) -> Costs {
  claim every step in steps {
    result.get(step.after) is some(cost) and cost <= step.cost_after()
  }

  var costs = Costs()
  for step in steps {
    if costs.get(step.after) is some(cost) and cost <= step.cost_after() { continue }
    costs[step.after] = step.cost_after()
  }

  costs
}

// Keeps the steps of the cheapest readings. `totals` has the costs after the last word.
fn cheapest(take layers: List<List<Step>>, totals: Costs) -> List<List<Step>> {
  claim if totals.values().has(no_cost) {
    every steps in result {
      every step in steps { not step.is_wrong() }
    }
  }

  least = totals.values().min() else panic("a known word has a candidate")
  var wanted = copy totals
  wanted.retain((_, cost) => cost == least)

  // Going back from the end, keep the steps that lead to one that was kept.
  for at in reverse 0..layers.size {
    invariant if least == no_cost {
      every _, cost in wanted { cost == no_cost }
    }

    invariant if least == no_cost {
      every later in at..layers.size {
        every step in layers[later] { not step.is_wrong() }
      }
    }

    layers[at].retain(step => wanted.get(step.after) == step.cost_after())
    wanted = Map.of(layers[at], step => (step.before, step.cost_before))
  }

  layers
}

// Returns, for each word, the steps that the cheapest readings take there.
pub fn best_steps(welsh: Grammar, words: [Word]) -> List<List<Step>> {
  claim every reading: [Step] {
    if satisfies_rules(welsh, words, reading) {
      every steps in result {
        every step in steps { not step.is_wrong() }
      }
    }
  }

  var costs = Costs.of_pairs([(judge.sentence_start(welsh), no_cost)]), layers = List<List<Step>>()
  for at, word in words {
    invariant every reading: [Step] {
      if satisfies_rules(welsh, words, reading) {
        costs.get(if at == 0 { judge.sentence_start(welsh) } else { reading[at - 1].after })
          == no_cost
      }
    }

    steps = all_steps(welsh, costs, word, following(words, at))
    costs = costs_after(steps)
    layers.push(steps)
  }

  cheapest(layers, costs)
}

// Finds the words that triggered a step's rule, each as its position and its sense. The step is at
// position `at`, and several readings may share it.
pub fn triggers(
  welsh: Grammar,
  layers: [List<Step>],
  at: Size,
  step: Step,
) -> List<(Size, Candidate)> {
  :rule(rule) = step.judgment.cause else return []
  pattern = welsh.rules[rule].named_trigger() else return []
  var found = List<(Size, Candidate)>(), contexts = Set.of([step.before])
  for earlier in reverse 0..at {
    var further_back = Set<Context>()
    for other in layers[earlier] {
      if not contexts.has(other.after) { continue }
      if pattern.matches(welsh.sense(other.candidate)) {
        found.push_unique((earlier, other.candidate))
      } else {
        further_back.add(other.before)
      }
    }

    if further_back.is_empty() { break }
    contexts = further_back
  }

  found
}
