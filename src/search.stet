// Finds the readings of a phrase that need the fewest corrections.
//
// A reading picks one candidate for each word, so a phrase can have exponentially many. But
// readings that leave the same context go on in the same ways, so only the cheapest way to reach
// each context has to be followed.
import ./dictionary { Candidate }
import ./grammar { Grammar }
import ./judge { Context, Judgment }
import ./phrase { Gap, Span }

// A known word. `gap` is :other if an unknown word comes just before it.
pub data Word { span: Span, gap: Gap, candidates: List<Candidate> }

// A reading's impossible pairs, and then its wrong words. Costs compare in that order, so one with
// an impossible pair is only chosen if no reading is without one.
type Cost = (Int, Int)

const no_cost: Cost = (0, 0)

// One word of a reading. It follows any step whose `after` is its `before`.
pub data Step {
  before: Context,
  candidate: Candidate,
  judgment: Judgment,
  after: Context,
  cost_before: Cost,
}

// The least that it costs to reach each context.
type Costs = Map<Context, Cost>

pub fn Step.is_wrong(self) -> Bool {
  @judgment.mutation != @candidate.mutation or @judgment.respelling is not none
}

fn Step.cost_after(self) -> Cost {
  (impossible, wrong) = @cost_before
  if @judgment.cause is :impossible_pair { return (impossible + 1, wrong) }
  if @is_wrong() { (impossible, wrong + 1) } else { @cost_before }
}

fn take_step(
  welsh: Grammar,
  before: Context,
  cost_before: Cost,
  gap: Gap,
  candidate: Candidate,
) -> Step {
  context = before.past_gap(welsh, gap)
  Step {
    before,
    candidate,
    judgment: context.judge(welsh, candidate),
    after: context.past_word(welsh, candidate),
    cost_before,
  }
}

fn all_steps(welsh: Grammar, costs: Costs, word: Word) -> List<Step> {
  var steps = List<Step>()
  for before, cost in costs {
    for candidate in word.candidates {
      steps.push(take_step(welsh, before, cost, word.gap, candidate))
    }
  }

  steps
}

fn costs_after(steps: [Step]) -> Costs {
  var costs = Costs()
  for step in steps {
    if costs.get(step.after) is some(cost) and cost <= step.cost_after() { continue }
    costs[step.after] = step.cost_after()
  }

  costs
}

// Returns, for each word, the steps that the cheapest readings take there.
pub fn best_steps(welsh: Grammar, words: [Word]) -> List<List<Step>> {
  var costs = Costs.of_pairs([(judge.sentence_start(welsh), no_cost)]), layers = List<List<Step>>()
  for word in words {
    steps = all_steps(welsh, costs, word)
    costs = costs_after(steps)
    layers.push(steps)
  }

  // Going back from the end, keep the steps that lead to one that was kept.
  least = costs.values().min() else panic("a known word has a candidate")
  costs.retain((_, cost) => cost == least)
  for at in reverse 0..layers.size {
    layers[at].retain(step => costs.get(step.after) == step.cost_after())
    costs = Map.of(layers[at], step => (step.before, step.cost_before))
  }

  layers
}

// Finds the words that triggered a step's rule, each as its position and its sense. The step is at
// position `at`, and several readings may share it.
pub fn triggers(
  welsh: Grammar,
  layers: [List<Step>],
  at: Size,
  step: Step,
) -> List<(Size, Candidate)> {
  :rule(rule) = step.judgment.cause else return []
  :word(pattern) = welsh.rules[rule].after else return []
  var found = List<(Size, Candidate)>(), contexts = Set.of([step.before])
  for earlier in reverse 0..at {
    var further_back = Set<Context>()
    for other in layers[earlier] {
      if not contexts.has(other.after) { continue }
      if pattern.matches(welsh.sense(other.candidate)) {
        found.push_unique((earlier, other.candidate))
      } else {
        further_back.add(other.before)
      }
    }

    if further_back.is_empty() { break }
    contexts = further_back
  }

  found
}
