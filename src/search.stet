// Finds the readings of a phrase that need the fewest corrections.
//
// A reading picks one candidate for each word, so a phrase can have exponentially many. But
// readings that leave the same context go on in the same ways, so only the cheapest way to reach
// each context has to be followed.
//
// Where a rule looks at the next word, there's a step for each way to read that word. The step's
// context then promises that way, so the word still has one meaning in each reading.
part proofs/search

import ./dictionary { Candidate }
import ./grammar { Grammar }
import ./judge { Context, Judgment }
import ./lookup { Word }
import ./meaning { ReadWord }
import ./phrase { Gap }

// Costs compare by their impossible pairs first, so a reading that has one is only chosen if no
// reading is without one.
pub data Cost { impossible_pairs: Size, mistakes: Size }

pub Cost is Ordered

pub const no_cost = Cost { impossible_pairs: 0, mistakes: 0 }

pub fn Cost.plus(self, other: Cost) -> Cost {
  Cost {
    impossible_pairs: @impossible_pairs + other.impossible_pairs,
    mistakes: @mistakes + other.mistakes,
  }
}

// One word of a reading. It follows any step whose `after` is its `before`.
pub data Step {
  before: Context,
  candidate: Candidate,
  judgment: Judgment,
  after: Context,
  cost_before: Cost,
}

// The least that it costs to reach each context.
pub type Costs = Map<Context, Cost>

fn Step.breaks_rule(self) -> Bool {
  @judgment.mutation != @candidate.mutation or @judgment.respelling is not none
}

pub fn Step.is_wrong(self) -> Bool { @breaks_rule() or @candidate.is_bare }

// What this word adds to a reading's cost.
pub fn Step.cost(self) -> Cost {
  // A missing circumflex is a mistake of its own, so that a bare word is read as it would be with
  // it, and isn't given a mutation that it doesn't need.
  bare = if @candidate.is_bare { 1 } else { 0 }
  if @judgment.cause is :impossible_pair { return Cost { impossible_pairs: 1, mistakes: bare } }
  Cost { impossible_pairs: 0, mistakes: if @breaks_rule() { bare + 1 } else { bare } }
}

fn Step.cost_after(self) -> Cost {
  claim result.tally() == @total()

  @cost_before.plus(@cost())
}

fn take_step(
  welsh: Grammar,
  before: Context,
  cost_before: Cost,
  gap: Gap,
  candidate: Candidate,
  next: Candidate?,
) -> Step {
  claim result.before == before and result.cost_before == cost_before
  claim if result.judgment.cause is :impossible_pair { not result.breaks_rule() }
  claim result.candidate == candidate and result.after.promised == next
  claim candidate.sense < welsh.dictionary.senses.size and result.is_sound(welsh, gap)

  context = before.past_gap(welsh, gap)
  Step {
    before,
    candidate,
    judgment: context.judge(welsh, candidate, next),
    after: context.past_word(welsh, candidate, next),
    cost_before,
  }
}

// The ways to read the word that comes straight after the one at `at`.
fn following(words: [Word], at: Size) -> [Candidate] {
  if at + 1 < words.size and words[at + 1].gap is :space { words[at + 1].candidates } else { [] }
}

// A candidate gets a step for each of these. `next` has the ways to read the word after it.
fn promises(welsh: Grammar, candidate: Candidate, next: [Candidate]) -> List<Candidate?> {
  claim if candidate.sense < welsh.dictionary.senses.size {
    every promised: Candidate? {
      result.has(promised) == may_promise(welsh, candidate, next, promised)
    }
  }

  if next.is_empty() or not welsh.looks_ahead(candidate) { return [none] }
  next.map(promised => some(promised))
}

fn all_steps(welsh: Grammar, costs: Costs, word: Word, next: [Candidate]) -> List<Step> {
  claim is_layer(welsh, word, next, costs, result)

  var steps = List<Step>()
  for before, cost in costs {
    invariant every step in steps { step.is_at(welsh, word, next, costs) }

    // No way to go on from a context is missed.
    invariant every done, _ in costs {
      if not _rest.has(done) {
        every candidate in word.candidates { goes_on(welsh, steps, done, candidate, next) }
      }
    }

    spec earlier = steps
    for at, candidate in word.candidates {
      invariant earlier.is_prefix_of(steps)
      invariant every done in word.candidates[..at] { goes_on(welsh, steps, before, done, next) }

      if not before.admits(candidate) { continue }
      spec so_far = steps
      ways = promises(welsh, candidate, next)
      for count, promised in ways {
        invariant so_far.is_prefix_of(steps)
        invariant every done in ways[..count] { has_step(steps, before, candidate, done) }

        steps.push(take_step(welsh, before, cost, word.gap, candidate, promised))
      }
    }
  }

  steps
}

fn costs_after(steps: [Step]) -> Costs {
  claim are_least(steps, result)

  var costs = Costs()
  for step in steps {
    if costs.get(step.after) is some(cost) and cost <= step.cost_after() { continue }
    costs[step.after] = step.cost_after()
  }

  costs
}

pub spec fn has_wrong_step(layers: [List<Step>]) -> Bool {
  any steps in layers {
    any step in steps { step.is_wrong() }
  }
}

// Keeps the steps of the cheapest readings. `totals` has the costs after the last word, and `least`
// is the lowest of them.
fn cheapest(take layers: List<List<Step>>, totals: Costs, least: Cost) -> List<List<Step>> {
  proved require are_linked(layers) and is_lowest(totals, least)
  proved require every context, cost in totals { is_reached(layers, layers.size, context, cost) }
  proved require every steps in layers {
    every step in steps {
      if step.judgment.cause is :impossible_pair { not step.breaks_rule() }
    }
  }

  claim has_wrong_step(result) == (least.mistakes > 0)
  claim result.size == (old layers).size and every at, steps in result {
    every step in steps { (old layers)[at].has(step) }
  }

  var wanted = copy totals
  wanted.retain((_, cost) => cost == least)

  // Going back from the end, keep the steps that lead to one that was kept.
  for at in reverse 0..layers.size {
    invariant layers.size == (old layers).size
    invariant every earlier in 0..at { layers[earlier] == (old layers)[earlier] }
    invariant every later in at..layers.size {
      every step in layers[later] { (old layers)[later].has(step) }
    }

    invariant every context, cost in wanted { is_reached(old layers, at, context, cost) }
    invariant if least.mistakes == 0 {
      every _, cost in wanted { cost.mistakes == 0 }
    }

    invariant if least.mistakes == 0 {
      every later in at..layers.size {
        every step in layers[later] { not step.is_wrong() }
      }
    }

    invariant if least.mistakes > 0 {
      any later in at..layers.size {
        any step in layers[later] { step.is_wrong() }
      }
        or (any _, cost in wanted { cost.mistakes > 0 }
          and every _, cost in wanted { cost.mistakes > 0 })
    }

    layers[at].retain(step => wanted.get(step.after) == step.cost_after())
    wanted = Map.of(layers[at], step => (step.before, step.cost_before))
  }

  layers
}

// Every step at each word, and the costs after the last word.
pub data Lattice { layers: List<List<Step>>, totals: Costs }

pub fn explore(welsh: Grammar, words: [Word]) -> Lattice {
  claim result.layers.size == words.size
    and are_exact(welsh, words, words.size, result.totals)
    and are_linked(result.layers)
  claim every context, cost in result.totals {
    is_reached(result.layers, words.size, context, cost)
  }

  claim every at, steps in result.layers {
    every step in steps {
      words[at].candidates.has(step.candidate)
        and if step.judgment.cause is :impossible_pair { not step.breaks_rule() }
    }
  }

  start = judge.sentence_start(welsh)
  var costs = Costs.of_pairs([(start, no_cost)]), layers = List<List<Step>>()
  for at, word in words {
    invariant layers.size == at and are_exact(welsh, words, at, costs) and are_linked(layers)
    invariant every context, cost in costs { is_reached(layers, at, context, cost) }

    spec before = costs
    steps = all_steps(welsh, costs, word, following(words, at))
    costs = costs_after(steps)
    proof stays_exact(welsh, words, at, before, steps, costs)
    layers.push(steps)
  }

  Lattice { layers, totals: costs }
}

// Returns, for each word, the steps that the cheapest readings take there.
pub fn best_steps(welsh: Grammar, words: [Word]) -> List<List<Step>> {
  claim has_wrong_step(result) == not meaning.has_good_reading(welsh, words)
  claim result.size == words.size and every at, steps in result {
    every step in steps { words[at].candidates.has(step.candidate) }
  }

  Lattice { layers, totals } = explore(welsh, words)
  least = totals.values().min() else panic("a known word has a candidate")
  proof lowest_decides(welsh, words, totals, least)
  cheapest(layers, totals, least)
}
