// Shows that the search ends with the cost of the cheapest reading. Each cost that it keeps is one
// that some reading has, and no reading has a lower one.
part of search

// A cost, with no limit on its counts.
spec data Tally { impossible_pairs: Int, mistakes: Int }

spec fn Cost.tally(self) -> Tally {
  Tally { impossible_pairs: @impossible_pairs, mistakes: @mistakes }
}

// What the first `count` words of a reading cost.
spec fn cost_of(welsh: Grammar, reading: [ReadWord], count: Int) -> Tally {
  Tally {
    impossible_pairs: meaning.impossible_pairs(welsh, reading, count),
    mistakes: meaning.mistakes(welsh, reading, count),
  }
}

// What `cost_after` returns.
spec fn Step.total(self) -> Tally {
  impossible_pairs = @cost_before.impossible_pairs
  mistakes = @cost_before.mistakes + if @candidate.is_bare { 1 } else { 0 }
  if @judgment.cause is :impossible_pair {
    return Tally { impossible_pairs: impossible_pairs + 1, mistakes }
  }

  Tally { impossible_pairs, mistakes: mistakes + if @breaks_rule() { 1 } else { 0 } }
}

spec fn is_at_most(cost: Tally, limit: Tally) -> Bool {
  cost.impossible_pairs < limit.impossible_pairs
    or (cost.impossible_pairs == limit.impossible_pairs and cost.mistakes <= limit.mistakes)
}

// The step does what the rules say, in any reading that it could be part of.
spec fn Step.is_sound(self, welsh: Grammar, gap: Gap) -> Bool {
  opaque
  every reading: [ReadWord] {
    every at, word in reading {
      if word.gap == gap
          and word.candidate == @candidate
          and judge.is_listed(welsh, word)
          and @before.follows(welsh, reading, at)
          and judge.sees_next(welsh, reading, at, @after.promised) {
        @judgment.is_right(welsh, reading, at) and @after.follows(welsh, reading, at + 1)
      }
    }
  }
}

spec fn may_promise(
  welsh: Grammar,
  candidate: Candidate,
  next: [Candidate],
  promised: Candidate?,
) -> Bool {
  candidate.sense < welsh.dictionary.senses.size
    and if next.size > 0 and welsh.has_rule_looking_past(welsh.dictionary.senses[candidate.sense]) {
      promised is some(chosen) and next.has(chosen)
    } else {
      promised is none
    }
}

spec fn Step.is_at(self, welsh: Grammar, word: Word, next: [Candidate], costs: Costs) -> Bool {
  costs.get(@before) == @cost_before
    and word.candidates.has(@candidate)
    and @before.admits(@candidate)
    and may_promise(welsh, @candidate, next, @after.promised)
    and @is_sound(welsh, word.gap)
    and if @judgment.cause is :impossible_pair { not @breaks_rule() }
}

spec fn has_step(
  steps: [Step],
  before: Context,
  candidate: Candidate,
  promised: Candidate?,
) -> Bool {
  any step in steps {
    step.before == before and step.candidate == candidate and step.after.promised == promised
  }
}

// There's a step for each way to go on from `before` with this candidate.
spec fn goes_on(
  welsh: Grammar,
  steps: [Step],
  before: Context,
  candidate: Candidate,
  next: [Candidate],
) -> Bool {
  if before.admits(candidate) {
    every promised: Candidate? {
      if may_promise(welsh, candidate, next, promised) {
        has_step(steps, before, candidate, promised)
      }
    }
  }
}

// The steps are all the ways, and the only ways, to read the word from one of these contexts.
spec fn is_layer(
  welsh: Grammar,
  word: Word,
  next: [Candidate],
  costs: Costs,
  steps: [Step],
) -> Bool {
  every step in steps { step.is_at(welsh, word, next, costs) } and every before, _ in costs {
    every candidate in word.candidates { goes_on(welsh, steps, before, candidate, next) }
  }
}

spec fn ends_in(steps: [Step], context: Context, cost: Cost) -> Bool {
  any step in steps { step.after == context and step.total() == cost.tally() }
}

// `costs` has the cheapest way that the steps reach each context.
spec fn are_least(steps: [Step], costs: Costs) -> Bool {
  every context, cost in costs { ends_in(steps, context, cost) } and every step in steps {
    costs.get(step.after) is some(cost) and is_at_most(cost.tally(), step.total())
  }
}

spec fn ways_after(words: [Word], at: Int) -> [Candidate] {
  if 0 <= at and at + 1 < words.size and words[at + 1].gap is :space {
    words[at + 1].candidates
  } else {
    []
  }
}

// The reading is in this context after `count` words, and keeps its promise.
spec fn passes(welsh: Grammar, reading: [ReadWord], count: Int, context: Context) -> Bool {
  context.follows(welsh, reading, count)
    and if 0 <= count < reading.size { context.admits(reading[count].candidate) }
}

// A step that a reading takes adds just what that word costs.
proof fn step_is_right(welsh: Grammar, words: [Word], reading: [ReadWord], at: Int, step: Step) {
  require meaning.is_reading(welsh, words, reading), 0 <= at < words.size
  require step.is_sound(welsh, words[at].gap), step.candidate == reading[at].candidate
  require may_promise(welsh, step.candidate, ways_after(words, at), step.after.promised)
  require step.before.follows(welsh, reading, at)
  require if at + 1 < words.size { step.after.admits(reading[at + 1].candidate) }

  claim passes(welsh, reading, at + 1, step.after)
  claim step.total().impossible_pairs - step.cost_before.impossible_pairs
    == cost_of(welsh, reading, at + 1).impossible_pairs
      - cost_of(welsh, reading, at).impossible_pairs
  claim step.total().mistakes - step.cost_before.mistakes
    == cost_of(welsh, reading, at + 1).mistakes - cost_of(welsh, reading, at).mistakes
  prove step.judgment.is_right(welsh, reading, at)
}

// The search has kept a context of this reading, at no more than the reading's cost.
spec fn is_tracked(welsh: Grammar, reading: [ReadWord], count: Int, costs: Costs) -> Bool {
  opaque
  any context, cost in costs {
    passes(welsh, reading, count, context)
      and is_at_most(cost.tally(), cost_of(welsh, reading, count))
  }
}

proof fn stays_tracked(
  welsh: Grammar,
  words: [Word],
  reading: [ReadWord],
  at: Int,
  costs: Costs,
  steps: [Step],
  after: Costs,
) {
  require meaning.is_reading(welsh, words, reading), 0 <= at < words.size
  require is_layer(welsh, words[at], ways_after(words, at), costs, steps), are_least(steps, after)
  require is_tracked(welsh, reading, at, costs)

  claim is_tracked(welsh, reading, at + 1, after)

  word = reading[at]
  promised: Candidate? = if ways_after(words, at).size > 0
      and welsh.has_rule_looking_past(word.sense) {
    reading[at + 1].candidate
  } else {
    none
  }

  prove every context, cost in costs {
    if passes(welsh, reading, at, context)
        and is_at_most(cost.tally(), cost_of(welsh, reading, at)) {
      is_tracked(welsh, reading, at + 1, after)
    }
  } by {
    prove every step in steps {
      if step.before == context
          and step.candidate == word.candidate
          and step.after.promised == promised {
        is_tracked(welsh, reading, at + 1, after)
      }
    } by {
      step_is_right(welsh, words, reading, at, step)
    }
  }
}

// Some reading that ends in `rest` is in this context after `count` words, at just this cost.
spec fn leads_to(
  welsh: Grammar,
  words: [Word],
  count: Int,
  context: Context,
  cost: Cost,
  rest: [ReadWord],
) -> Bool {
  opaque
  any reading: [ReadWord] { is_way_to(welsh, words, count, context, cost, rest, reading) }
}

spec fn is_way_to(
  welsh: Grammar,
  words: [Word],
  count: Int,
  context: Context,
  cost: Cost,
  rest: [ReadWord],
  reading: [ReadWord],
) -> Bool {
  meaning.is_reading(welsh, words, reading)
    and 0 <= count <= reading.size
    and reading[count..] == rest
    and context.follows(welsh, reading, count)
    and cost_of(welsh, reading, count) == cost.tally()
}

spec fn may_go_on(
  welsh: Grammar,
  words: [Word],
  count: Int,
  context: Context,
  rest: [ReadWord],
) -> Bool {
  0 <= count <= words.size
    and meaning.is_reading(welsh, words[count..], rest)
    and if rest.size > 0 { context.admits(rest[0].candidate) }
}

// That's so however the words after those are read, if the context's promise is kept.
spec fn is_real(welsh: Grammar, words: [Word], count: Int, context: Context, cost: Cost) -> Bool {
  opaque
  every rest: [ReadWord] {
    if may_go_on(welsh, words, count, context, rest) {
      leads_to(welsh, words, count, context, cost, rest)
    }
  }
}

proof fn step_leads_on(
  welsh: Grammar,
  words: [Word],
  at: Int,
  costs: Costs,
  step: Step,
  cost: Cost,
  rest: [ReadWord],
) {
  require 0 <= at < words.size, step.is_at(welsh, words[at], ways_after(words, at), costs)
  require is_real(welsh, words, at, step.before, step.cost_before)
  require step.total() == cost.tally(), may_go_on(welsh, words, at + 1, step.after, rest)

  claim leads_to(welsh, words, at + 1, step.after, cost, rest)

  sense = welsh.dictionary.senses[step.candidate.sense]
  longer = [ReadWord { gap: words[at].gap, candidate: step.candidate, sense }] + rest

  // With this word before it, the rest is a way to go on from where the step starts.
  prove may_go_on(welsh, words, at, step.before, longer)

  // So some reading gets to this step and takes it, and that's the one that's wanted.
  prove every reading: [ReadWord] {
    if is_way_to(welsh, words, at, step.before, step.cost_before, longer, reading) {
      leads_to(welsh, words, at + 1, step.after, cost, rest)
    }
  } by {
    // It reads this word as the step does.
    prove reading[at] == longer[0] and reading[at + 1..] == rest

    // So it pays what the step adds.
    step_is_right(welsh, words, reading, at, step)

    // That brings it to where the step ends, at just the step's total.
    prove is_way_to(welsh, words, at + 1, step.after, cost, rest, reading)
  }
}

// `costs` is right after the first `count` words.
spec fn are_exact(welsh: Grammar, words: [Word], count: Int, costs: Costs) -> Bool {
  opaque
  every context, cost in costs { is_real(welsh, words, count, context, cost) }
    and every reading: [ReadWord] {
      if meaning.is_reading(welsh, words, reading) { is_tracked(welsh, reading, count, costs) }
    }
}

proof fn stays_exact(
  welsh: Grammar,
  words: [Word],
  at: Int,
  costs: Costs,
  steps: [Step],
  after: Costs,
) {
  require 0 <= at < words.size, are_exact(welsh, words, at, costs)
  require is_layer(welsh, words[at], ways_after(words, at), costs, steps), are_least(steps, after)

  claim are_exact(welsh, words, at + 1, after)
  prove every reading: [ReadWord] {
    if meaning.is_reading(welsh, words, reading) { is_tracked(welsh, reading, at + 1, after) }
  } by {
    stays_tracked(welsh, words, reading, at, costs, steps, after)
  }

  prove every context, cost in after { is_real(welsh, words, at + 1, context, cost) } by {
    prove every step in steps {
      if step.after == context and step.total() == cost.tally() {
        is_real(welsh, words, at + 1, context, cost)
      }
    } by {
      prove every rest: [ReadWord] {
        if may_go_on(welsh, words, at + 1, context, rest) {
          leads_to(welsh, words, at + 1, context, cost, rest)
        }
      } by {
        step_leads_on(welsh, words, at, costs, step, cost, rest)
      }
    }
  }
}

spec fn is_lowest(totals: Costs, least: Cost) -> Bool {
  any _, cost in totals { cost == least }
    and every _, cost in totals { is_at_most(least.tally(), cost.tally()) }
}

// The lowest total has no mistakes just when the phrase has a good reading.
proof fn lowest_decides(welsh: Grammar, words: [Word], totals: Costs, least: Cost) {
  require are_exact(welsh, words, words.size, totals), is_lowest(totals, least)

  claim (least.mistakes == 0) == meaning.has_good_reading(welsh, words)
  prove every other: [ReadWord] {
    if meaning.is_reading(welsh, words, other) {
      is_at_most(least.tally(), cost_of(welsh, other, words.size))
    }
  }

  prove every context, cost in totals {
    if cost == least {
      (least.mistakes == 0) == meaning.has_good_reading(welsh, words)
    }
  } by {
    prove is_real(welsh, words, words.size, context, least)
    prove may_go_on(welsh, words, words.size, context, [])
  }
}

// A step in the layer before `count` ends in this context, at this cost.
spec fn is_reached(layers: [List<Step>], count: Int, context: Context, cost: Cost) -> Bool {
  if 0 < count <= layers.size { ends_in(layers[count - 1], context, cost) } else { cost == no_cost }
}

spec fn are_linked(layers: [List<Step>]) -> Bool {
  every at, steps in layers {
    every step in steps { is_reached(layers, at, step.before, step.cost_before) }
  }
}
