// Shows that a context holds all that meaning.stet finds by looking back.
part of judge

// A rule's reach after the first `count` words of a reading, before the next word's gap.
spec fn reach_after(rule: Rule, reading: [ReadWord], count: Int) -> Reach {
  decreases (count, 0)

  if rule.after is :anything { return :yes }
  if not (0 < count <= reading.size) {
    return if rule.after is :word(_) { :no } else { :yes }
  }

  :word(trigger) = rule.after else return :no
  sense = reading[count - 1].sense
  if trigger.picks(sense) { return :yes }
  if rule.across is some(across) and across.picks(sense) {
    reach_at(rule, reading, count - 1)
  } else {
    :no
  }
}

// The same, past that gap.
spec fn reach_at(rule: Rule, reading: [ReadWord], at: Int) -> Reach {
  decreases (at, 1)

  if rule.after is :anything { return :yes }
  if not (0 <= at < reading.size) { return :no }
  match reading[at].gap {
    :space => reach_after(rule, reading, at)
    :sentence_start => if rule.after is :word(_) { :no } else { :yes }
    :sentence_end | :title | :other => :maybe
  }
}

proof fn reach_is_right(rule: Rule, reading: [ReadWord], at: Int) {
  require 0 <= at < reading.size

  claim (reach_at(rule, reading, at) is :yes) == meaning.is_triggered(rule, reading, at)
  claim (reach_at(rule, reading, at) is not :no)
    == (meaning.is_triggered(rule, reading, at) or meaning.might_be_triggered(rule, reading, at))

  if at > 0 { reach_is_right(rule, reading, at - 1) }
}

// Whether a rule is primed after the first `count` words of a reading.
spec fn is_primed_after(rule: Rule, reading: [ReadWord], count: Int) -> Bool {
  if not (0 < count <= reading.size) { return false }
  earlier = rule.earlier else return false
  last = reading[count - 1]
  earlier.word.picks(last.sense)
    or (last.gap is :space | :title | :other
      and is_primed_after(rule, reading, count - 1)
      and not (earlier.unless_between is some(stop) and stop.picks(last.sense)))
}

spec fn is_primed_at(rule: Rule, reading: [ReadWord], at: Int) -> Bool {
  0 <= at < reading.size
    and reading[at].gap is :space | :title | :other
    and is_primed_after(rule, reading, at)
}

proof fn priming_is_right(rule: Rule, reading: [ReadWord], at: Int) {
  require 0 <= at < reading.size

  claim is_primed_at(rule, reading, at) == meaning.has_earlier_word(rule, reading, at)

  if at > 0 and rule.earlier is some(earlier) { priming_is_right(rule, reading, at - 1) }
}

// The word's sense is the dictionary's for its candidate.
pub spec fn is_listed(welsh: Grammar, word: ReadWord) -> Bool {
  word.candidate.sense < welsh.dictionary.senses.size
    and welsh.dictionary.senses[word.candidate.sense] == word.sense
}

// This is the context after the first `count` words of the reading.
pub spec fn Context.follows(self, welsh: Grammar, reading: [ReadWord], count: Int) -> Bool {
  opaque
  0 <= count <= reading.size
    and if count == 0 {
      @previous is :sentence_start
    } else {
      @previous == :word(reading[count - 1].candidate) and is_listed(welsh, reading[count - 1])
    }
    and @reaches.size == welsh.rules.size
    and every index, rule in welsh.rules {
      @reaches[index] == reach_after(rule, reading, count)
        and @primed.has(index) == is_primed_after(rule, reading, count)
    }
}

// This is the context of the word at `at`, past its gap.
pub spec fn Context.meets(self, welsh: Grammar, reading: [ReadWord], at: Int) -> Bool {
  0 <= at < reading.size
    and match @previous {
      :sentence_start => meaning.starts_sentence(reading, at)
      :unknown => meaning.follows_unknown(reading, at) and not meaning.follows_title(reading, at)
      :title => meaning.follows_title(reading, at)
      :word(previous) => meaning.follows_word(reading, at)
        and previous == reading[at - 1].candidate
        and is_listed(welsh, reading[at - 1])
    }
    and @reaches.size == welsh.rules.size
    and every index, rule in welsh.rules {
      @reaches[index] == reach_at(rule, reading, at)
        and @primed.has(index) == is_primed_at(rule, reading, at)
    }
}

// If a rule looks past the word at `at`, `next` is the next word just as the reading has it.
pub spec fn sees_next(welsh: Grammar, reading: [ReadWord], at: Int, next: Candidate?) -> Bool {
  0 <= at < reading.size
    and if welsh.has_rule_looking_past(reading[at].sense) {
      if meaning.follows_word(reading, at + 1) {
        next == reading[at + 1].candidate and is_listed(welsh, reading[at + 1])
      } else {
        next is none
      }
    }
}

// `cause` is what decides the form of the word at `at`.
spec fn is_cause(welsh: Grammar, reading: [ReadWord], at: Int, cause: Cause) -> Bool {
  if not (0 <= at < reading.size) { return false }
  if meaning.is_impossible(welsh, reading, at) { return cause is :impossible_pair }
  if reading[at].sense.tags.has("fixed") { return cause is :nothing }
  if meaning.follows_title(reading, at) { return cause is :title }
  first = welsh.rules.find_where(rule => meaning.could_apply(rule, reading, at))
    else return if meaning.follows_unknown(reading, at) {
      cause is :unknown
    } else {
      cause is :nothing
    }

  if meaning.is_triggered(welsh.rules[first], reading, at) {
    cause is :rule(index) and index == first
  } else {
    cause is :unknown
  }
}

spec fn is_next(welsh: Grammar, rule: Rule, next: Candidate?) -> Bool {
  wanted = rule.followed_by else return true
  next is some(candidate)
    and candidate.sense < welsh.dictionary.senses.size
    and wanted.picks(welsh.dictionary.senses[candidate.sense])
}

// The judge's test of whether a rule could apply.
spec fn Context.allows(self, welsh: Grammar, index: Int, sense: Sense, next: Candidate?) -> Bool {
  0 <= index < welsh.rules.size
    and index < @reaches.size
    and @reaches[index] is not :no
    and (welsh.rules[index].earlier is none or @primed.has(index))
    and meaning.is_for(welsh.rules[index].target, sense, sense.letter)
    and is_next(welsh, welsh.rules[index], next)
}

spec fn Context.forbids(self, welsh: Grammar, sense: Sense) -> Bool {
  @previous is :word(previous)
    and previous.sense < welsh.dictionary.senses.size
    and any pair in welsh.impossible {
      pair.first.picks(welsh.dictionary.senses[previous.sense]) and pair.second.picks(sense)
    }
}

// What `cause_for` returns.
spec fn Context.gives(self, welsh: Grammar, sense: Sense, next: Candidate?, cause: Cause) -> Bool {
  if @forbids(welsh, sense) { return cause is :impossible_pair }
  if sense.tags.has("fixed") { return cause is :nothing }
  if @previous is :title { return cause is :title }
  if every index in 0..welsh.rules.size { not @allows(welsh, index, sense, next) } {
    return if @previous is :unknown { cause is :unknown } else { cause is :nothing }
  }

  any first in 0..welsh.rules.size {
    @allows(welsh, first, sense, next)
      and every index in 0..first { not @allows(welsh, index, sense, next) }
      and if @reaches[first] is :yes {
        cause is :rule(found) and found == first
      } else {
        cause is :unknown
      }
  }
}

proof fn cause_is_right(
  welsh: Grammar,
  context: Context,
  reading: [ReadWord],
  at: Int,
  next: Candidate?,
  cause: Cause,
) {
  require context.meets(welsh, reading, at), sees_next(welsh, reading, at, next)
  require context.gives(welsh, reading[at].sense, next, cause)

  claim is_cause(welsh, reading, at, cause)
  prove every index, rule in welsh.rules {
    context.allows(welsh, index, reading[at].sense, next) == meaning.could_apply(rule, reading, at)
      and (context.reaches[index] is :yes) == meaning.is_triggered(rule, reading, at)
  } by {
    reach_is_right(rule, reading, at)
    priming_is_right(rule, reading, at)
  }
}

// Whether a rule is primed once a word with this sense has passed.
spec fn Context.primes(self, rule: Rule, index: Int, sense: Sense) -> Bool {
  rule.earlier is some(earlier)
    and (earlier.word.picks(sense)
      or (@primed.has(index) and not (earlier.unless_between is some(stop) and stop.picks(sense))))
}
