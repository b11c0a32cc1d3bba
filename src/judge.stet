// Applies the tutors' rules to one word, within one reading of a phrase.
part proofs/judge

import ./dictionary { Candidate, Sense }
import ./grammar { Bearing, Grammar, Rule }
import ./letters { Mutation }
import ./meaning { ReadWord }
import ./phrase { Gap }

// Whether a rule's trigger has come before a place in the phrase. It's `maybe` if that depends on a
// word that isn't known.
pub type Reach = yes | no | maybe

pub type Previous = sentence_start | unknown | title | word(Candidate)

// All that the words so far mean for the words to come. `reaches` has an item for each rule.
// `primed` has the position of each rule whose earlier word has come, and still counts. If the last
// word was judged by one way of reading the next, that's `promised`.
pub data Context {
  previous: Previous,
  reaches: List<Reach>,
  primed: List<Size> = [],
  promised: Candidate? = none,
}

// What decides a word's form. `rule` holds a position in the grammar's rules.
pub type Cause = rule(Size) | nothing | unknown | title | impossible_pair

// `mutation` is the one that the word should have, which is the one that it has if that's allowed.
// If the word before it then has to be written another way, `respelling` is the position of that
// spelling in the grammar.
pub data Judgment { cause: Cause, mutation: Mutation, respelling: Size? }

pub fn sentence_start(welsh: Grammar) -> Context {
  claim result.promised is none
  claim every reading: [ReadWord] { result.follows(welsh, reading, 0) }

  reaches = welsh.rules.map(rule => if rule.after is :word(_) { Reach.no } else { :yes })
  Context { previous: :sentence_start, reaches }
}

fn unknown_context(welsh: Grammar) -> Context {
  reaches = welsh.rules.map(rule => if rule.after is :anything { Reach.yes } else { :maybe })
  Context { previous: :unknown, reaches }
}

pub fn Context.past_gap(self, welsh: Grammar, gap: Gap) -> Context {
  claim every reading: [ReadWord] {
    every at, word in reading {
      if word.gap == gap and @follows(welsh, reading, at) { result.meets(welsh, reading, at) }
    }
  }

  match gap {
    :space => self
    :sentence_start => sentence_start(welsh)
    :sentence_end => unknown_context(welsh)

    // An earlier word has to be really there, so what's unknown neither primes a rule nor stops it.
    :other => Context { ..unknown_context(welsh), primed: @primed }
    :title => Context { ..unknown_context(welsh), previous: :title, primed: @primed }
  }
}

fn reach_past(reach: Reach, bearing: Bearing) -> Reach {
  match bearing {
    :triggers => :yes
    :bridges => reach
    :blocks => :no
  }
}

fn Context.primed_past(self, welsh: Grammar, sense: Sense) -> List<Size> {
  claim every at, rule in welsh.rules { result.has(at) == @primes(rule, at, sense) }

  var primed = List<Size>()
  for at, rule in welsh.rules {
    invariant every index in primed { index < at }

    earlier = rule.earlier else continue
    is_stop = earlier.unless_between is some(stop) and stop.matches(sense)
    if earlier.word.matches(sense) or (@primed.has(at) and not is_stop) { primed.push(at) }
  }

  primed
}

pub fn Context.past_word(
  self,
  welsh: Grammar,
  candidate: Candidate,
  promised: Candidate?,
) -> Context {
  claim result.promised == promised
  claim every reading: [ReadWord] {
    every at, word in reading {
      if word.candidate == candidate and is_listed(welsh, word) and @meets(welsh, reading, at) {
        result.follows(welsh, reading, at + 1)
      }
    }
  }

  sense = welsh.sense(candidate)
  bearings = welsh.bearings_of(candidate)
  reaches = List.filled_by(welsh.rules.size, at => reach_past(@reaches[at], bearings[at]))
  Context { previous: :word(candidate), reaches, primed: @primed_past(welsh, sense), promised }
}

pub fn Context.admits(self, candidate: Candidate) -> Bool {
  @promised is none or @promised == candidate
}

fn Context.rules_out(self, welsh: Grammar, sense: Sense) -> Bool {
  claim result == @forbids(welsh, sense)

  :word(previous) = @previous else return false
  welsh.impossible.any(
    pair => pair.first.matches(welsh.sense(previous)) and pair.second.matches(sense)
  )
}

fn suits_next(welsh: Grammar, rule: Rule, next: Candidate?) -> Bool {
  wanted = rule.followed_by else return true
  next is some(candidate) and wanted.matches(welsh.sense(candidate))
}

// The first rule that applies decides. If an earlier one might have, nothing can be said.
fn Context.cause_for(self, welsh: Grammar, sense: Sense, next: Candidate?) -> Cause {
  claim @gives(welsh, sense, next, result)

  if @rules_out(welsh, sense) { return :impossible_pair }
  if sense.is_fixed() { return :nothing }
  if @previous is :title { return :title }
  for at, rule in welsh.rules {
    invariant every index in 0..at { not @allows(welsh, index, sense, next) }

    if @reaches[at] is not :no
        and (rule.earlier is none or @primed.has(at))
        and rule.target.matches(sense, sense.letter)
        and suits_next(welsh, rule, next) {
      return if @reaches[at] is :yes { :rule(at) } else { :unknown }
    }
  }

  if @previous is :unknown { :unknown } else { :nothing }
}

fn required_mutation(rule: Rule, sense: Sense, written: Mutation) -> Mutation {
  is_also_allowed = rule.also.any(allowed => letters.effect(sense.letter, allowed) == written)
  if is_also_allowed { written } else { letters.effect(sense.letter, rule.change) }
}

fn Context.respelling(self, welsh: Grammar, sense: Sense, mutation: Mutation) -> Size? {
  claim every reading: [ReadWord] {
    every at, word in reading {
      if word.sense == sense and @meets(welsh, reading, at) {
        (result is not none) == meaning.is_misspelled(welsh, reading, at, mutation)
      }
    }
  }

  :word(previous) = @previous else return none
  if not welsh.spellings.any(spelling => spelling.word.matches(welsh.sense(previous))) {
    return none
  }

  letter = letters.first_letter_after(sense.key, mutation)
  at = try welsh.spellings.find_where(
    spelling => spelling.word.matches(welsh.sense(previous))
      and spelling.before.matches(sense, letter)
  )
  if welsh.spellings[at].key == previous.key { none } else { at }
}

// The judgment is what the rules say of the word at `at`.
pub spec fn Judgment.is_right(self, welsh: Grammar, reading: [ReadWord], at: Int) -> Bool {
  0 <= at < reading.size
    and (@cause is :impossible_pair) == meaning.is_impossible(welsh, reading, at)
    and if meaning.needed(welsh, reading, at) is some(mutation) {
      @mutation == mutation
        and (@respelling is not none) == meaning.is_misspelled(welsh, reading, at, mutation)
    } else {
      @mutation == reading[at].candidate.mutation and @respelling is none
    }
}

// `next` is how the word straight after this one is read, if there is one and it's known.
pub fn Context.judge(self, welsh: Grammar, candidate: Candidate, next: Candidate?) -> Judgment {
  claim every reading: [ReadWord] {
    every at, word in reading {
      if word.candidate == candidate
          and is_listed(welsh, word)
          and @meets(welsh, reading, at)
          and sees_next(welsh, reading, at, next) {
        result.is_right(welsh, reading, at)
      }
    }
  }

  sense = welsh.sense(candidate)
  cause = @cause_for(welsh, sense, next)
  prove every reading: [ReadWord] {
    every at, word in reading {
      if word.sense == sense
          and @meets(welsh, reading, at)
          and sees_next(welsh, reading, at, next) {
        is_cause(welsh, reading, at, cause)
      }
    }
  } by {
    cause_is_right(welsh, self, reading, at, next, cause)
  }

  mutation: Mutation = match cause {
    :rule(at) => required_mutation(welsh.rules[at], sense, candidate.mutation)
    :nothing => :radical
    :unknown | :title | :impossible_pair => return Judgment {
      cause,
      mutation: candidate.mutation,
      respelling: none,
    }
  }

  Judgment { cause, mutation, respelling: @respelling(welsh, sense, mutation) }
}
