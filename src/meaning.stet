// What the tutors' rules mean for one reading of a phrase, as README.md describes them. Only claims
// use this. It looks back over the whole reading, where the judge carries a context forward, and it
// mustn't call the judge or the search, or one slip would change both.
import ./dictionary { Candidate, Sense }
import ./grammar { Grammar, Rule, Settling, Target }
import ./letters { Letter, Mutation }
import ./lookup { Word }
import ./pattern { Pattern }
import ./phrase { Gap }

// How a reading has one known word. Unknown words are part of the `gap` before it.
pub spec data ReadWord { gap: Gap, candidate: Candidate, sense: Sense }

// The word at `at` comes straight after a known word, with only spaces between them.
pub spec fn follows_word(reading: [ReadWord], at: Int) -> Bool {
  0 < at < reading.size and reading[at].gap is :space
}

pub spec fn starts_sentence(reading: [ReadWord], at: Int) -> Bool {
  0 <= at < reading.size
    and (reading[at].gap is :sentence_start or (at == 0 and reading[at].gap is :space))
}

pub spec fn follows_title(reading: [ReadWord], at: Int) -> Bool {
  0 <= at < reading.size and reading[at].gap is :title
}

// It comes after an unknown word, a mark or a title, any of which may hide a trigger.
pub spec fn follows_unknown(reading: [ReadWord], at: Int) -> Bool {
  0 <= at < reading.size and reading[at].gap is :sentence_end | :title | :other
}

// The rule's `across` has each word from `from` up to `at`, and only spaces come after each.
pub spec fn is_bridged(rule: Rule, reading: [ReadWord], from: Int, at: Int) -> Bool {
  0 <= from <= at < reading.size and every between in from..at {
    rule.across is some(across)
      and across.picks(reading[between].sense)
      and reading[between + 1].gap is :space
  }
}

// What the rule's `after` asks for is there.
pub spec fn is_triggered(rule: Rule, reading: [ReadWord], at: Int) -> Bool {
  match rule.after {
    :anything => true
    :sentence_start => starts_sentence(reading, at)
    :word(trigger) => any from in 0..=at {
      follows_word(reading, from)
        and trigger.picks(reading[from - 1].sense)
        and is_bridged(rule, reading, from, at)
    }
  }
}

// Something unknown stands where the trigger could be.
pub spec fn might_be_triggered(rule: Rule, reading: [ReadWord], at: Int) -> Bool {
  if rule.after is not :word(_) { return follows_unknown(reading, at) }
  any from in 0..=at {
    follows_unknown(reading, from) and is_bridged(rule, reading, from, at)
  }
}

// The word at `from` is the rule's `earlier_in_sentence`, and still counts at `at`.
pub spec fn is_earlier_word(rule: Rule, reading: [ReadWord], from: Int, at: Int) -> Bool {
  0 <= from < at < reading.size
    and rule.earlier is some(earlier)
    and earlier.word.picks(reading[from].sense)
    and every later in from + 1..=at { reading[later].gap is :space | :title | :other }
    and every between in from + 1..at {
      if earlier.unless_between is some(stop) { not stop.picks(reading[between].sense) }
    }
}

pub spec fn has_earlier_word(rule: Rule, reading: [ReadWord], at: Int) -> Bool {
  any from in 0..at { is_earlier_word(rule, reading, from, at) }
}

// The rule's `followed_by` is blank, or has the known word that comes straight after this one.
pub spec fn is_followed(rule: Rule, reading: [ReadWord], at: Int) -> Bool {
  wanted = rule.followed_by else return true
  follows_word(reading, at + 1) and wanted.picks(reading[at + 1].sense)
}

pub spec fn is_for(target: Target, sense: Sense, letter: Letter) -> Bool {
  target.pattern.picks(sense) and (target.letters.size == 0 or target.letters.has(letter))
}

pub spec fn could_apply(rule: Rule, reading: [ReadWord], at: Int) -> Bool {
  opaque
  0 <= at < reading.size
    and (is_triggered(rule, reading, at) or might_be_triggered(rule, reading, at))
    and (rule.earlier is none or has_earlier_word(rule, reading, at))
    and is_for(rule.target, reading[at].sense, reading[at].sense.letter)
    and is_followed(rule, reading, at)
}

// The word at `at` is the second of an impossible pair.
pub spec fn is_impossible(welsh: Grammar, reading: [ReadWord], at: Int) -> Bool {
  opaque
  follows_word(reading, at) and any pair in welsh.impossible {
    pair.first.picks(reading[at - 1].sense) and pair.second.picks(reading[at].sense)
  }
}

// The mutation that the word at `at` should have, or none if it can't be checked.
pub spec fn needed(welsh: Grammar, reading: [ReadWord], at: Int) -> Mutation? {
  opaque
  if not (0 <= at < reading.size) or is_impossible(welsh, reading, at) { return none }
  (sense, written) = (reading[at].sense, reading[at].candidate.mutation)
  if sense.tags.has("fixed") { return :radical }
  if follows_title(reading, at) { return none }
  first = welsh.rules.find_where(rule => could_apply(rule, reading, at))
    else return if follows_unknown(reading, at) { none } else { :radical }
  rule = welsh.rules[first]
  if not is_triggered(rule, reading, at) { return none }
  if any allowed in rule.also { letters.effect(sense.letter, allowed) == written } {
    return written
  }

  letters.effect(sense.letter, rule.change)
}

// The word before the one at `at` isn't spelled as it should be, once that one has this mutation.
pub spec fn is_misspelled(
  welsh: Grammar,
  reading: [ReadWord],
  at: Int,
  mutation: Mutation,
) -> Bool {
  opaque
  if not follows_word(reading, at) { return false }
  (previous, sense) = (reading[at - 1], reading[at].sense)
  if not (letters.first_letter_after(sense.key, mutation) returns _) { return false }
  letter = letters.first_letter_after(sense.key, mutation)
  first = welsh.spellings.find_where(
    spelling => spelling.word.picks(previous.sense) and is_for(spelling.before, sense, letter)
  ) else return false
  welsh.spellings[first].key != previous.candidate.key
}

pub spec fn is_mistake(welsh: Grammar, reading: [ReadWord], at: Int) -> Bool {
  opaque
  0 <= at < reading.size
    and needed(welsh, reading, at) is some(mutation)
    and (mutation != reading[at].candidate.mutation or is_misspelled(welsh, reading, at, mutation))
}

// It's a mistake wherever the word stands, even if its mutation can't be checked.
pub spec fn lacks_circumflex(reading: [ReadWord], at: Int) -> Bool {
  0 <= at < reading.size and reading[at].candidate.is_bare
}

// A reading gives each known word one of the meanings that the dictionary has for it.
pub spec fn is_reading(welsh: Grammar, words: [Word], reading: [ReadWord]) -> Bool {
  reading.size == words.size and every at, word in reading {
    word.gap == words[at].gap
      and words[at].candidates.has(word.candidate)
      and welsh.dictionary.senses.get(word.candidate.sense) == word.sense
  }
}

// These two count among the first `count` words.
pub spec fn impossible_pairs(welsh: Grammar, reading: [ReadWord], count: Int) -> Int {
  claim result >= 0
  claim (result == 0) == every at in 0..count { not is_impossible(welsh, reading, at) }

  if count <= 0 { return 0 }
  impossible_pairs(welsh, reading, count - 1)
    + if is_impossible(welsh, reading, count - 1) { 1 } else { 0 }
}

pub spec fn mistakes(welsh: Grammar, reading: [ReadWord], count: Int) -> Int {
  claim result >= 0
  claim (result == 0) == every at in 0..count {
    not is_mistake(welsh, reading, at) and not lacks_circumflex(reading, at)
  }

  if count <= 0 { return 0 }
  mistakes(welsh, reading, count - 1)
    + (if is_mistake(welsh, reading, count - 1) { 1 } else { 0 })
    + (if lacks_circumflex(reading, count - 1) { 1 } else { 0 })
}

pub spec fn satisfies_rules(welsh: Grammar, words: [Word], reading: [ReadWord]) -> Bool {
  is_reading(welsh, words, reading) and every at in 0..words.size {
    not is_impossible(welsh, reading, at)
      and not is_mistake(welsh, reading, at)
      and not lacks_circumflex(reading, at)
  }
}

// It has no mistake, and no other reading has fewer impossible pairs.
pub spec fn is_good(welsh: Grammar, words: [Word], reading: [ReadWord]) -> Bool {
  is_reading(welsh, words, reading)
    and mistakes(welsh, reading, words.size) == 0
    and every other: [ReadWord] {
      if is_reading(welsh, words, other) {
        impossible_pairs(welsh, reading, words.size) <= impossible_pairs(welsh, other, words.size)
      }
    }
}

pub spec fn has_good_reading(welsh: Grammar, words: [Word]) -> Bool {
  opaque
  any reading: [ReadWord] { is_good(welsh, words, reading) }
}

pub spec fn has_meaning(welsh: Grammar, candidate: Candidate, wanted: Str) -> Bool {
  welsh.dictionary.senses.get(candidate.sense) is some(sense) and sense.meaning == wanted
}

// For settling.csv, a word fits a pattern if any of its meanings does.
pub spec fn counts_as(welsh: Grammar, candidates: [Candidate], pattern: Pattern) -> Bool {
  opaque
  any candidate in candidates {
    welsh.dictionary.senses.get(candidate.sense) is some(sense) and pattern.picks(sense)
  }
}

pub spec fn is_word_of(welsh: Grammar, candidates: [Candidate], row: Settling) -> Bool {
  any candidate in candidates {
    has_meaning(welsh, candidate, row.meaning)
      and row.word.picks(welsh.dictionary.senses[candidate.sense])
  }
}

// The word at `at` comes straight after one that stops the row from settling it.
pub spec fn is_exempt(welsh: Grammar, row: Settling, words: [Word], at: Int) -> Bool {
  0 < at < words.size
    and words[at].gap is :space | :title
    and ((row.unless_after_unknown and words[at - 1].candidates.size == 0)
      or (row.unless_after is some(blocker)
        and counts_as(welsh, words[at - 1].candidates, blocker)))
}

pub spec fn has_only_spaces_before(text: [u8], words: [Word], at: Int) -> Bool {
  0 < at < words.size
    and (words[at].gap is :space
      or (words[at].gap is :title and text.get(words[at - 1].span.end) != '.'))
}

pub spec fn is_pronoun_of(welsh: Grammar, row: Settling, words: [Word], at: Int) -> Bool {
  0 <= at < words.size
    and counts_as(welsh, words[at].candidates, row.pronoun)
    and if row.only_if_last and at + 1 < words.size {
      words[at + 1].gap is :sentence_start | :sentence_end
    }
}

// The row applies to the word at `at`.
pub spec fn settles(welsh: Grammar, row: Settling, text: [u8], words: [Word], at: Int) -> Bool {
  opaque
  0 <= at < words.size - 1
    and is_word_of(welsh, words[at].candidates, row)
    and not is_exempt(welsh, row, words, at)
    and counts_as(welsh, words[at + 1].candidates, row.followed_by)
    and any pronoun in at + 2..words.size {
      is_pronoun_of(welsh, row, words, pronoun)
        and every later in at + 1..=pronoun { has_only_spaces_before(text, words, later) }
        and every between in at + 2..pronoun {
          row.across is some(across) and counts_as(welsh, words[between].candidates, across)
        }
    }
}

// The first row that applies to the word at `at` gives it this meaning, or else none applies.
pub spec fn is_settled_as(
  welsh: Grammar,
  text: [u8],
  words: [Word],
  at: Int,
  given: Text?,
) -> Bool {
  wanted = given
    else return every row in welsh.settling { not settles(welsh, row, text, words, at) }
  any first, row in welsh.settling {
    row.meaning == wanted
      and settles(welsh, row, text, words, at)
      and every earlier in 0..first { not settles(welsh, welsh.settling[earlier], text, words, at) }
  }
}
