// All that the tutors supply: their words, and their rules. README.md describes the files.
import csv
import unicode
import ./dictionary { Candidate, Dictionary, Sense }
import ./letters { Letter, Mutation }
import ./meaning
import ./pattern { Pattern }
import ./phrase
import ./sheet { BadRow }

// What has to come before a word, for a rule to apply to it.
pub type Trigger = anything | sentence_start | word(Pattern)

// Which words a rule is for. If there are no `letters`, a word can begin with any.
pub data Target { pattern: Pattern, letters: List<Letter> }

// A word that has to come earlier in the sentence, however far back.
pub data Earlier { word: Pattern, unless_between: Pattern? }

pub data Rule {
  after: Trigger,
  across: Pattern?,  // the words that may stand between the trigger and the target
  target: Target,
  followed_by: Pattern?,  // what has to come straight after the target
  earlier: Earlier?,
  change: Mutation,      // what a correction uses
  also: List<Mutation>,  // what else is accepted
  reason: Text,
}

// Two senses that never come one after the other. Without these, a phrase could get by on a sense
// of its trigger that makes no sense there, as "yn Caerdydd" would on the yn of "yn canu".
pub data ImpossiblePair { first: Pattern, second: Pattern }

// How a trigger is written before certain words. The letter that counts is the one after mutation.
pub data Spelling { word: Pattern, before: Target, key: Text, reason: Text }

// How a pronoun says what an earlier word means, as the hi of "ei chath hi" does.
pub data Settling {
  word: Pattern,
  meaning: Text,
  followed_by: Pattern,  // what has to come straight after the word
  across: Pattern?,      // the words that may stand between that and the pronoun
  pronoun: Pattern,
  only_if_last: Bool,  // whether the pronoun has to be its sentence's last word
  unless_after: Pattern?,
  unless_after_unknown: Bool,
}

// Which words are still recognized, and corrected, when their circumflex is left off.
pub data Circumflex {
  word: Pattern,
  even_if_known_after: Pattern?,  // where that's so even if it then spells another word
  reason: Text,
}

// Whether a rule reaches the word after this one: always, if it reached this one, or never.
pub type Bearing = triggers | bridges | blocks

fn Rule.bearing(self, sense: Sense) -> Bearing {
  claim result == @bearing_of(sense)

  match @after {
    :anything => :triggers
    :sentence_start => :blocks
    :word(trigger) if trigger.matches(sense) => :triggers
    :word(_) => if @across is some(across) and across.matches(sense) { :bridges } else { :blocks }
  }
}

pub spec fn Rule.bearing_of(self, sense: Sense) -> Bearing {
  :word(trigger) = @after else return if @after is :anything { :triggers } else { :blocks }
  if trigger.picks(sense) { return :triggers }
  if @across is some(across) and across.picks(sense) { :bridges } else { :blocks }
}

spec fn are_bearings(bearings: [List<Bearing>], senses: [Sense], rules: [Rule]) -> Bool {
  opaque
  bearings.size == senses.size and every at, row in bearings {
    row.size == rules.size
      and every index, rule in rules { row[index] == rule.bearing_of(senses[at]) }
  }
}

pub type Grammar {
  pub readonly dictionary: Dictionary,
  pub readonly rules: List<Rule>,
  pub readonly impossible: List<ImpossiblePair>,
  pub readonly spellings: List<Spelling>,
  pub readonly settling: List<Settling>,
  pub readonly circumflex: List<Circumflex>,
  bearings: List<List<Bearing>>,  // worked out once, since each step of a search needs a whole row
}
  claim are_bearings(@bearings, @dictionary.senses, @rules)

// The candidate's bearing on each rule.
pub fn Grammar.bearings_of(self, candidate: Candidate) -> [Bearing] {
  claim candidate.sense < @dictionary.senses.size
    and result.size == @rules.size
    and every index, rule in @rules {
      result[index] == rule.bearing_of(@dictionary.senses[candidate.sense])
    }

  @bearings[candidate.sense]
}

// The text of each file.
pub data Sheets {
  tags: Text,
  words: Text,
  rules: Text,
  impossible: Text,
  spellings: Text,
  settling: Text = "",
  circumflex: Text = "",
}

pub fn Target.matches(self, sense: Sense, letter: Letter) -> Bool {
  (@letters.is_empty() or @letters.has(letter)) and @pattern.matches(sense)
}

fn Settling.chooses(self, sense: Sense) -> Bool {
  sense.meaning == @meaning and @word.matches(sense)
}

// The word that's named as the cause of a change, if the rule has one.
pub fn Rule.named_trigger(self) -> read Pattern? {
  if @earlier is some(earlier) { return earlier.word }
  if @after is :word(trigger) { trigger } else { none }
}

pub fn Grammar.sense(self, candidate: Candidate) -> read Sense {
  @dictionary.senses[candidate.sense]
}

// Whether any of these ways to read a word fits the pattern.
pub fn Grammar.could_be(self, candidates: [Candidate], pattern: Pattern) -> Bool {
  claim result == meaning.counts_as(self, candidates, pattern)

  candidates.any(candidate => pattern.matches(@sense(candidate)))
}

// Whether any of them is the word that the row settles, with the meaning that it gives.
pub fn Grammar.could_be_settled(self, candidates: [Candidate], row: Settling) -> Bool {
  claim result == meaning.is_word_of(self, candidates, row)

  candidates.any(candidate => row.chooses(@sense(candidate)))
}

// The row that lets a bare candidate be read without its circumflex.
pub fn Grammar.circumflex_for(self, candidate: Candidate) -> read Circumflex {
  @circumflex.first_where(row => row.word.matches(@sense(candidate)))
    else panic("only a row gives a word its bare forms")
}

pub spec fn Grammar.has_rule_looking_past(self, sense: Sense) -> Bool {
  any rule in @rules {
    rule.followed_by is not none and meaning.is_for(rule.target, sense, sense.letter)
  }
}

// Whether the next word can matter to this one's form.
pub fn Grammar.looks_ahead(self, candidate: Candidate) -> Bool {
  claim candidate.sense < @dictionary.senses.size
    and result == @has_rule_looking_past(@dictionary.senses[candidate.sense])

  sense = @sense(candidate)
  @rules.any(rule => rule.followed_by is not none and rule.target.matches(sense, sense.letter))
}

data RuleRow is csv.Csv {
  after: Text,
  across: Text,
  word: Text,
  letters: Text,
  followed_by: Text = "",
  earlier_in_sentence: Text = "",
  unless_between: Text = "",
  change: Text,
  reason: Text,
}

data PairRow is csv.Csv { first: Text, second: Text }
data SpellingRow is csv.Csv { word: Text, before: Text, letters: Text, write: Text, reason: Text }

data SettlingRow is csv.Csv {
  word: Text,
  meaning: Text,
  followed_by: Text,
  across: Text,
  pronoun: Text,
  only_if_last: Text,
  unless_after: Text,
  unless_after_unknown: Text,
}

data CircumflexRow is csv.Csv { word: Text, even_if_known_after: Text, reason: Text }

fn parse_letter(name: Str) -> Letter fails BadRow {
  Letter.from_name(name) else fail BadRow { problem: "{name} isn't a Welsh letter" }
}

fn parse_mutation(name: Str) -> Mutation fails BadRow {
  Mutation.from_name(name)
    else fail BadRow { problem: "{name} isn't radical, soft, nasal, aspirate or h" }
}

fn parse_target(words: Str, first_letters: Str, known: Dictionary) -> Target fails BadRow {
  Target {
    pattern: pattern.parse(words, known),
    letters: unicode.words(first_letters).map(parse_letter),
  }
}

fn parse_unless_blank(text: Str, known: Dictionary) -> Pattern? fails BadRow {
  if text.is_blank() { none } else { pattern.parse(text, known) }
}

fn parse_reason(text: Str) -> Text fails BadRow {
  if text.is_blank() { fail BadRow { problem: "a rule needs a reason" } }
  unicode.trim(text)
}

fn parse_earlier(row: RuleRow, known: Dictionary) -> Earlier? fails BadRow {
  word = parse_unless_blank(row.earlier_in_sentence, known)
  unless_between = parse_unless_blank(row.unless_between, known)
  if word is none and unless_between is not none {
    fail BadRow { problem: "`unless_between` needs a word in `earlier_in_sentence`" }
  }

  Earlier { word: try word, unless_between }
}

fn parse_rule(row: RuleRow, known: Dictionary) -> Rule fails BadRow {
  after: Trigger = match unicode.trim(row.after) {
    "" => :anything
    "start" => :sentence_start
    else => :word(pattern.parse(row.after, known))
  }

  across = parse_unless_blank(row.across, known)
  if across is not none and after is not :word(_) {
    fail BadRow { problem: "`across` needs a word in `after`" }
  }

  changes = row.change.split_text(" or ").map(name => parse_mutation(unicode.trim(name)))
  Rule {
    after,
    across,
    target: parse_target(row.word, row.letters, known),
    followed_by: parse_unless_blank(row.followed_by, known),
    earlier: parse_earlier(row, known),
    change: changes[0],
    also: changes[1..],
    reason: parse_reason(row.reason),
  }
}

fn parse_pair(row: PairRow, known: Dictionary) -> ImpossiblePair fails BadRow {
  ImpossiblePair {
    first: pattern.parse(row.first, known),
    second: pattern.parse(row.second, known),
  }
}

fn parse_spelling(row: SpellingRow, known: Dictionary) -> Spelling fails BadRow {
  word = pattern.parse(row.word, known)

  // Otherwise one word could get two corrections, for its mutation and for its spelling.
  if known.senses.first_where(sense => word.matches(sense) and not sense.is_fixed())
      is some(sense) {
    fail BadRow { problem: "{sense.word} has to be tagged `fixed` to have other spellings" }
  }

  key = letters.key(unicode.trim(row.write))
  if not phrase.is_one_word(key) { fail BadRow { problem: "{row.write} has to be one word" } }
  Spelling {
    word,
    before: parse_target(row.before, row.letters, known),
    key,
    reason: parse_reason(row.reason),
  }
}

fn parse_yes_or_no(text: Str) -> Bool fails BadRow {
  match unicode.trim(text) {
    "yes" => true
    "no" | "" => false
    else => fail BadRow { problem: "{text} isn't yes or no" }
  }
}

fn parse_settling(row: SettlingRow, known: Dictionary) -> Settling fails BadRow {
  settling = Settling {
    word: pattern.parse(row.word, known),
    meaning: unicode.trim(row.meaning),
    followed_by: pattern.parse(row.followed_by, known),
    across: parse_unless_blank(row.across, known),
    pronoun: pattern.parse(row.pronoun, known),
    only_if_last: parse_yes_or_no(row.only_if_last),
    unless_after: parse_unless_blank(row.unless_after, known),
    unless_after_unknown: parse_yes_or_no(row.unless_after_unknown),
  }

  // A misspelled meaning would quietly turn the row off.
  if not known.senses.any(sense => settling.chooses(sense)) {
    fail BadRow { problem: "{row.word} doesn't have the meaning {row.meaning} in words.csv" }
  }

  settling
}

fn parse_circumflex(row: CircumflexRow, known: Dictionary) -> Circumflex fails BadRow {
  Circumflex {
    word: pattern.parse(row.word, known),
    even_if_known_after: parse_unless_blank(row.even_if_known_after, known),
    reason: parse_reason(row.reason),
  }
}

pub fn load(sheets: Sheets) -> Grammar {
  var known = dictionary.load(sheets.tags, sheets.words)
  rules = sheet.read<RuleRow, Rule>(
    "rules.csv",
    sheets.rules,
    row => parse_rule(row, known),
    optional_columns: ["followed_by", "earlier_in_sentence", "unless_between"],
  )
  impossible = sheet.read<PairRow, ImpossiblePair>(
    "impossible.csv",
    sheets.impossible,
    row => parse_pair(row, known),
  )
  spellings = sheet.read<SpellingRow, Spelling>(
    "spellings.csv",
    sheets.spellings,
    row => parse_spelling(row, known),
  )
  for spelling in spellings {
    for at in 0..known.senses.size {
      if spelling.word.matches(known.senses[at]) { known.add_spelling(at, spelling.key) }
    }
  }

  settling = sheet.read<SettlingRow, Settling>(
    "settling.csv",
    sheets.settling,
    row => parse_settling(row, known),
  )
  circumflex = sheet.read<CircumflexRow, Circumflex>(
    "circumflex.csv",
    sheets.circumflex,
    row => parse_circumflex(row, known),
  )

  // A word that has spellings could get two corrections, for its circumflex and for its spelling.
  known.add_bare_forms(
    sense => circumflex.any(row => row.word.matches(sense))
      and not spellings.any(spelling => spelling.word.matches(sense))
  )
  bearings = known.senses.map(sense => rules.map(rule => rule.bearing(sense)))
  Grammar { dictionary: known, rules, impossible, spellings, settling, circumflex, bearings }
}
