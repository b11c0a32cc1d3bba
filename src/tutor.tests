// Makes up files that a tutor might write, and phrases to check by them. The words and tags are
// few, so that rules often meet and words often have several readings.
import random { Rng }
import ./choice { Choice, ChoiceKind }
import ./grammar { Grammar, Sheets }
import ./letters { Mutation }

// Each word's radical, soft, nasal, aspirate and h forms. Many look like a form of another word.
const paradigms = """
  cath gath nghath chath cath
  gath ath ngath gath gath
  chath chath chath chath chath
  llaw law llaw llaw llaw
  glaw law nglaw glaw glaw
  bara fara mara bara bara
  mara fara mara mara mara
  rhaw raw rhaw rhaw rhaw
  tŷ dŷ nhŷ thŷ tŷ
  dŷ ddŷ nŷ dŷ dŷ
  dy ddy ny dy dy
  tŷô dŷô nhŷô thŷô tŷô
  afal afal afal afal hafal
  yn yn yn yn hyn
  """

const tags: List<Text> = ["x", "y", "z"]
const first_letters: List<Text> = ["a", "b", "c", "ch", "d", "g", "h", "l", "ll", "m", "ng", "t"]
const respellings: List<Text> = ["yn", "ym", "yng"]

// `forms` has one for each mutation, and `name` is the row's meaning, which other rows may share.
pub data Entry { name: Text, forms: List<Text>, tags: List<Text>, is_title: Bool = false }

// The word as words.csv has it.
pub fn Entry.listed(self) -> Text {
  if @is_title { "{@forms[0]}." } else { @forms[0] }
}

// A pattern is kept as the text of its cell, and so are `letters`.
pub data Rule {
  after: Text,
  across: Text,
  word: Text,
  letters: Text,
  followed_by: Text,
  earlier_in_sentence: Text,
  unless_between: Text,
  changes: List<Mutation>,
  reason: Text,
}

pub data Pair { first: Text, second: Text }
pub data Spelling { word: Text, before: Text, letters: Text, write: Text, reason: Text }

pub data Settling {
  word: Text,
  meaning: Text,
  followed_by: Text,
  across: Text,
  pronoun: Text,
  only_if_last: Text,
  unless_after: Text,
  unless_after_unknown: Text,
}

pub data Circumflex { word: Text, even_if_known_after: Text, reason: Text }

pub data Files {
  entries: List<Entry>,
  rules: List<Rule>,
  impossible: List<Pair>,
  spellings: List<Spelling>,
  settling: List<Settling> = [],
  circumflex: List<Circumflex> = [],
}

// A word of a phrase, what's written before it, and what the learner says of it.
pub data Piece { before: Text, word: Text, choice: ChoiceKind? = none }

fn pick<T: Copy>(edit rng: Rng, items: [T]) -> T { rng.choice(items) else panic("there are some") }

fn some_entry(edit rng: Rng, name: Str) -> Entry {
  var own = List<Text>()
  for tag in tags {
    if rng.chance(0.5) { own.push(tag) }
  }

  if rng.chance(0.2) { own.push("fixed") }
  forms = pick(edit rng, paradigms.lines()).words().map(form => "{form}")
  Entry { name, forms, tags: own, is_title: rng.chance(0.05) }
}

fn some_term(edit rng: Rng, entries: [Entry]) -> Text {
  word = pick(edit rng, entries).forms[0]
  feature: Text = if rng.chance(0.2) { "={word}" } else { pick(edit rng, tags) }
  if rng.chance(0.3) { "-{feature}" } else { feature }
}

// `blank` is the chance that the cell is left blank.
fn some_pattern(edit rng: Rng, entries: [Entry], blank: F64) -> Text {
  if rng.chance(blank) { return "" }
  var pattern = some_term(edit rng, entries)
  while rng.chance(0.3) {
    pattern.add(if rng.chance(0.5) { " or " } else { " " })
    pattern.add(some_term(edit rng, entries))
  }

  pattern
}

fn some_letters(edit rng: Rng) -> Text {
  if rng.chance(0.7) { "" } else { rng.sample(first_letters, 5).join(" ") }
}

fn some_rule(edit rng: Rng, entries: [Entry], reason: Str) -> Rule {
  after: Text = if rng.chance(0.15) { "start" } else { some_pattern(edit rng, entries, 0.25) }
  earlier_in_sentence = some_pattern(edit rng, entries, 0.7)
  var changes: List<Mutation> = [pick(edit rng, Mutation.all)]
  while rng.chance(0.25) { changes.push(pick(edit rng, Mutation.all)) }
  Rule {
    after,
    across: if after is "" | "start" { "" } else { some_pattern(edit rng, entries, 0.5) },
    word: some_pattern(edit rng, entries, 0.5),
    letters: some_letters(edit rng),
    followed_by: some_pattern(edit rng, entries, 0.7),
    earlier_in_sentence,
    unless_between: if earlier_in_sentence == "" {
      ""
    } else {
      some_pattern(edit rng, entries, 0.4)
    },
    changes,
    reason,
  }
}

fn some_spelling(edit rng: Rng, entries: [Entry], reason: Str) -> Spelling {
  Spelling {
    word: "fixed {some_term(edit rng, entries)}",
    before: some_pattern(edit rng, entries, 0.6),
    letters: some_letters(edit rng),
    write: pick(edit rng, respellings),
    reason,
  }
}

const answers: List<Text> = ["yes", "no", ""]

// Its patterns are often blank, or few phrases would meet them all.
fn some_settling(edit rng: Rng, entries: [Entry]) -> Settling {
  entry = pick(edit rng, entries)
  Settling {
    word: pick(edit rng, entry.tags + ["", "={entry.forms[0]}"]),
    meaning: entry.name,
    followed_by: some_pattern(edit rng, entries, 0.5),
    across: some_pattern(edit rng, entries, 0.3),
    pronoun: some_pattern(edit rng, entries, 0.3),
    only_if_last: pick(edit rng, answers),
    unless_after: some_pattern(edit rng, entries, 0.4),
    unless_after_unknown: pick(edit rng, answers),
  }
}

pub fn some_files(edit rng: Rng) -> Files {
  var files = Files { entries: [], rules: [], impossible: [], spellings: [] }
  for at in 0..rng.between(3, 8) {
    number = if rng.chance(0.2) { rng.below(at + 1) } else { at }
    files.entries.push(some_entry(edit rng, "sense {number}"))
  }

  for at in 0..rng.between(1, 5) {
    files.rules.push(some_rule(edit rng, files.entries, "Rule {at}."))
  }

  for _ in 0..rng.below(3) {
    first = some_pattern(edit rng, files.entries, 0.1)
    files.impossible.push(Pair { first, second: some_pattern(edit rng, files.entries, 0.1) })
  }

  for at in 0..rng.below(4) {
    files.spellings.push(some_spelling(edit rng, files.entries, "Spelling {at}."))
  }

  while rng.chance(0.75) { files.settling.push(some_settling(edit rng, files.entries)) }
  for at in 0..rng.below(3) {
    files.circumflex.push(Circumflex {
      word: some_pattern(edit rng, files.entries, 0.5),
      even_if_known_after: some_pattern(edit rng, files.entries, 0.2),
      reason: "Circumflex {at}.",
    })
  }

  files
}

// Adds the ending 'n to the words, and lets some spellings write it.
fn Files.add_ending(edit self, edit rng: Rng) {
  own = @entries[0].tags + ["fixed"]
  @entries.push(Entry { name: "ending", forms: List.filled(5, "'n"), tags: own })
  for edit spelling in @spellings {
    if rng.chance(0.3) { spelling.write = "'n" }
  }
}

// Files from before a column was added don't have it, so it's left out if no rule needs it.
fn rules_csv(rules: [Rule]) -> Text {
  var rows: List<List<Text>> = [
    [
      "after",
      "across",
      "word",
      "letters",
      "change",
      "reason",
      "followed_by",
      "earlier_in_sentence",
      "unless_between",
    ],
  ]
  for rule in rules {
    rows.push([
      rule.after,
      rule.across,
      rule.word,
      rule.letters,
      rule.changes.map(change => change.name).join(" or "),
      rule.reason,
      rule.followed_by,
      rule.earlier_in_sentence,
      rule.unless_between,
    ])
  }

  for column in reverse 6..9 {
    if rows[1..].all(row => row[column].is_empty()) {
      for edit row in rows { _ = row.remove(column) }
    }
  }

  rows.map(row => row.join(",")).join("\n")
}

fn settling_csv(rows: [Settling]) -> Text {
  var text =
    "word,meaning,followed_by,across,pronoun,only_if_last,unless_after,unless_after_unknown"
  for row in rows {
    text.add("\n{row.word},{row.meaning},{row.followed_by},{row.across},{row.pronoun},")
    text.add("{row.only_if_last},{row.unless_after},{row.unless_after_unknown}")
  }

  text
}

pub fn Files.sheets(self) -> Sheets {
  words = @entries.map(entry => "{entry.listed()},{entry.tags.join(" ")},{entry.name}")
  pairs = @impossible.map(pair => "{pair.first},{pair.second},Why.")
  spellings =
    @spellings.map(row => "{row.word},{row.before},{row.letters},{row.write},{row.reason}")
  circumflex = @circumflex.map(row => "{row.word},{row.even_if_known_after},{row.reason}")
  Sheets {
    tags: "tag\nfixed\n{tags.join("\n")}",
    words: "word,tags,meaning\n{words.join("\n")}",
    rules: rules_csv(@rules),
    impossible: "first,second,why\n{pairs.join("\n")}",
    spellings: "word,before,letters,write,reason\n{spellings.join("\n")}",
    settling: settling_csv(@settling),
    circumflex: "word,even_if_known_after,reason\n{circumflex.join("\n")}",
  }
}

const marks: List<Text> = [
  "  ", ". ", "? ", "! ", ", ", "\n", "... ", " \"", "?! ", ".\" ", ".\n", ".? ", "., ", " @", "# ",
  "/", "./", "://",
]

fn typed(edit rng: Rng, take word: Text) -> Text {
  if rng.chance(0.4) { word = word.replace("ŷ", "y") }
  if rng.chance(0.4) { word = word.replace("ô", "o") }
  word
}

fn some_phrase(edit rng: Rng, files: Files) -> List<Piece> {
  var pieces = List<Piece>()
  for at in 0..rng.between(1, 6) {
    plain: Text = if at == 0 { "" } else { " " }
    forms = pick(edit rng, files.entries).forms
    pieces.push(Piece {
      before: if rng.chance(0.15) { pick(edit rng, marks) } else { plain },
      word: match rng.below(12) {
        0 => "camel"
        1 => pick(edit rng, respellings)
        else => typed(edit rng, pick(edit rng, forms))
      },
    })
  }

  pieces
}

pub fn text_of(pieces: [Piece]) -> Text { pieces.map(piece => piece.before + piece.word).join("") }

pub fn choices_of(pieces: [Piece]) -> List<Choice> {
  var choices = List<Choice>()
  for at, piece in pieces {
    kind = piece.choice else continue
    choices.push(Choice { start: text_of(pieces[..at]).size + piece.before.size, kind })
  }

  choices
}

// Files written by hand, from the rows of three of them. The only tag is `fixed`.
pub fn welsh_of(words: Str, rules: Str, impossible: Str) -> Grammar {
  grammar.load(Sheets {
    tags: "tag\nfixed",
    words: "word,tags,meaning\n{words}",
    rules: "after,across,word,letters,change,reason\n{rules}",
    impossible: "first,second\n{impossible}",
    spellings: "word,before,letters,write,reason",
  })
}

// Tries some phrases by each of several sets of files. If one fails, it's shown with its files.
pub fn try_phrases(
  seed: u64,
  has_ending: Bool = false,
  attempt: fn(Files, Grammar, [Piece]) -> Bool,
) {
  var rng = random.new(seed)
  for _ in 0..5 {
    var files = some_files(edit rng)
    if has_ending { files.add_ending(edit rng) }
    welsh = grammar.load(files.sheets())
    for _ in 0..20 {
      pieces = some_phrase(edit rng, files)
      if not attempt(files, welsh, pieces) {
        panic("it failed on {text_of(pieces)}, with {files.sheets()}")
      }
    }
  }
}
