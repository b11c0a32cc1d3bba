import random
import ./checker
import ./starter
import ./tutor

fn with_rule(row: Str) -> Grammar {
  starter.with_file(:rules, "after,across,word,letters,change,reason\n{row}")
}

test "a rule is read from its row" {
  [rule] = with_rule("start,,verb,p ll,soft or radical, Why. ").rules else panic("there's one rule")
  expect rule.after is :sentence_start and rule.across is none and rule.followed_by is none
  expect rule.target.letters == [:p, :ll]
  expect rule.change == :soft and rule.also == [:radical] and rule.reason == "Why."
}

test "a rule with a mistake in it is refused" {
  row = each(
    "artikle,,,,soft,Why.",
    "article,,,lh,soft,Why.",
    "article,,,,,Why.",
    "article,,,,soft or hard,Why.",
    "article,,,,soft,",
    ",adjective,,,soft,Why.",
  )
  expect with_rule(row) fails sheet.BadSheet { file: "rules.csv", line: 2, .. }
}

test "a rule may name the next word, in a column that the file needn't have" {
  header = "after,across,word,letters,followed_by,change,reason"
  (cell, is_named) = each(("", false), ("noun", true))
  [rule] =
    starter.with_file(:rules, "{header}\n,,,,{cell},soft,Why.").rules else panic("there's one rule")
  expect (rule.followed_by is not none) == is_named
  expect starter.with_file(:rules, "{header}\n,,,,nuon,soft,Why.") fails sheet.BadSheet {
    file: "rules.csv",
    line: 2,
    ..,
  }
}

fn with_earlier(cells: Str) -> Grammar {
  header = "after,across,word,letters,earlier_in_sentence,unless_between,change,reason"
  starter.with_file(:rules, "{header}\n,,,,{cells},soft,Why.")
}

test "a rule may name an earlier word, in columns that the file needn't have" {
  expect with_rule(",,,,soft,Why.").rules[0].earlier is none
  expect with_earlier(",").rules[0].earlier is none
  expect with_earlier("noun,").rules[0].earlier is some(alone) and alone.unless_between is none
  expect with_earlier("noun,verb").rules[0].earlier?.unless_between is not none
  expect with_earlier(each("nuon,", "noun,vreb", ",verb")) fails sheet.BadSheet {
    file: "rules.csv",
    line: 2,
    ..,
  }
}

fn with_column_renamed(column: Str, name: Str) -> Grammar {
  starter.with_file(:rules, starter.text_of(:rules).replace(column, name))
}

test "a misspelled column isn't taken for one that was left out" {
  expect with_column_renamed("followed_by", "followed by") fails sheet.BadSheet {
    file: "rules.csv",
    line: 1,
    ..,
  }
}

// The name with a wrong, missing, extra or swapped letter anywhere, or as a person might write it.
fn slips(name: Str) -> List<Text> {
  var all: List<Text> = [name.upper_ascii(), " {name} ", name.replace("_", " ").upper_ascii()]
  for at in 0..name.size {
    (start, letter, rest) = (name[..at], name[at..at + 1], name[at + 1..])
    all += ["{start}{rest}", "{start}x{rest}", "{start}x{letter}{rest}"]
    if not rest.is_empty() { all.push("{start}{rest[..1]}{letter}{rest[1..]}") }
  }

  all.filter(slip => slip != name)
}

test "a slip in the name of any column of the rules is refused" {
  (header, rows) = starter.text_of(:rules).cut('\n')
  column = each(header.split_text(",").map(name => "{name}"))
  for slip in slips(column) {
    names = header.split_text(",").map(name => if name == column { slip } else { "{name}" })
    rules = "{names.join(",")}\n{rows else panic("there are rules")}"
    expect starter.with_file(:rules, rules) fails sheet.BadSheet { file: "rules.csv", .. }
  }
}

test "a file may have a column of notes, with or without the optional ones" {
  notes = each("notes", "why", "", "example", "checked_by", "added by", "sentence")
  (optional, cell) = each(("", ""), (",followed_by", ","))
  rules = "after,across,word,letters,change,reason,{notes}{optional}\n,,,,soft,Why.,A note.{cell}"
  expect starter.with_file(:rules, rules) == with_rule(",,,,soft,Why.")
}

// Some of these would mean something in another column.
const remarks: List<Text> = ["", " ", "Added in January", "noun", "=cath", "soft", "a, \"b\"\nc"]

// Adds a column of notes anywhere, writes anything in it and in the file's own such column, and
// puts rows of nothing but notes among the others.
fn annotated(edit rng: random.Rng, text: Str, own_column: Str = "why") -> Text {
  rows = csv.rows(text, ',')
  var names = copy rows[0], writer = csv.Writer.for_programs(',')
  added = rng.below(names.size + 1)
  names.insert(added, "comment")
  writer.write_row(names)

  var body = rows[1..].map(row => row[..added] + [""] + row[added..])
  for _ in 0..3 {
    body.insert(rng.below(body.size + 1), List.filled(names.size, ""))
  }

  for edit row in body {
    for at, name in names {
      if at == added or name == own_column { row[at] = remarks[rng.below(remarks.size)] }
    }

    writer.write_row(row)
  }

  writer.take_text()
}

// An answer depends only on the request and on what's loaded.
test "whatever is written in columns of notes, the same grammar is loaded" (seed: u64) {
  var rng = random.new(seed)
  plain = if rng.chance(0.1) { starter.sheets() } else { tutor.some_files(edit rng).sheets() }
  with_notes = Sheets {
    tags: annotated(edit rng, plain.tags, own_column: "meaning"),
    words: annotated(edit rng, plain.words),
    rules: annotated(edit rng, plain.rules),
    impossible: annotated(edit rng, plain.impossible),
    spellings: annotated(edit rng, plain.spellings),
    settling: annotated(edit rng, plain.settling),
    circumflex: annotated(edit rng, plain.circumflex),
  }

  expect load(with_notes) == load(plain)
}

test "a note on a row of its own doesn't turn the checking off" {
  welsh = starter.with_added(:impossible, ",,Rows added in January")
  expect checker.check(welsh, "fy cath").suggestions == ["fy nghath"]
  expect checker.check(welsh, "y afal").suggestions == ["yr afal"]
}

test "rows aren't skipped as notes because their columns are misnamed" {
  impossible = each("First,Second,why", "first,secnod,why") + "\n,noun,Why."
  expect starter.with_file(:impossible, impossible) fails sheet.BadSheet { line: 2, .. }
}

test "a spelling is one word, for a word that never mutates" {
  row = each("=cath,,,kath,Why.", "=y,,,y r,Why.", "=y,,,,Why.")
  spellings = "word,before,letters,write,reason\n{row}"
  expect starter.with_file(:spellings, spellings) fails sheet.BadSheet {
    file: "spellings.csv",
    line: 2,
    ..,
  }
}

fn with_settling(row: Str) -> Grammar { starter.with_only(:settling, "{row},Why.") }

test "a way to settle a word is read from its row" {
  [row] = with_settling("=ei, her ,noun,,=hi,yes,,").settling else panic("there's one row")
  expect row.meaning == "her" and row.across is none and row.unless_after is none
  expect row.only_if_last and not row.unless_after_unknown
}

test "a way to settle a word is refused if it has a mistake" {
  row = each(
    "=ei,Her,noun,,=hi,,,",
    "=ei,their,noun,,=nhw,,,",
    "=ei,her,nuon,,=hi,,,",
    "=ei,her,noun,,=hithau,,,",
    "=ei,her,noun,,=hi,maybe,,",
    "=ei,her,noun,,=hi,,,verb",
  )
  expect with_settling(row) fails sheet.BadSheet { file: "settling.csv", line: 2, .. }
}

test "a row of circumflex.csv is refused if it has a mistake" {
  row = each("nuon,,Why.", "=ty,,Why.", ",nuon,Why.", "noun,,")
  circumflex = "word,even_if_known_after,reason\n{row}"
  expect starter.with_file(:circumflex, circumflex) fails sheet.BadSheet {
    file: "circumflex.csv",
    line: 2,
    ..,
  }
}
