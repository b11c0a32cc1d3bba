// Quotes and apostrophes make no difference to how a phrase is judged.
import /src/dictionary { Sense }
import /src/report
import /src/starter { checked, welsh }
import ./everyday { everyday_phrases }

// The word itself, without any mark that it's listed with.
fn unmarked(sense: Sense) -> Str { sense.word.trim_suffix("'").trim_suffix(".") }

// Expects the same report in either kind of quotes, and the same places, since they're of one size.
fn expect_quotes_agree(before: Str, quoted: Str, after: Str) {
  for (open, close) in [("'", "'"), ("‘", "’")] {
    (open_double, close_double) = if open == "'" { ("\"", "\"") } else { ("“", "”") }
    single = checked("{before}{open}{quoted}{close}{after}")
    double = checked("{before}{open_double}{quoted}{close_double}{after}")
    expect single == report.Report {
      ..double,
      suggestions: double.suggestions.map(
        text => text.replace(open_double, open).replace(close_double, close)
      ),
    }
  }
}

test "a phrase is judged in single quotes as it is in double ones" {
  (before, after) = each(("", ""), ("Mae e'n dweud, ", " a dw i 'di mynd."), ("'ci' (", ")"))
  for text in everyday_phrases() {
    // Straight after an unknown word, as in adre', an apostrophe may not be closing a quote.
    is_doubtful = checked(text).unknown.last()?.end == text.size
    expect_quotes_agree(before, if is_doubtful { "{text}." } else { text }, after)
  }

  for sense in welsh.dictionary.senses {
    // An ending such as 'i is that ending wherever it stands.
    if sense.word.starts_with("'") or welsh.dictionary.knows("'{unmarked(sense)}") { continue }
    for rest in ["", " cath", " gath", "'r ardd", " wyt ti'n wneud?", " camel!"] {
      expect_quotes_agree(before, "{unmarked(sense)}{rest}", after)
    }
  }
}

// The di of "dw i 'di mynd" is short for wedi, and the pronoun di would soften mynd.
test "a shortened word isn't taken for the word that it looks like, whatever is quoted nearby" {
  (before, after) = each(
    ("Dw i ", ""),
    ("", " adre'"),
    ("'Dw i ", "'"),
    ("'... dw i ", "'"),
    ("'Dw i adre' ac ", "'"),
    ("'ci' ", ""),
    ("Dw i ", " i 'Gymru'"),
    ("Dw i ", " (`ci`)"),
  )
  for sense in welsh.dictionary.senses {
    shortened = "'{unmarked(sense)}"
    if sense.word.starts_with("'") or welsh.dictionary.knows(shortened) { continue }
    found = checked("{before}{shortened} mynd{after}")
    expect found.verdict == :ok and found.unknown.any(word => word.text == shortened)
  }
}

// All that a report says but its places, with `mark` written as a plain apostrophe.
fn gist(text: Str, mark: Str) -> Text {
  found = checked(text.replace("'", mark))
  words = found.words.map(word => (word.text, word.status, word.readings.map(one => one.reason)))
  "{found.verdict} {found.suggestions} {words} {found.unknown.map(word => word.text)}".replace(
    mark,
    "'",
  )
}

test "a phrase is judged the same whichever apostrophe is typed" {
  mark = each("’", "‘", "‛", "ʼ", "´", "′", "＇", "`")
  var texts = everyday_phrases()
  for ending in welsh.dictionary.senses.filter(sense => sense.word.starts_with("'")) {
    for form in ["cath", "gath", "chath", "nghath", "hafal"] { texts.push("a{ending.word} {form}") }
  }

  // Chat tools quote with backticks, so one is only an apostrophe inside a word.
  if mark != "`" {
    texts += texts.map(text => "'{text}'") + ["Dw i 'di mynd adre'", "mae 'r cath", "fy cath'"]
  }

  for text in texts { expect gist(text, mark) == gist(text, "'") }
}

test "a phrase is judged in backticks as it is in double quotes" {
  for text in everyday_phrases() {
    expect checked("`{text}`").words == checked("\"{text}\"").words
  }
}
