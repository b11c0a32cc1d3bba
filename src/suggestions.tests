import random
import ./checker
import ./drawn
import ./starter { checked, suggested }
import ./tutor

test "a suggestion is the whole phrase, in one reading" {
  expect suggested("Ble mae ei cath?") == ["Ble mae ei gath?", "Ble mae ei chath?"]
  expect suggested("y gwaith fawr") == ["y gwaith mawr", "y waith fawr"]
  expect suggested("ei gath").is_empty()
  expect Set.of(suggested("ei cath, ".repeat(50))).size == 8
}

test "a phrase is accepted once a suggestion is taken, and keeps its unknown words" (
  words: List<drawn.Word>,
) {
  report = checked(drawn.phrase_of(words))
  expect report.suggestions.is_empty() == (report.verdict is :ok)
  for suggestion in report.suggestions {
    again = checked(suggestion)
    expect again.verdict == :ok
    expect again.unknown.map(word => word.text) == report.unknown.map(word => word.text)
  }
}

test "by any tutor's rules, a suggestion is accepted, and keeps the unknown words" (seed: u64) {
  tutor.try_phrases(seed, (_, welsh, pieces) => {
    report = checker.check(welsh, tutor.text_of(pieces))
    report.suggestions.all(suggestion => {
      again = checker.check(welsh, suggestion)
      again.verdict is :ok
        and again.unknown.map(word => word.text) == report.unknown.map(word => word.text)
    })
  })
}

// Joins the ending 'n to some of the words, and may put the whole phrase in single quotes.
fn with_apostrophes(edit rng: random.Rng, pieces: [tutor.Piece]) -> Text {
  var text = ""
  for piece in pieces {
    text.add(piece.before + piece.word)
    if not piece.word.starts_with("'") and rng.chance(0.3) { text.add("'n") }
  }

  if rng.chance(0.5) { "'{text}!'" } else { text }
}

test "by any tutor's rules for endings, a suggestion has as many words, and is accepted" (
  seed: u64,
) {
  var rng = random.new(~seed)
  tutor.try_phrases(seed, has_ending: true, (_, welsh, pieces) => {
    text = with_apostrophes(edit rng, pieces)
    checker.check(welsh, text).suggestions.all(
      suggestion => lookup.tokens_of(welsh, suggestion).size == lookup.tokens_of(welsh, text).size
        and checker.check(welsh, suggestion).verdict is :ok
    )
  })
}
