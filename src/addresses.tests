// No correction touches a link, a mention or the like.
import random
import ./choice { leave, means }
import ./drawn
import ./lookup
import ./report { Unknown }
import ./starter { checked, is_accepted, suggested }

test "an address is left as it is" {
  text = each(
    "Mae gen i dŷ: https://example.com/ty",
    "Diolch @Sian!",
    "sian+cymraeg@example.com",
    "example.com/ty",
    "#ty",
  )
  expect is_accepted(text)
}

test "the words around an address are still corrected, and so are words that only look like one" {
  (text, suggestion) = each(
    ("Mae gen i ty: https://example.com/ty", "Mae gen i dŷ: https://example.com/ty"),
    ("Diolch @Sian! Gath ydy hon", "Diolch @Sian! Cath ydy hon"),
    ("#ty\nty", "#ty\ntŷ"),
    ("Diolch Sian!", "Diolch Siân!"),
    ("ci/ty", "ci/tŷ"),
    ("ci/ty.", "ci/tŷ."),
  )
  expect suggested(text) == [suggestion]
}

test "a mark inside an address counts as it would anywhere" {
  expect is_accepted("Beth mae example.com/a yn wneud?")
  expect suggested("Beth mae example.com/a?b yn wneud?") == ["Beth mae example.com/a?b yn gwneud?"]
}

test "a word of an address may be left, and has no meaning to choose" {
  expect checked("#ty", [leave(1)]).unknown == [Unknown { text: "ty", start: 1, end: 3 }]
  expect not lookup.fits(starter.welsh, "#ty", [means(1, "house")])
}

const address_signs: List<Text> = ["@", "#", "://", "./", ".com/", ".x-y/"]

const address_marks: List<Text> = [
  "",
  "/",
  "+",
  "?",
  "=",
  ":",
  "(",
  "'",
  "~",
  "&",
  "🐈",
  "\u{200b}",
]

// Some of these are wrong wherever they stand, and the others may be.
const address_words: List<Text> = ["ty", "Sian", "y", "yn", "gath", "afal", "mae'r", "Dr", ""]

fn some_address(edit rng: random.Rng) -> Text {
  var parts = List<Text>()
  for _ in 0..rng.between(1, 4) {
    parts.push(address_marks[rng.below(address_marks.size)])
    parts.push(address_words[rng.below(address_words.size)])
  }

  parts.insert(rng.below(parts.size + 1), address_signs[rng.below(address_signs.size)])
  parts.join("")
}

test "wherever an address stands, its words are unknown, and each suggestion keeps it whole" (
  seed: u64,
  before: List<drawn.Word>,
  after: List<drawn.Word>,
) {
  var rng = random.new(seed)
  for space in [" ", "\n", "\u{a0}"] {
    (start, address) = (drawn.phrase_of(before) + space, some_address(edit rng))
    text = start + address + space + drawn.phrase_of(after)
    report = checked(text)
    for token in lookup.tokens_of(starter.welsh, text) {
      if start.size <= token.span.start < start.size + address.size {
        expect report.unknown.any(word => word.start == token.span.start)
      }
    }

    for suggestion in report.suggestions { expect suggestion.contains(space + address + space) }
  }
}
