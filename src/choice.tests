import ./checker
import ./report { Unknown }
import ./starter { checked, is_accepted, suggested, summaries }

test "a phrase is checked as it was meant" {
  expect suggested("Mae ei brawd yn canu", [means(4, "his")]) == ["Mae ei frawd yn canu"]
  expect is_accepted("Mae ei brawd yn canu", [means(4, "her")])
  expect suggested("tŷ ei tad a'i mam", [means(12, "his"), means(4, "her")])
    == ["tŷ ei thad a'i fam"]
  expect is_accepted("Dw i'n dod o de Cymru")
  expect suggested("Dw i'n dod o de Cymru", [means(13, "south, right")])
    == ["Dw i'n dod o dde Cymru"]
}

test "only the readings that were meant are shown" {
  expect suggested("ei cath", [means(0, "her")]) == ["ei chath"]
  expect summaries("ei cath", [means(0, "her")])
    == ["cath wrong: cat, aspirate after ei (her), cath > chath"]
}

test "rows with the same meaning count as one" {
  expect is_accepted(each("y munud", "y funud"), [means(2, "minute")])
}

test "a meaning is kept even where it makes an impossible pair" {
  choices = [means(0, "before an action")]
  expect is_accepted("yn Gaerdydd", choices)
  expect summaries("yn Gaerdydd", choices) == ["Gaerdydd unchecked: Cardiff, soft"]
}

test "a word that's left is treated and listed as unknown" {
  expect suggested("Mae Wyn yn da") == ["Mae Gwyn yn dda"]
  report = checked("Mae Wyn yn da", [leave(4)])
  expect report.suggestions == ["Mae Wyn yn dda"]
  expect report.unknown == [Unknown { text: "Wyn", start: 4, end: 7 }]
  expect is_accepted("gradd BA Cymraeg", [leave(6)])
  expect is_accepted("gradd BA Cymraeg", [leave(0), leave(6)])
}

test "leaving a word doesn't change how the phrase is split" {
  expect is_accepted("Beth mae Dr. Jones yn wneud?", [leave(9)])
  expect suggested("'fy cath Wyn'", [leave(9)]) == ["'fy nghath Wyn'"]
  expect checked("mae'r cath", [leave(3)]).unknown == [Unknown { text: "'r", start: 3, end: 5 }]
}

// Fy ddu is an impossible pair, so each suggestion is checked before it's made.
test "a choice follows its word, when the corrections before it move it" {
  choices = [leave(30), means(21, "her"), means(11, "Cardiff")]
  expect suggested("fy ddu, yn Caerdydd a'i cath, Wyn", choices)
    == ["fy ddu, yng Nghaerdydd a'i chath, Wyn"]
  expect suggested("fy ddu, eich nghath a'i tad", [means(21, "his")])
    == ["fy ddu, eich cath a'i dad"]
}

test "a choice follows an ending that's respelled as a whole word" {
  welsh = starter.with_only(:spellings, "article,,a,yr,Why.")
  expect checker.check(welsh, "mae'r ardd", [means(3, "the"), means(6, "garden")]).suggestions
    == ["mae yr ardd"]
}
