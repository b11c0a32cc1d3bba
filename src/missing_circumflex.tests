// A word that lacks its circumflex, as it's checked in a whole phrase.
import ./checker
import ./choice { leave, means }
import ./grammar
import ./lookup
import ./repair { Correction }
import ./report { Reading, Report, Trigger }
import ./starter { checked, is_accepted, suggested, summaries }

test "a word without its circumflex is wrong, and one correction also mutates it" {
  report = checked("fy ty")
  expect report.verdict == :wrong and report.suggestions == ["fy nhŷ"] and report.unknown == []
  [word] = report.words else panic("one word is wrong")
  expect word.text == "ty" and word.status == :wrong
  expect word.readings == [
    Reading {
      base: "tŷ",
      meaning: "house",
      mutation: :nasal,
      trigger: Trigger { text: "fy", start: 0, end: 2, meaning: "my" },
      reason: "Fy causes a nasal mutation. The word's circumflex, the to bach, is missing.",
      corrections: [Correction { text: "ty", start: 3, end: 5, replacement: "nhŷ" }],
    },
  ]
  expect summaries("ar y tren") == ["tren wrong: train, radical after y (the), tren > trên"]
  expect checked("tŷ fy gwr").words[0].readings[0].corrections
    == [Correction { text: "gwr", start: 7, end: 10, replacement: "ngŵr" }]
}

test "a word without its circumflex is checked, and affects others, as it would with it" {
  line = each(
    "fy gwr | fy ngŵr",
    "fy ngwr | fy ngŵr",
    "FY TY | FY NHŶ",
    "ar y tren | ar y trên",
    "Dw i'n yfed dwr | Dw i'n yfed dŵr",
    "tŷ fy gwr | tŷ fy ngŵr",
    "y pel coch | y bêl goch",
    "y bel goch | y bêl goch",
    "ei ty | ei dŷ | ei thŷ",
    "ei thy | ei thŷ",
    "ei dwr | ei dŵr",
    "ei ty hi | ei thŷ hi",
    "Mae Sian yn da | Mae Siân yn dda",
    "yn Ty'r dyn | yn Nhŷ'r dyn | yn Dŷ'r dyn",
    "'yr wr' | 'y gŵr'",
  )
  parts = line.split_text(" | ").map(part => "{part}")
  expect checked(parts[0]).verdict == :wrong and suggested(parts[0]) == parts[1..]
}

expect suggested("ei ty", [means(0, "his")]) == ["ei dŷ"]
expect suggested("Mae Sian yn da", [leave(4)]) == ["Mae Sian yn dda"]

test "the second letter keeps its capital only if a circumflex is put back" {
  expect suggested("fy TRen") == ["fy NhRên"]
  expect suggested("fy TRên") == ["fy Nhrên"]
  expect suggested("yn cAERDYDD") == ["yng nghaERDYDD"]
}

test "where a word's mutation isn't checked, only its circumflex is put back" {
  (before, word, whole) = each(
    ("xyz ", "ddwr", "ddŵr"),
    ("Helo, ", "cwn", "cŵn"),
    ("Dr. ", "Nhy", "Nhŷ"),
    ("dych ", "ddwr", "ddŵr"),
  )
  report = checked(before + word)
  expect report.suggestions == [before + whole]
  expect report.words.map(found => found.status) == [:wrong]
}

test "any other accent, and a circumflex that the dictionary lacks, leave a word unknown" {
  word = each("câth", "tý", "nhỳ", "ty\u{301}", "trèn", "Sîan")
  report = checked("fy {word}")
  expect report.verdict == :ok and report.unknown.map(unknown => unknown.text) == [word]
  expect is_accepted(each("fy nhŷ", "fy nhy\u{302}"))
}

test "a word that's right as it stands isn't taken for one without its circumflex" {
  text =
    each("dy gath", "mor dal", "tan yfory", "gan", "ci a chath", "Dw i'n dy garu di", "dy orau")
  expect is_accepted(text)
  expect suggested("dy mam") == ["dy fam"]
}

test "nor is a word with its ending, or with its opening quote" {
  welsh = starter.with_added(:words, "â'r,fixed preposition,with the\n'tân,fixed,a made-up word")
  expect checker.check(welsh, each("ci a'r gath", "'tan yfory'")) is Report { verdict: :ok, .. }
}

test "a title without its circumflex is still a title" {
  expect checker.check(starter.with_added(:words, "Tŵr.,fixed noun,Tower"), "Twr. Gath").suggestions
    == ["Tŵr. Gath"]
}

test "a word that has spellings isn't corrected twice" {
  sheets = starter.sheets()
  welsh = grammar.load(grammar.Sheets {
    ..sheets,
    words: sheets.words + "trô,fixed,a made-up word",
    spellings: sheets.spellings + "=trô,,a,trog,Why.",
  })

  expect checker.check(welsh, "trô afal").suggestions == ["trog afal"]
  expect checker.check(welsh, "tro afal").unknown.map(word => word.text) == ["tro"]
}

test "the first row of circumflex.csv that has a word gives its reason, and others stay unknown" {
  circumflex = "word,even_if_known_after,reason\n=tŷ,,House.\nnoun -name,,Noun."
  report = checker.check(starter.with_file(:circumflex, circumflex), "ty. Dwr. Sian")
  expect report.words.map(
    word => word.readings[0].reason.trim_prefix("Nothing here changes this word. ")
  ) == ["House.", "Noun."]
  expect report.unknown.map(word => word.text) == ["Sian"]
}

test "after a possessive, a word that spells another may still lack its circumflex" {
  (text, suggestion) = each(
    ("ei dy", "ei dŷ"),
    ("Mae ei dy hi yma", "Mae ei thŷ hi yma"),
    ("dy dy mawr", "dy dŷ mawr"),
    ("fy dy", "fy nhŷ"),
    ("i'w gan bert", "i'w gân bert"),
    ("ein tan", "ein tân"),
  )
  expect suggested(text) == [suggestion]
}

test "it doesn't past a mark or another word, or after an ending that may not be a possessive" {
  text = each("ei, dy", "ei camel dy", "Dw i'n dy hoffi di", "Dw i'm mor hapus", "Dw'i mor hapus")
  expect is_accepted(text)
}

test "such a word's meaning can be chosen just where it may be read that way" {
  expect is_accepted("ei dy", [means(3, "your")])
  expect suggested("ei dy", [means(3, "house")]) == ["ei dŷ"]
  expect is_accepted("ei dy", [leave(each(0, 3))])
  expect not lookup.fits(starter.welsh, "ei dy", [leave(0), means(3, "house")])
  expect not lookup.fits(starter.welsh, "dy gath", [means(0, "house")])
}
