const tags_csv = "tag\nnoun\nfixed\n"

fn dictionary_of(rows: Str) -> Dictionary { load(tags_csv, "word,tags,meaning\n{rows}") }

fn recovered(written: Str) -> Text {
  rows = "cath,noun,cat\nllaw,noun,hand\nglaw,noun,rain\nchwaer,noun,sister\n,,\ntŷ,noun,house\ni,fixed,to"
  dictionary = dictionary_of(rows)
  dictionary.candidates(written)
    .map(candidate => "{dictionary.senses[candidate.sense].word} {candidate.mutation.name}")
    .join(", ")
}

expect recovered("cath") == "cath radical"
expect recovered("NGHATH") == "cath nasal"
expect recovered("law") == "llaw soft, glaw soft"
expect recovered("Dy\u{302}") == "tŷ soft"
expect recovered("chwaer") == "chwaer radical"
expect recovered("ghwaer") == "" and recovered("hi") == "" and recovered("ty") == ""

test "a word that's listed with a mark at its end is known with it and without it, in each form" {
  mark = each("'", ".")
  dictionary = dictionary_of("tre{mark},noun,town\nci,noun,dog")
  expect dictionary.knows(each("tre", "Dre") + each("", mark)) and not dictionary.knows("ci{mark}")
  expect mistake_in("{each("", "tre'", "tre.")}{mark},noun,town").contains("has to be one word")
}

test "a dot lists a word as a title, and an apostrophe as cut short, in each form" {
  mark = each("", "'", ".")
  dictionary = dictionary_of("tre{mark},noun,town\nci,noun,dog")
  word = each("tre", "Dre")
  expect dictionary.lists_as_title(word) == (mark == ".")
  expect dictionary.lists_as_cut_short(word) == (mark == "'")
  expect not dictionary.lists_as_title("ci") and not dictionary.lists_as_cut_short("ci")
}

fn mistake_in(rows: Str) -> Text {
  _ = dictionary_of(rows) catch e { return "{e}" }
  ""
}

expect mistake_in("ci,noun,dog\ncath,nuon,cat") == `"words.csv", line 3: "nuon" isn't in tags.csv`
expect mistake_in("ci bach,noun,puppy").contains("has to be one word")
expect mistake_in("g,noun,the letter").contains("has to be one word")
expect mistake_in("ci,noun").starts_with(`"words.csv", line 2`)
expect load(tags_csv, "word,meaning\nci,dog") fails sheet.BadSheet { line: 2, .. }
