import ./checker
import ./starter { checked, is_accepted, summaries, summary }

test "each change is traced to the word that caused it" {
  expect summaries("ei gath") == ["gath right: cat, soft after ei (his)"]
  expect summaries("ei chath") == ["chath right: cat, aspirate after ei (her)"]
  expect summaries("fy nghath") == ["nghath right: cat, nasal after fy (my)"]
  expect summaries("gyda’r gath hapus ddu")
    == ["gath right: cat, soft after ’r (the)", "ddu right: black, soft after gath (cat)"]
}

test "a missing, mistaken or needless change is corrected" {
  expect summaries("fy cath") == ["cath wrong: cat, nasal after fy (my), cath > nghath"]
  expect summaries("FY GATH") == ["GATH wrong: cat, nasal after FY (my), GATH > NGHATH"]
  expect summaries("Gath") == ["Gath wrong: cat, radical, Gath > Cath"]
}

test "both readings are given when the form depends on the meaning" {
  expect summaries("ei cath") == [
    "cath wrong: cat, soft after ei (his), cath > gath; cat, aspirate after ei (her), cath > chath",
  ]
  expect summaries("dy law")
    == ["law right: rain, soft after dy (your); hand, soft after dy (your)"]
}

test "a word has one meaning at a time" {
  expect is_accepted("un gwaith mawr") and is_accepted("un waith fawr")
  [noun, adjective] = summaries("un gwaith fawr") else panic("either word could be the wrong one")
  expect noun
    == "gwaith depends: work, radical after un (one); "
      + "time, occasion, soft after un (one), gwaith > waith"
  expect adjective
    == "fawr depends: big, radical after gwaith (work), fawr > mawr; "
      + "big, soft after gwaith (time, occasion)"
}

test "where either of two words could be wrong, each has its radical reading first" {
  report = checked("y de fawr")
  expect report.suggestions == ["y de mawr", "y dde fawr"]
  expect report.words.map(word => (word.text, word.status))
    == [("de", :depends), ("fawr", :depends)]
  for word in report.words {
    expect word.readings.map(reading => reading.mutation) == [:radical, :soft]
  }
}

test "each rule keeps track of its own earlier word, in the sense that the reading gives it" {
  rules = """
    after,across,word,letters,earlier_in_sentence,unless_between,change,reason
    ,,adjective,,his,conjunction,soft,Why.
    ,,adjective,,her,,aspirate,Why.
    """
  welsh = starter.with_file(:rules, rules)
  (text, wanted) = each(
    ("ei ci, camel goch", "red, soft after ei (his)"),
    ("ei ci ond choch", "red, aspirate after ei (her)"),
  )
  expect checker.check(welsh, text).words.flat_map(word => word.readings).map(summary) == [wanted]
  expect checker.check(welsh, "ei ci ond goch").suggestions == ["ei ci ond coch", "ei ci ond choch"]
  expect checker.check(welsh, "camel ci goch").suggestions == ["camel ci coch"]
}
