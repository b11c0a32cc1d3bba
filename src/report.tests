import ./starter

const starter_welsh: Grammar = starter.welsh()

fn checked(text: Str) -> Report { check(starter_welsh, text) }

fn Reading.summary(self) -> Text {
  var summary = "{@meaning}, {@mutation.name}"
  if @trigger is some(trigger) { summary.add(" after {trigger.text} ({trigger.meaning})") }
  for correction in @corrections {
    summary.add(", {correction.text} > {correction.replacement}")
  }

  summary
}

fn findings(text: Str) -> List<Text> {
  checked(text).words.map(word => {
    "{word.text} {word.status.name}: {word.readings.map(reading => reading.summary()).join("; ")}"
  })
}

test "each change is traced to the word that caused it" {
  expect findings("ei gath") == ["gath right: cat, soft after ei (his)"]
  expect findings("ei chath") == ["chath right: cat, aspirate after ei (her)"]
  expect findings("fy nghath") == ["nghath right: cat, nasal after fy (my)"]
  expect findings("gyda’r gath hapus ddu")
    == ["gath right: cat, soft after ’r (the)", "ddu right: black, soft after gath (cat)"]
}

test "a missing, mistaken or needless change is corrected" {
  expect findings("fy cath") == ["cath wrong: cat, nasal after fy (my), cath > nghath"]
  expect findings("FY GATH") == ["GATH wrong: cat, nasal after FY (my), GATH > NGHATH"]
  expect findings("Gath") == ["Gath wrong: cat, radical, Gath > Cath"]
}

test "both readings are given when the form depends on the meaning" {
  expect findings("ei cath") == [
    "cath wrong: cat, soft after ei (his), cath > gath; cat, aspirate after ei (her), cath > chath",
  ]
  expect findings("dy law") == ["law right: rain, soft after dy (your); hand, soft after dy (your)"]
}

test "a word has one meaning at a time" {
  expect checked("un gwaith mawr").verdict == :ok and checked("un waith fawr").verdict == :ok
  [noun, adjective] = findings("un gwaith fawr") else panic("either word could be the wrong one")
  expect noun
    == "gwaith depends: work, radical after un (one); "
      + "time, occasion, soft after un (one), gwaith > waith"
  expect adjective
    == "fawr depends: big, radical after gwaith (work), fawr > mawr; "
      + "big, soft after gwaith (time, occasion)"
}

test "a two-letter letter isn't changed as if it were its first half" {
  expect checked(each("dy chwaer", "fy chwaer", "ei theatr", "dy ffrind")).verdict == :ok
  expect findings("dy llaw") == ["llaw wrong: hand, soft after dy (your), llaw > law"]
}

test "an unknown word is left alone, and so is a word that it may have changed" {
  report = checked("fy camel nghath")
  expect report.verdict == :ok
  expect report.unknown == [Unknown { text: "camel", start: 3, end: 8 }]
  expect findings("fy camel nghath") == ["nghath unchecked: cat, nasal"]
}

test "a trigger doesn't reach past punctuation" {
  expect checked(each("fy, cath", "Fy. Cath", "fy\ncath", "Bore da, blant!")).verdict == :ok
  expect checked("Camel. Gath").verdict == :wrong
}

test "a correction's place counts the bytes that were sent" {
  expect checked("🐈 ty\u{302}, fy\u{a0} cath").words[0].readings[0].corrections
    == [Correction { text: "cath", start: 16, end: 20, replacement: "nghath" }]
}

test "a sense that can't come before the next word doesn't excuse it" {
  expect findings("yn canu").is_empty()
  expect findings("yn da") == ["da wrong: good, soft after yn (before a description), da > dda"]
  expect findings("ci a cath") == ["cath wrong: cat, aspirate after a (and), cath > chath"]
  expect findings("o Caerdydd")
    == ["Caerdydd wrong: Cardiff, soft after o (from, of), Caerdydd > Gaerdydd"]
}

test "where no senses fit together, the rest of the phrase is still checked" {
  expect findings("fy ddu a fy cath")
    == ["ddu unchecked: black, soft", "cath wrong: cat, nasal after fy (my), cath > nghath"]
}

test "a trigger is respelled to suit the word's new first letter" {
  expect findings("yn Caerdydd")
    == ["Caerdydd wrong: Cardiff, nasal after yn (in), yn > yng, Caerdydd > Nghaerdydd"]
  expect findings("Yn Mangor") == ["Mangor wrong: Bangor, nasal after Yn (in), Yn > Ym"]
  expect findings("Y GARDD") == ["GARDD wrong: garden, soft after Y (the), Y > YR, GARDD > ARDD"]
  expect findings("y gwlad") == ["gwlad wrong: country, soft after y (the), gwlad > wlad"]
  expect checked(each("yng Nghymru", "ym Machynlleth", "yn Nolgellau", "yr wythnos")).verdict == :ok
}
