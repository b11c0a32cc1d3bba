import ./checker
import ./choice { leave, means }
import ./offer
import ./starter { is_accepted, suggested }

test "a pronoun says whose it is" {
  (text, suggestion) = each(
    ("ei gath hi", "ei chath hi"),
    ("Mae ei tad hi yma", "Mae ei thad hi yma"),
    ("Mae ei brawd e'n canu", "Mae ei frawd e'n canu"),
    ("Mae ei brawd fo yma", "Mae ei frawd fo yma"),
    ("Beth yw ei enw hi?", "Beth yw ei henw hi?"),
    ("ei char newydd o", "ei gar newydd o"),
    ("a'i char coch mawr fe! Camel", "a'i gar coch mawr fe! Camel"),
    ("i'w tŷ hi", "i'w thŷ hi"),
    ("Dw i'n hoffi ei weld hi", "Dw i'n hoffi ei gweld hi"),
    ("Helo, ei gath hi", "Helo, ei chath hi"),
    ("Gwelodd ffrind ei dad hi", "Gwelodd ffrind ei thad hi"),
  )
  expect suggested(text) == [suggestion]
}

expect suggested("Bydd ei tad hi yma") == ["Bydd ei thad hi yma"]
expect suggested("Fydd ei dad hi yma?") == ["Fydd ei thad hi yma?"]

test "a pronoun settles after each form of bydd as it does after mae" {
  verb = each("Bydd", "Ni fydd", "Fy mydd")
  rest = "ei {each("tad", "dad", "thad")} {each("hi yma", "e", "fo", "fe", "o", "o Gaerdydd")}"
  expect suggested("{verb} {rest}")
    == suggested("Mae {rest}").map(text => text.replace("Mae", verb))
}

test "a pronoun that may belong to something else settles nothing" {
  expect is_accepted(
    each(
      "Mae ei thad o Gaerdydd",
      "Mae ei thad o Paris",
      "Mae ei thad o'r dref",
      "Mae ei thad o... Gaerdydd",
      "Gwelodd ei dad hi",
      "Priododd ei frawd hi",
      "Cyn ei chinio fe ddaeth hi",
      "ei gath, hi",
      "ei gath camel hi",
      "ei dad Tom hi",
    )
  )
}

test "what the learner says outranks the pronoun" {
  his = means(15, "his")
  expect is_accepted("Gwelodd ffrind ei dad hi", [his])
  expect suggested("Gwelodd ffrind ei tad hi", [his]) == ["Gwelodd ffrind ei dad hi"]
}

test "nothing is settled by, across or straight after a word that's left" {
  expect is_accepted("Mae ei gath fach hi", [leave(each(0, 4, 7, 12, 17))])
}

test "a word counts as a noun or a pronoun whichever of its meanings was chosen" {
  expect suggested("ei char o", [means(8, "from, of")]) == ["ei gar o"]
  expect offer.offers(starter.welsh, "ei dal hi", [means(3, "tall")]) == []
}

test "the learner isn't asked about a word that's settled" {
  expect is_accepted("ei chath hi")
  expect offer.offers(starter.welsh, each("ei chath hi", "ei Dr hi"), []) == []
  expect offer.offers(starter.welsh, "ei Dr. hi", []).size == 1
}

test "a suggestion isn't made if a pronoun would then settle a word, and leave a mistake" {
  // Teg is only an adjective, but deg is now a noun too.
  sheets = starter.sheets()
  welsh = grammar.load(grammar.Sheets {
    ..sheets,
    words: sheets.words + "deg,noun,a ten",
    impossible: "first,second",
  })

  expect checker.check(welsh, "ei teg").suggestions == ["ei deg", "ei theg"]
  fair = means(3, "fair")
  expect checker.check(welsh, "ei deg hi", [fair]).verdict == :wrong
  expect checker.check(welsh, "ei teg hi", [fair]).suggestions == ["ei theg hi"]
}
