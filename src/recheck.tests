import ./checker
import ./choice { leave, means }
import ./starter
import ./tutor

test "a suggestion isn't made if it would be read past an impossible pair, and marked wrong" {
  words = "tŷ,,house\ndŷ,,a word that looks like it\nci,,dog"
  welsh = tutor.welsh_of(words, "start,,,,soft,Why.", "=tŷ,=ci")
  expect checker.check(welsh, "dŷ ci").verdict == :wrong
  expect checker.check(welsh, "tŷ ci").verdict == :wrong
    and checker.check(welsh, "tŷ ci").suggestions == []
  expect checker.check(tutor.welsh_of(words, "start,,,,nasal,Why.", "=tŷ,=ci"), "tŷ ci").suggestions
    == ["nhŷ ci"]
}

test "a suggestion isn't made if a word and its ending would become another word, which is wrong" {
  words = "be,,what\n'i,fixed,his\nfe'i,fixed,him\nci,,dog"
  welsh = tutor.welsh_of(words, "start,,,,soft,Why.\n=fe'i,,,,soft,Why.", "")
  expect checker.check(welsh, "fe'i ci").verdict == :wrong
  expect checker.check(welsh, "be'i ci").verdict == :wrong
    and checker.check(welsh, "be'i ci").suggestions == []
  expect checker.check(welsh, "be'i").suggestions == ["fe'i"]
}

test "a suggestion isn't made if a word and its opening quote would become another word" {
  welsh =
    tutor.welsh_of("be,,what\n'fe,fixed,him\nci,,dog", ",,=be,,soft,Why.\n='fe,,,,soft,Why.", "")
  expect checker.check(welsh, "'fe ci!'").verdict == :wrong
  expect checker.check(welsh, "'be ci!'").verdict == :wrong
    and checker.check(welsh, "'be ci!'").suggestions == []
  expect checker.check(welsh, "'be!'").suggestions == ["'fe!'"]
}

test "a suggestion isn't made if its new apostrophe would hide a quoted word that it needs" {
  welsh = starter.with_only(:spellings, "progressive,,,'n,Why.")
  expect checker.check(welsh, "Beth wyt ti yn wneud?").suggestions == ["Beth wyt ti 'n wneud?"]
  expect checker.check(welsh, "'Beth wyt ti 'n wneud?'").verdict == :wrong
  expect checker.check(welsh, "'Beth wyt ti yn wneud?'").suggestions == []
}

test "a suggestion isn't made if a word that was chosen or left would become part of another" {
  welsh = tutor.welsh_of("be,,what\n'i,fixed,his\nfe'i,fixed,him", "start,,,,soft,Why.", "")
  report = checker.check(welsh, "be'i", [each(means(0, "what"), means(2, "his"), leave(2))])
  expect report.verdict == :wrong and report.suggestions == []
}

test "a suggestion isn't made if a title would become another word, and leave a mistake after it" {
  welsh = tutor.welsh_of(
    "Parch.,fixed,Reverend\nparch,,respect\ndy,fixed,your\ngwyn,,white",
    "=dy,,,,soft,Why.",
    "=dy,fixed",
  )
  expect checker.check(welsh, "dy barch. Wyn").verdict == :wrong
  expect checker.check(welsh, "dy parch. Wyn").suggestions == []
  expect checker.check(welsh, "dy parch. Gwyn").suggestions == ["dy barch. Gwyn"]
}

test "a suggestion isn't made if its new spelling would hide a word that it needs in an address" {
  welsh = starter.with_only(:spellings, "progressive,,,y@n,Why.")
  expect checker.check(welsh, "Beth, yn hoffi wneud").suggestions == ["Beth, y@n hoffi wneud"]
  expect checker.check(welsh, "Beth,y@n hoffi wneud").verdict == :wrong
  expect checker.check(welsh, "Beth,yn hoffi wneud").suggestions == []
}

test "a suggestion isn't made if a lookalike would then settle a word, and leave a mistake" {
  (after, suggestions) = each(("", 1), ("=fe", 0))
  (header, _) = starter.text_of(:settling).cut('\n')
  welsh = grammar.load(grammar.Sheets {
    tags: "tag\nfixed\nx",
    words: "word,tags,meaning\nbe,x,what\nbe,,who\nfe,fixed,him\ndy,fixed,your\ntŷ,,house\nci,,dog",
    rules: "after,across,word,letters,change,reason\nstart,,,,soft,Why.\nx,=dy,=ci,,soft,Why.",
    impossible: "first,second",
    spellings: "word,before,letters,write,reason",
    settling: "{header}\n=be,what,=tŷ,,=ci,,,,Why.",
    circumflex: "word,even_if_known_after,reason\n,{after},Why.",
  })

  expect (checker.check(welsh, "fe dy ci").verdict is :ok) == (suggestions == 1)
  expect checker.check(welsh, "be dy ci").suggestions.size == suggestions
}
