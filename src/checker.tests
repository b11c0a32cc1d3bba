import random
import ./intent { leave, means }
import ./letters { Mutation }
import ./report { Reading, Trigger, Verdict }
import ./starter { checked, is_accepted, suggested }
import ./tutor

fn Reading.summary(self) -> Text {
  var summary = "{@meaning}, {@mutation.name}"
  if @trigger is some(trigger) { summary.add(" after {trigger.text} ({trigger.meaning})") }
  for correction in @corrections {
    summary.add(", {correction.text} > {correction.replacement}")
  }

  summary
}

fn summaries(text: Str, meant: [Intent] = []) -> List<Text> {
  checked(text, meant).words.map(word => {
    "{word.text} {word.status.name}: {word.readings.map(reading => reading.summary()).join("; ")}"
  })
}

test "each change is traced to the word that caused it" {
  expect summaries("ei gath") == ["gath right: cat, soft after ei (his)"]
  expect summaries("ei chath") == ["chath right: cat, aspirate after ei (her)"]
  expect summaries("fy nghath") == ["nghath right: cat, nasal after fy (my)"]
  expect summaries("gyda’r gath hapus ddu")
    == ["gath right: cat, soft after ’r (the)", "ddu right: black, soft after gath (cat)"]
}

test "a missing, mistaken or needless change is corrected" {
  expect summaries("fy cath") == ["cath wrong: cat, nasal after fy (my), cath > nghath"]
  expect summaries("FY GATH") == ["GATH wrong: cat, nasal after FY (my), GATH > NGHATH"]
  expect summaries("Gath") == ["Gath wrong: cat, radical, Gath > Cath"]
}

test "both readings are given when the form depends on the meaning" {
  expect summaries("ei cath") == [
    "cath wrong: cat, soft after ei (his), cath > gath; cat, aspirate after ei (her), cath > chath",
  ]
  expect summaries("dy law")
    == ["law right: rain, soft after dy (your); hand, soft after dy (your)"]
}

test "a word has one meaning at a time" {
  expect is_accepted("un gwaith mawr") and is_accepted("un waith fawr")
  [noun, adjective] = summaries("un gwaith fawr") else panic("either word could be the wrong one")
  expect noun
    == "gwaith depends: work, radical after un (one); "
      + "time, occasion, soft after un (one), gwaith > waith"
  expect adjective
    == "fawr depends: big, radical after gwaith (work), fawr > mawr; "
      + "big, soft after gwaith (time, occasion)"
}

test "where either of two words could be wrong, each has its radical reading first" {
  report = checked("y de fawr")
  expect report.suggestions == ["y de mawr", "y dde fawr"]
  expect report.words.map(word => (word.text, word.status))
    == [("de", :depends), ("fawr", :depends)]
  for word in report.words {
    expect word.readings.map(reading => reading.mutation) == [:radical, :soft]
  }
}

test "a two-letter letter isn't changed as if it were its first half" {
  expect is_accepted(each("dy chwaer", "fy chwaer", "ei theatr", "dy ffrind"))
  expect summaries("dy llaw") == ["llaw wrong: hand, soft after dy (your), llaw > law"]
}

test "an unknown word is left alone, and so is a word that it may have changed" {
  report = checked("fy camel nghath")
  expect report.verdict == :ok
  expect report.unknown == [Unknown { text: "camel", start: 3, end: 8 }]
  expect summaries("fy camel nghath") == ["nghath unchecked: cat, nasal"]
}

test "a trigger doesn't reach past punctuation" {
  expect is_accepted(each("fy, cath", "Fy. Cath", "fy\ncath", "Bore da, blant!"))
  expect checked("Camel. Gath").verdict == :wrong
}

test "a single quote doesn't hide the word that it opens" {
  expect is_accepted("‘Beth wyt ti’n wneud?’")
  expect suggested("'fy cath'") == ["'fy nghath'"]
}

test "an accent key or a backtick that's typed for an apostrophe is taken for one" {
  expect summaries(each("a´i chath", "a`i chath"))[0].starts_with("chath right")
  expect suggested("Dw i´n ddysgu") == ["Dw i´n dysgu"]
}

test "a heart isn't a word, or part of one" {
  expect is_accepted("❤\u{fe0f}Beth wyt ti'n wneud?")
  expect suggested("❤\u{fe0f}fy cath") == ["❤\u{fe0f}fy nghath"]
  expect checked("coffi ❤\u{fe0f}").unknown.is_empty()
}

test "a correction's place counts the bytes that were sent" {
  expect checked("🐈 ty\u{302}, fy\u{a0} cath").words[0].readings[0].corrections
    == [Correction { text: "cath", start: 16, end: 20, replacement: "nghath" }]
}

test "a sense that can't come before the next word doesn't excuse it" {
  expect summaries("yn canu").is_empty()
  expect summaries("yn da") == ["da wrong: good, soft after yn (before a description), da > dda"]
  expect summaries("ci a cath") == ["cath wrong: cat, aspirate after a (and), cath > chath"]
  expect summaries("o Caerdydd")
    == ["Caerdydd wrong: Cardiff, soft after o (from, of), Caerdydd > Gaerdydd"]
}

test "where no senses fit together, the rest of the phrase is still checked" {
  expect summaries("fy ddu a fy cath")
    == ["ddu unchecked: black, soft", "cath wrong: cat, nasal after fy (my), cath > nghath"]
}

test "a trigger is respelled to suit the word's new first letter" {
  expect summaries("yn Caerdydd")
    == ["Caerdydd wrong: Cardiff, nasal after yn (in), yn > yng, Caerdydd > Nghaerdydd"]
  expect summaries("Yn Mangor") == ["Mangor wrong: Bangor, nasal after Yn (in), Yn > Ym"]
  expect summaries("Y GARDD") == ["GARDD wrong: garden, soft after Y (the), Y > YR, GARDD > ARDD"]
  expect summaries("y gwlad") == ["gwlad wrong: country, soft after y (the), gwlad > wlad"]
  expect is_accepted(each("yng Nghymru", "ym Machynlleth", "yn Nolgellau", "yr wythnos"))
}

test "a respelled trigger keeps its own capitals, whatever the next word's are" {
  (text, suggestion) = each(
    ("YN Bangor", "YM Mangor"),
    ("Yn BANGOR", "Ym MANGOR"),
    ("yn BANGOR", "ym MANGOR"),
    ("Y Gardd", "Yr Ardd"),
  )
  expect suggested(text) == [suggestion]
}

test "an ending that's respelled as a whole word is set apart from the word before it" {
  welsh = starter.with_only(:spellings, "article,,a,yr,Why.")
  expect check(welsh, "mae'r ardd").suggestions == ["mae yr ardd"]
  expect check(welsh, "mae 'r ardd").suggestions == ["mae yr ardd"]
}

test "a suggestion is the whole phrase, in one reading" {
  expect suggested("Ble mae ei cath?") == ["Ble mae ei gath?", "Ble mae ei chath?"]
  expect suggested("y gwaith fawr") == ["y gwaith mawr", "y waith fawr"]
  expect suggested("ei gath").is_empty()
  expect Set.of(suggested("ei cath, ".repeat(50))).size == 8
}

test "each rule keeps track of its own earlier word, in the sense that the reading gives it" {
  rules = """
    after,across,word,letters,earlier_in_sentence,unless_between,change,reason
    ,,adjective,,his,conjunction,soft,Why.
    ,,adjective,,her,,aspirate,Why.
    """
  welsh = starter.with_file(:rules, rules)
  (text, summary) = each(
    ("ei ci, camel goch", "red, soft after ei (his)"),
    ("ei ci ond choch", "red, aspirate after ei (her)"),
  )
  expect check(welsh, text).words.flat_map(word => word.readings).map(reading => reading.summary())
    == [summary]
  expect check(welsh, "ei ci ond goch").suggestions == ["ei ci ond coch", "ei ci ond choch"]
  expect check(welsh, "camel ci goch").suggestions == ["camel ci coch"]
}

type Case = lower | capitalized | upper
type Separator = space | two_spaces | comma | full_stop | emoji

// A word of the dictionary in any of its forms, or one that isn't in it. The small words that
// cause changes come first in the dictionary, so `is_small` makes them common.
data Piece {
  sense: u16,
  is_small: Bool,
  mutation: Mutation,
  case: Case,
  odd: u8,
  separator: Separator,
}

fn Piece.text(self) -> Text {
  senses = starter.welsh.dictionary.senses
  sense = senses[@sense % if @is_small { 70 } else { senses.size }]
  word = if @odd % 8 == 7 {
    "cŵl"
  } else if sense.is_fixed() {
    sense.key
  } else {
    letters.mutate(sense.key, @mutation)
  }

  separator: Str = match if @odd % 8 == 6 { @separator } else { :space } {
    :space => " "
    :two_spaces => "\u{a0} "
    :comma => ", "
    :full_stop => ". "
    :emoji => "🐈"
  }

  model: Str = match @case {
    :lower => "aa"
    :capitalized => "Aa"
    :upper => "AA"
  }

  letters.capitalized_like(model, word) + separator
}

fn phrase_of(pieces: [Piece]) -> Text { pieces.map(piece => piece.text()).join("") }

test "a phrase is accepted once a suggestion is taken, and keeps its unknown words" (
  pieces: List<Piece>,
) {
  report = checked(phrase_of(pieces))
  expect report.suggestions.is_empty() == (report.verdict is :ok)
  for suggestion in report.suggestions {
    again = checked(suggestion)
    expect again.verdict == :ok
    expect again.unknown.map(word => word.text) == report.unknown.map(word => word.text)
  }
}

test "every place that's reported holds the text that's quoted" (pieces: List<Piece>, noise: Text) {
  text = noise + phrase_of(pieces) + noise
  report = checked(text)
  for word in report.unknown { expect text[word.start..word.end] == word.text }
  for word in report.words {
    expect text[word.start..word.end] == word.text
    for reading in word.readings {
      if reading.trigger is some(trigger) {
        expect text[trigger.start..trigger.end] == trigger.text and trigger.end <= word.start
      }

      for correction in reading.corrections {
        expect text[correction.start..correction.end] == correction.text
        expect letters.key(correction.replacement) != letters.key(correction.text)
        expect report.unknown.all(
          other => other.end <= correction.start or other.start >= correction.end
        )
      }
    }
  }
}

fn welsh_of(words: Str, rules: Str, impossible: Str) -> Grammar {
  grammar.load(grammar.Sheets {
    tags: "tag\nfixed",
    words: "word,tags,meaning\n{words}",
    rules: "after,across,word,letters,change,reason\n{rules}",
    impossible: "first,second\n{impossible}",
    spellings: "word,before,letters,write,reason",
  })
}

test "an apostrophe doesn't close a quote after a word that's listed with one" {
  (listed, verdict) = each(("adre", Verdict.wrong), ("adre'", Verdict.ok), ("adre’", Verdict.ok))
  welsh = welsh_of("di,fixed,you\nmynd,,to go\n{listed},fixed,home", "=di,,,,soft,Why.", "")
  expect check(welsh, each("'di mynd adre'", "’di mynd ADRE’")).verdict == verdict
}

test "a pattern may name such a word with its apostrophe or without it" {
  welsh = welsh_of("tre',,town\nmawr,,big", "={each("tre", "tre'")},,,,soft,Why.", "")
  expect check(welsh, "tre mawr").suggestions == ["tre fawr"]
}

test "a tutor's word is a title just when it's listed with a dot, and then in each of its forms" {
  (listed, verdict) = each(("Parch.", Verdict.ok), ("Parch", Verdict.wrong))
  welsh = welsh_of("y,fixed,the\n{listed},,Reverend\ngwyn,,white", "=y,,,,soft,Why.", "")
  expect check(welsh, each("Parch. Wyn", "Parch Wyn", "y Barch. Wyn")).verdict == verdict
  expect check(welsh, "Dr. Wyn").suggestions == ["Dr. Gwyn"]
}

test "a suggestion isn't made if a title would become another word, and leave a mistake after it" {
  welsh = welsh_of(
    "Parch.,fixed,Reverend\nparch,,respect\ndy,fixed,your\ngwyn,,white",
    "=dy,,,,soft,Why.",
    "=dy,fixed",
  )
  expect check(welsh, "dy barch. Wyn").verdict == :wrong
  expect check(welsh, "dy parch. Wyn").suggestions == []
  expect check(welsh, "dy parch. Gwyn").suggestions == ["dy barch. Gwyn"]
}

test "a suggestion isn't made if it would be read past an impossible pair, and marked wrong" {
  words = "tŷ,,house\ndŷ,,a word that looks like it\nci,,dog"
  welsh = welsh_of(words, "start,,,,soft,Why.", "=tŷ,=ci")
  expect check(welsh, "dŷ ci").verdict == :wrong
  expect check(welsh, "tŷ ci").verdict == :wrong and check(welsh, "tŷ ci").suggestions == []
  expect check(welsh_of(words, "start,,,,nasal,Why.", "=tŷ,=ci"), "tŷ ci").suggestions == ["nhŷ ci"]
}

test "a suggestion isn't made if a word and its ending would become another word, which is wrong" {
  words = "be,,what\n'i,fixed,his\nfe'i,fixed,him\nci,,dog"
  welsh = welsh_of(words, "start,,,,soft,Why.\n=fe'i,,,,soft,Why.", "")
  expect check(welsh, "fe'i ci").verdict == :wrong
  expect check(welsh, "be'i ci").verdict == :wrong and check(welsh, "be'i ci").suggestions == []
  expect check(welsh, "be'i").suggestions == ["fe'i"]
}

test "a suggestion isn't made if a word and its opening quote would become another word" {
  welsh = welsh_of("be,,what\n'fe,fixed,him\nci,,dog", ",,=be,,soft,Why.\n='fe,,,,soft,Why.", "")
  expect check(welsh, "'fe ci!'").verdict == :wrong
  expect check(welsh, "'be ci!'").verdict == :wrong and check(welsh, "'be ci!'").suggestions == []
  expect check(welsh, "'be!'").suggestions == ["'fe!'"]
}

test "a suggestion isn't made if its new apostrophe would hide a quoted word that it needs" {
  welsh = starter.with_only(:spellings, "progressive,,,'n,Why.")
  expect check(welsh, "Beth wyt ti yn wneud?").suggestions == ["Beth wyt ti 'n wneud?"]
  expect check(welsh, "'Beth wyt ti 'n wneud?'").verdict == :wrong
  expect check(welsh, "'Beth wyt ti yn wneud?'").suggestions == []
}

test "by any tutor's rules, a suggestion is accepted, and keeps the unknown words" (seed: u64) {
  tutor.try_phrases(seed, (_, welsh, pieces) => {
    report = check(welsh, tutor.text_of(pieces))
    report.suggestions.all(suggestion => {
      again = check(welsh, suggestion)
      again.verdict is :ok
        and again.unknown.map(word => word.text) == report.unknown.map(word => word.text)
    })
  })
}

// Joins the ending 'n to some of the words, and may put the whole phrase in single quotes.
fn with_apostrophes(edit rng: random.Rng, pieces: [tutor.Piece]) -> Text {
  var text = ""
  for piece in pieces {
    text.add(piece.before + piece.word)
    if not piece.word.starts_with("'") and rng.chance(0.3) { text.add("'n") }
  }

  if rng.chance(0.5) { "'{text}!'" } else { text }
}

test "by any tutor's rules for endings, a suggestion has as many words, and is accepted" (
  seed: u64,
) {
  var rng = random.new(~seed)
  tutor.try_phrases(seed, has_ending: true, (_, welsh, pieces) => {
    text = with_apostrophes(edit rng, pieces)
    check(welsh, text).suggestions.all(
      suggestion => tokens_of(welsh, suggestion).size == tokens_of(welsh, text).size
        and check(welsh, suggestion).verdict is :ok
    )
  })
}

test "a phrase is checked as it was meant" {
  expect suggested("Mae ei brawd yn canu", [means(4, "his")]) == ["Mae ei frawd yn canu"]
  expect is_accepted("Mae ei brawd yn canu", [means(4, "her")])
  expect suggested("tŷ ei tad a'i mam", [means(12, "his"), means(4, "her")])
    == ["tŷ ei thad a'i fam"]
  expect is_accepted("Dw i'n dod o de Cymru")
  expect suggested("Dw i'n dod o de Cymru", [means(13, "south, right")])
    == ["Dw i'n dod o dde Cymru"]
}

test "only the readings that were meant are shown" {
  expect suggested("ei cath", [means(0, "her")]) == ["ei chath"]
  expect summaries("ei cath", [means(0, "her")])
    == ["cath wrong: cat, aspirate after ei (her), cath > chath"]
}

test "rows with the same meaning count as one" {
  expect is_accepted(each("y munud", "y funud"), [means(2, "minute")])
}

test "a meaning is kept even where it makes an impossible pair" {
  meant = [means(0, "before an action")]
  expect is_accepted("yn Gaerdydd", meant)
  expect summaries("yn Gaerdydd", meant) == ["Gaerdydd unchecked: Cardiff, soft"]
}

test "a word that's left is treated and listed as unknown" {
  expect suggested("Mae Wyn yn da") == ["Mae Gwyn yn dda"]
  report = checked("Mae Wyn yn da", [leave(4)])
  expect report.suggestions == ["Mae Wyn yn dda"]
  expect report.unknown == [Unknown { text: "Wyn", start: 4, end: 7 }]
  expect is_accepted("gradd BA Cymraeg", [leave(6)])
  expect is_accepted("gradd BA Cymraeg", [leave(0), leave(6)])
}

test "leaving a word doesn't change how the phrase is split" {
  expect is_accepted("Beth mae Dr. Jones yn wneud?", [leave(9)])
  expect suggested("'fy cath Wyn'", [leave(9)]) == ["'fy nghath Wyn'"]
  expect checked("mae'r cath", [leave(3)]).unknown == [Unknown { text: "'r", start: 3, end: 5 }]
}

// Fy ddu is an impossible pair, so each suggestion is checked before it's made.
test "a choice follows its word, when the corrections before it move it" {
  meant = [leave(30), means(21, "her"), means(11, "Cardiff")]
  expect suggested("fy ddu, yn Caerdydd a'i cath, Wyn", meant)
    == ["fy ddu, yng Nghaerdydd a'i chath, Wyn"]
  expect suggested("fy ddu, eich nghath a'i tad", [means(21, "his")])
    == ["fy ddu, eich cath a'i dad"]
}

test "a choice follows an ending that's respelled as a whole word" {
  welsh = starter.with_only(:spellings, "article,,a,yr,Why.")
  expect check(welsh, "mae'r ardd", [means(3, "the"), means(6, "garden")]).suggestions
    == ["mae yr ardd"]
}

test "a suggestion isn't made if a word that was chosen or left would become part of another" {
  welsh = welsh_of("be,,what\n'i,fixed,his\nfe'i,fixed,him", "start,,,,soft,Why.", "")
  report = check(welsh, "be'i", [each(means(0, "what"), means(2, "his"), leave(2))])
  expect report.verdict == :wrong and report.suggestions == []
}

test "a word without its circumflex is wrong, and one correction also mutates it" {
  report = checked("fy ty")
  expect report.verdict == :wrong and report.suggestions == ["fy nhŷ"] and report.unknown == []
  [word] = report.words else panic("one word is wrong")
  expect word.text == "ty" and word.status == :wrong
  expect word.readings == [
    Reading {
      base: "tŷ",
      meaning: "house",
      mutation: :nasal,
      trigger: Trigger { text: "fy", start: 0, end: 2, meaning: "my" },
      reason: "Fy causes a nasal mutation. The word's circumflex, the to bach, is missing.",
      corrections: [Correction { text: "ty", start: 3, end: 5, replacement: "nhŷ" }],
    },
  ]
  expect summaries("ar y tren") == ["tren wrong: train, radical after y (the), tren > trên"]
  expect checked("tŷ fy gwr").words[0].readings[0].corrections
    == [Correction { text: "gwr", start: 7, end: 10, replacement: "ngŵr" }]
}

test "a word without its circumflex is checked, and affects others, as it would with it" {
  line = each(
    "fy gwr | fy ngŵr",
    "fy ngwr | fy ngŵr",
    "FY TY | FY NHŶ",
    "ar y tren | ar y trên",
    "Dw i'n yfed dwr | Dw i'n yfed dŵr",
    "tŷ fy gwr | tŷ fy ngŵr",
    "y pel coch | y bêl goch",
    "y bel goch | y bêl goch",
    "ei ty | ei dŷ | ei thŷ",
    "ei thy | ei thŷ",
    "ei dwr | ei dŵr",
    "ei ty hi | ei thŷ hi",
    "Mae Sian yn da | Mae Siân yn dda",
    "yn Ty'r dyn | yn Nhŷ'r dyn | yn Dŷ'r dyn",
    "'yr wr' | 'y gŵr'",
  )
  parts = line.split_text(" | ").map(part => "{part}")
  expect checked(parts[0]).verdict == :wrong and suggested(parts[0]) == parts[1..]
}

test "the second letter keeps its capital only if a circumflex is put back" {
  expect suggested("fy TRen") == ["fy NhRên"]
  expect suggested("fy TRên") == ["fy Nhrên"]
  expect suggested("yn cAERDYDD") == ["yng nghaERDYDD"]
}

expect suggested("ei ty", [means(0, "his")]) == ["ei dŷ"]
expect suggested("Mae Sian yn da", [leave(4)]) == ["Mae Sian yn dda"]

test "where a word's mutation isn't checked, only its circumflex is put back" {
  (before, word, whole) = each(
    ("xyz ", "ddwr", "ddŵr"),
    ("Helo, ", "cwn", "cŵn"),
    ("Dr. ", "Nhy", "Nhŷ"),
    ("dych ", "ddwr", "ddŵr"),
  )
  report = checked(before + word)
  expect report.suggestions == [before + whole]
  expect report.words.map(found => found.status) == [:wrong]
}

test "any other accent, and a circumflex that the dictionary lacks, leave a word unknown" {
  word = each("câth", "tý", "nhỳ", "ty\u{301}", "trèn", "Sîan")
  report = checked("fy {word}")
  expect report.verdict == :ok and report.unknown.map(unknown => unknown.text) == [word]
  expect is_accepted(each("fy nhŷ", "fy nhy\u{302}"))
}

test "a word that's right as it stands isn't taken for one without its circumflex" {
  text =
    each("dy gath", "mor dal", "tan yfory", "gan", "ci a chath", "Dw i'n dy garu di", "dy orau")
  expect is_accepted(text)
  expect suggested("dy mam") == ["dy fam"]
}

test "nor is a word with its ending, or with its opening quote" {
  welsh = starter.with_added(:words, "â'r,fixed preposition,with the\n'tân,fixed,a made-up word")
  expect check(welsh, each("ci a'r gath", "'tan yfory'")) is Report { verdict: :ok, .. }
}

test "a title without its circumflex is still a title" {
  expect check(starter.with_added(:words, "Tŵr.,fixed noun,Tower"), "Twr. Gath").suggestions
    == ["Tŵr. Gath"]
}

test "a word that has spellings isn't corrected twice" {
  sheets = starter.sheets()
  welsh = grammar.load(grammar.Sheets {
    ..sheets,
    words: sheets.words + "trô,fixed,a made-up word",
    spellings: sheets.spellings + "=trô,,a,trog,Why.",
  })

  expect check(welsh, "trô afal").suggestions == ["trog afal"]
  expect check(welsh, "tro afal").unknown.map(word => word.text) == ["tro"]
}

test "a tutor's spelling may write â as ag" {
  welsh = starter.with_added(:spellings, "=â,-glide,a e i o u w y,ag,Why.\n=â,,,â,Why.")
  expect check(welsh, "siarad â athro").suggestions == ["siarad ag athro"]
  expect check(welsh, "siarad ag thad").suggestions == ["siarad â thad"]
}

test "the first row of circumflex.csv that has a word gives its reason, and others stay unknown" {
  circumflex = "word,even_if_known_after,reason\n=tŷ,,House.\nnoun -name,,Noun."
  report = check(starter.with_file(:circumflex, circumflex), "ty. Dwr. Sian")
  expect report.words.map(
    word => word.readings[0].reason.trim_prefix("Nothing here changes this word. ")
  ) == ["House.", "Noun."]
  expect report.unknown.map(word => word.text) == ["Sian"]
}

test "after a possessive, a word that spells another may still lack its circumflex" {
  (text, suggestion) = each(
    ("ei dy", "ei dŷ"),
    ("Mae ei dy hi yma", "Mae ei thŷ hi yma"),
    ("dy dy mawr", "dy dŷ mawr"),
    ("fy dy", "fy nhŷ"),
    ("i'w gan bert", "i'w gân bert"),
    ("ein tan", "ein tân"),
  )
  expect suggested(text) == [suggestion]
}

test "it doesn't past a mark or another word, or after an ending that may not be a possessive" {
  text = each("ei, dy", "ei camel dy", "Dw i'n dy hoffi di", "Dw i'm mor hapus", "Dw'i mor hapus")
  expect is_accepted(text)
}

test "such a word's meaning can be chosen just where it may be read that way" {
  expect is_accepted("ei dy", [means(3, "your")])
  expect suggested("ei dy", [means(3, "house")]) == ["ei dŷ"]
  expect is_accepted("ei dy", [leave(each(0, 3))])
  expect not lookup.fits(starter.welsh, "ei dy", [leave(0), means(3, "house")])
  expect not lookup.fits(starter.welsh, "dy gath", [means(0, "house")])
}

test "a suggestion isn't made if a lookalike would then settle a word, and leave a mistake" {
  (after, suggestions) = each(("", 1), ("=fe", 0))
  (header, _) = starter.text_of(:settling).cut('\n')
  welsh = grammar.load(grammar.Sheets {
    tags: "tag\nfixed\nx",
    words: "word,tags,meaning\nbe,x,what\nbe,,who\nfe,fixed,him\ndy,fixed,your\ntŷ,,house\nci,,dog",
    rules: "after,across,word,letters,change,reason\nstart,,,,soft,Why.\nx,=dy,=ci,,soft,Why.",
    impossible: "first,second",
    spellings: "word,before,letters,write,reason",
    settling: "{header}\n=be,what,=tŷ,,=ci,,,,Why.",
    circumflex: "word,even_if_known_after,reason\n,{after},Why.",
  })

  expect (check(welsh, "fe dy ci").verdict is :ok) == (suggestions == 1)
  expect check(welsh, "be dy ci").suggestions.size == suggestions
}

test "a note on a row of its own doesn't turn the checking off" {
  welsh = starter.with_added(:impossible, ",,Rows added in January")
  expect check(welsh, "fy cath").suggestions == ["fy nghath"]
  expect check(welsh, "y afal").suggestions == ["yr afal"]
}

test "an address is left as it is" {
  text = each(
    "Mae gen i dŷ: https://example.com/ty",
    "Diolch @Sian!",
    "sian+cymraeg@example.com",
    "example.com/ty",
    "#ty",
  )
  expect is_accepted(text)
}

test "the words around an address are still corrected, and so are words that only look like one" {
  (text, suggestion) = each(
    ("Mae gen i ty: https://example.com/ty", "Mae gen i dŷ: https://example.com/ty"),
    ("Diolch @Sian! Gath ydy hon", "Diolch @Sian! Cath ydy hon"),
    ("#ty\nty", "#ty\ntŷ"),
    ("Diolch Sian!", "Diolch Siân!"),
    ("ci/ty", "ci/tŷ"),
    ("ci/ty.", "ci/tŷ."),
  )
  expect suggested(text) == [suggestion]
}

test "a mark inside an address counts as it would anywhere" {
  expect is_accepted("Beth mae example.com/a yn wneud?")
  expect suggested("Beth mae example.com/a?b yn wneud?") == ["Beth mae example.com/a?b yn gwneud?"]
}

const address_signs: List<Text> = ["@", "#", "://", "./", ".com/", ".x-y/"]

const address_marks: List<Text> = [
  "",
  "/",
  "+",
  "?",
  "=",
  ":",
  "(",
  "'",
  "~",
  "&",
  "🐈",
  "\u{200b}",
]

// Some of these are wrong wherever they stand, and the others may be.
const address_words: List<Text> = ["ty", "Sian", "y", "yn", "gath", "afal", "mae'r", "Dr", ""]

fn some_address(edit rng: random.Rng) -> Text {
  var parts = List<Text>()
  for _ in 0..rng.between(1, 4) {
    parts.push(address_marks[rng.below(address_marks.size)])
    parts.push(address_words[rng.below(address_words.size)])
  }

  parts.insert(rng.below(parts.size + 1), address_signs[rng.below(address_signs.size)])
  parts.join("")
}

test "wherever an address stands, its words are unknown, and each suggestion keeps it whole" (
  seed: u64,
  before: List<Piece>,
  after: List<Piece>,
) {
  var rng = random.new(seed)
  for space in [" ", "\n", "\u{a0}"] {
    (start, address) = (phrase_of(before) + space, some_address(edit rng))
    text = start + address + space + phrase_of(after)
    report = checked(text)
    for token in tokens_of(starter.welsh, text) {
      if start.size <= token.span.start < start.size + address.size {
        expect report.unknown.any(word => word.start == token.span.start)
      }
    }

    for suggestion in report.suggestions { expect suggestion.contains(space + address + space) }
  }
}

test "a word of an address may be left, and has no meaning to choose" {
  expect checked("#ty", [leave(1)]).unknown == [Unknown { text: "ty", start: 1, end: 3 }]
  expect not lookup.fits(starter.welsh, "#ty", [means(1, "house")])
}

test "a suggestion isn't made if its new spelling would hide a word that it needs in an address" {
  welsh = starter.with_only(:spellings, "progressive,,,y@n,Why.")
  expect check(welsh, "Beth, yn hoffi wneud").suggestions == ["Beth, y@n hoffi wneud"]
  expect check(welsh, "Beth,y@n hoffi wneud").verdict == :wrong
  expect check(welsh, "Beth,yn hoffi wneud").suggestions == []
}
