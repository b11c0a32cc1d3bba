// Tries the Welsh that comes with the server on everyday phrases.
import unicode
import ./dictionary { Sense }
import ./letters { Mutation }
import ./report
import ./starter { checked, is_accepted, suggested, welsh }
import ./welsh/helpers {
  Separator, can_change, expect_forms, expect_only_these_may_soften, expect_softened, numbers,
  radical_and_soft_forms, sense_of, senses_of, tagged, words_tagged,
}

const right_phrases = """
  Bore da, Siân!
  Nos da
  Croeso i Gymru
  Dw i'n byw yng Nghaerdydd
  Dw i'n dod o Fangor
  Dw i'n hoffi coffi
  Dw i ddim yn siarad Cymraeg
  Mae e'n feddyg
  Mae hi'n braf heddiw
  Mae hi'n oer iawn
  Mae'r bws yn llawn
  Mae gen i gath a chi
  Mae gan y dyn gar coch
  Mae gan Siân ddau frawd a thair chwaer
  Mae yna broblem
  Does dim llaeth
  Rhaid i fi fynd
  Rhaid i Gareth dalu
  Gwelais i gath ddu
  Gwelodd y bachgen geffyl
  Gwelodd ci gath
  Welaist ti'r gêm?
  Chlywais i ddim
  Ni chlywodd
  Mi welais i fo
  Ga i baned o de?
  y ferch fach bert
  y llong fawr
  y ddau gi
  y tair cath
  y prif ddrws
  hen wlad fy nhad
  yr ardd a'r gegin
  ei hafal hi a'i afal e
  ei wal hi
  ein hysgol ni
  eich tad a'n mam
  tri chi a chwe cheffyl
  pum mlynedd
  bob dydd
  te neu goffi
  yn Gymraeg
  ym mhob tref
  yn rhy boeth
  mor dal â choeden
  siop fara
  fy hun
  yn y de
  Mae Dad yn dweud fod Ben yma
  Dw i'n gweld fod y ci yma
  i'w dŷ
  Dw i newydd gael cinio
  Mae hi newydd fynd
  Mae'r car newydd yn dda
  un dau tri pedwar pump
  dau ddeg tri
  dau dri
  ddwy flynedd yn ôl
  dwy flynedd yn ôl
  ddau fis yn ôl
  Mae e'n dod dair gwaith
  Sut ddyn ydy e?
  Sut mae'r teulu?
  Sut dyn ni'n mynd?
  Diolch i Mam
  Sut wyt ti Mam?
  Te i mi diolch
  Rhaid i mi ddiolch
  Beth wyt ti'n wneud?
  Beth wyt ti'n gwneud?
  Beth mae dy dad yn wneud?
  Beth wyt ti wedi wneud?
  Beth dych chi'n hoffi wneud?
  Be dach chi'n wneud?
  Pwy wyt ti'n weld?
  Pa lyfr wyt ti'n ddarllen?
  Faint wyt ti'n dalu?
  Beth mae'r camel yn wneud?
  Beth wyt ti'n gweld mod i'n wneud?
  Dw i'n diolch i chi
  Dw i newydd ddiolch
  Dw i ddim yn gwybod sut diolch i chi
  ers deg mlynedd
  ers deg blynedd
  ddwy awr yn ôl
  bum munud yn ôl
  ddau ddiwrnod yn ôl
  funud yn ôl
  y munud
  y funud
  pum diwrnod
  pum niwrnod
  y tair blynedd
  y ddwy flynedd
  Sut wyt ti bore ma?
  Sut mae o bore ma?
  Sut dych chi prynhawn yma?
  Wela i di bore fory
  Wela i chi mis nesaf
  Wela i chi dydd Llun
  Wela i chi ddydd Llun
  nos Lun
  nos Wener
  dy lun
  nos Sadwrn ddiwethaf
  ym mis Mawrth
  Mae hi'n iau
  Rhaid i'r dyn ma fynd
  Rhaid i ti ddydd Llun fynd
  A phwy wyt ti'n weld?
  I bwy wyt ti'n dalu?
  A pha lyfr wyt ti'n ddarllen?
  ym mha dref
  gyda pwy
  Rhaid i bwy fynd?
  Mae gan bwy gath?
  Rhaid i pwy fynd?
  Rhaid i'r dyn yma fynd
  Mae gan y dyn tal iawn gar
  Beth mae Mr. Jones yn wneud?
  Mae Dr. Wyn yn canu
  Mae Mr Wyn yn canu
  Mae gan Mrs. Jones gath
  Mae'r Dr. Wyn yma
  Rhaid i Ms Mair fynd
  Bore da blant
  Bore da plant
  Da iawn blant
  Barod?
  Parod?
  Mae hefyd gath yma
  Mae hefyd cath yma
  Mae yno gath
  Gwelais i ddoe gath
  cath fach iawn ddu
  ddwy noswaith yn ôl
  ddwy eiliad yn ôl
  ddau eiliad yn ôl
  Mae'n well bore ma na phrynhawn ma.
  Mae gan y ferch hon gath
  Rhaid i'r dyn hwn fynd
  Prynodd Mam a Dad gar
  Rhaid i Mam a Dad fynd
  Mae gan Siân a Tom gi
  Mae gen i ystafell wely fawr
  ystafell fyw fawr
  siop lyfrau dda
  ystafell wely mawr
  Mae'r siop ar y dde
  Trowch i'r dde
  Dw i'n byw yn y de
  can mlynedd
  dau gan mlynedd
  can punt
  Gwn i
  Os gwn i
  a chan
  a than y gwely
  y can mlynedd
  a than mawr
  Mae'r tŷ mor fawr
  dy gath
  ni'n dau
  ni'n dwy
  un mlynedd ar ddeg
  fy ffrind orau
  fy ffrind gorau
  Dw i ddim yn gwybod be wneud
  dau ddeg
  tri deg
  """

// Each line has a mistake, and then every suggestion.
const mistakes = """
  Croeso i Cymru | Croeso i Gymru
  Dw i'n byw yn Bangor | Dw i'n byw ym Mangor
  Dw i'n dod o Llundain | Dw i'n dod o Lundain
  Dw i'n hoffi goffi | Dw i'n hoffi coffi
  Dw i'n ddysgu Cymraeg | Dw i'n dysgu Cymraeg
  Dw i'n meddyg | Dw i'n feddyg
  Dw i dim yn canu | Dw i ddim yn canu
  Mae hi'n fraf | Mae hi'n braf
  Mae'r car yn rad | Mae'r car yn rhad
  Mae gen i cath | Mae gen i gath
  Mae gath yma | Mae cath yma
  Rhaid i ti mynd | Rhaid i ti fynd
  Nos dda | Nos da
  Bore dda | Bore da
  y merch mawr du | y ferch fawr ddu
  y gi | y ci
  y gathod | y cathod
  yr gath | y gath
  fy dad | fy nhad
  dwy cath | dwy gath
  tair gath | tair cath
  ein ysgol | ein hysgol
  te a coffi | te a choffi
  yn Cymraeg | yn Gymraeg
  a'i tad | a'i dad | a'i thad
  yn cath | yng nghath | yn gath
  Dw i newydd cael cinio | Dw i newydd gael cinio
  dau ci | dau gi
  tri ci | tri chi
  Mae ddau gi yma | Mae dau gi yma
  ers ddwy flynedd | ers dwy flynedd
  am dwy flynedd | am ddwy flynedd
  Mae e'n dod dair gwaith mawr | Mae e'n dod tair gwaith mawr | Mae e'n dod dair gwaith fawr
  Mae ddau camel yma | Mae dau camel yma
  ddau camel mis | dau camel mis
  ddwy, flynedd | dwy, flynedd
  ddwy | dwy
  Sut car ydy e? | Sut gar ydy e?
  dy mam | dy fam
  y mam | y fam
  Mae hi'n mam | Mae hi'n fam
  Beth wyt ti'n ngwneud? | Beth wyt ti'n gwneud?
  Pwy sy'n ddod? | Pwy sy'n dod?
  Ble wyt ti'n fyw? | Ble wyt ti'n byw?
  Beth wyt ti'n mynd i gwneud? | Beth wyt ti'n mynd i wneud?
  Rydyn ni'n ddysgu | Rydyn ni'n dysgu
  Helo, wyt ti'n ddod? | Helo, wyt ti'n dod?
  Beth? Dw i'n ddod. | Beth? Dw i'n dod.
  hen diolch | hen ddiolch
  am y ddiolch | am y diolch
  Te i mi niolch | Te i mi ddiolch
  deg flynedd | deg mlynedd
  dau munud | dau funud
  ers ddwy awr | ers dwy awr
  deg ddiwrnod | deg diwrnod | teg ddiwrnod
  y dair blynedd | y tair blynedd
  Ces i bore da | Ces i fore da
  o dydd Llun i dydd Gwener | o ddydd Llun i ddydd Gwener
  Wela i chi nydd Llun | Wela i chi ddydd Llun
  o ba gwlad | o ba wlad
  ym mha tref | ym mha dref
  A phwy sy'n ddod? | A phwy sy'n dod?
  Mae Mr. Jones yn ddod | Mae Mr. Jones yn dod
  Mae gan Mr Jones êm | Mae gan Mr Jones gêm
  Beth ydy hwn, Tom. Dw i'n ddod. | Beth ydy hwn, Tom. Dw i'n dod.
  Pwy ydy'r Dr? Dw i'n ddod. | Pwy ydy'r Dr? Dw i'n dod.
  bore goffi | bore coffi
  Dw i'n parod | Dw i'n barod
  cath fach iawn du | cath fach iawn ddu
  ci bach iawn ddu | ci bach iawn du
  Mae hefyd nghath yma | Mae hefyd cath yma
  cath fach iawn goffi | cath fach iawn coffi
  ers ddwy eiliad | ers dwy eiliad
  Mae gen i gi a gath | Mae gen i gi a chath
  Mae'r dyn hwn yn fynd | Mae'r dyn hwn yn mynd
  llyfr plant dda | llyfr plant da
  y gath fach du | y gath fach ddu
  Mae gan Siân gi ddu | Mae gan Siân gi du
  Mae gen i gwn | Mae gen i gŵn
  fy can | fy nghân
  Mae gan Siân gwn | Mae gan Siân gŵn
  y mor mawr | y môr mawr
  y tan coch | y tân coch
  Mae'r mor yn las | Mae'r môr yn las
  wrth y tan | wrth y tân
  y can | y gân
  un blynedd | un flynedd
  dau deg | dau ddeg
  """

test "good Welsh is accepted" { expect suggested(each(right_phrases.lines())) == [] }

// These are kept apart from the phrases above, which other tests put in single quotes.
test "good Welsh that has shortened words is accepted" {
  text = each(
    "Sut wyt ti bore 'ma?",
    "Sut wyt ti bore'ma?",
    "Dw i 'di mynd a ma' hi'n dod",
    "Ma na broblem",
    "'Ma na broblem'",
    "Ma 'nhad yn dod",
  )
  expect is_accepted(text)
}

expect suggested("Ma nhad yn dod") == ["Ma tad yn dod"]

test "a common mistake gets just the right suggestions" {
  parts = each(mistakes.lines()).split_text(" | ").map(part => "{part}")
  expect suggested(parts[0]) == parts[1..]
}

// Each everyday phrase, right or wrong.
fn everyday_phrases() -> List<Text> {
  (right_phrases.lines() + mistakes.lines()).map(line => "{line.cut_text(" | ").0}")
}

// The word itself, without any mark that it's listed with.
fn unmarked(sense: Sense) -> Str { sense.word.trim_suffix("'").trim_suffix(".") }

// Expects the same report in either kind of quotes, and the same places, since they're of one size.
fn expect_quotes_agree(before: Str, quoted: Str, after: Str) {
  for (open, close) in [("'", "'"), ("‘", "’")] {
    (open_double, close_double) = if open == "'" { ("\"", "\"") } else { ("“", "”") }
    single = checked("{before}{open}{quoted}{close}{after}")
    double = checked("{before}{open_double}{quoted}{close_double}{after}")
    expect single == report.Report {
      ..double,
      suggestions: double.suggestions.map(
        text => text.replace(open_double, open).replace(close_double, close)
      ),
    }
  }
}

test "a phrase is judged in single quotes as it is in double ones" {
  (before, after) = each(("", ""), ("Mae e'n dweud, ", " a dw i 'di mynd."), ("'ci' (", ")"))
  for text in everyday_phrases() {
    // Straight after an unknown word, as in adre', an apostrophe may not be closing a quote.
    is_doubtful = checked(text).unknown.last()?.end == text.size
    expect_quotes_agree(before, if is_doubtful { "{text}." } else { text }, after)
  }

  for sense in welsh.dictionary.senses {
    // An ending such as 'i is that ending wherever it stands.
    if sense.word.starts_with("'") or welsh.dictionary.knows("'{unmarked(sense)}") { continue }
    for rest in ["", " cath", " gath", "'r ardd", " wyt ti'n wneud?", " camel!"] {
      expect_quotes_agree(before, "{unmarked(sense)}{rest}", after)
    }
  }
}

// The di of "dw i 'di mynd" is short for wedi, and the pronoun di would soften mynd.
test "a shortened word isn't taken for the word that it looks like, whatever is quoted nearby" {
  (before, after) = each(
    ("Dw i ", ""),
    ("", " adre'"),
    ("'Dw i ", "'"),
    ("'... dw i ", "'"),
    ("'Dw i adre' ac ", "'"),
    ("'ci' ", ""),
    ("Dw i ", " i 'Gymru'"),
    ("Dw i ", " (`ci`)"),
  )
  for sense in welsh.dictionary.senses {
    shortened = "'{unmarked(sense)}"
    if sense.word.starts_with("'") or welsh.dictionary.knows(shortened) { continue }
    found = checked("{before}{shortened} mynd{after}")
    expect found.verdict == :ok and found.unknown.any(word => word.text == shortened)
  }
}

// All that a report says but its places, with `mark` written as a plain apostrophe.
fn gist(text: Str, mark: Str) -> Text {
  found = checked(text.replace("'", mark))
  words = found.words.map(word => (word.text, word.status, word.readings.map(one => one.reason)))
  "{found.verdict} {found.suggestions} {words} {found.unknown.map(word => word.text)}".replace(
    mark,
    "'",
  )
}

test "a phrase is judged the same whichever apostrophe is typed" {
  mark = each("’", "‘", "‛", "ʼ", "´", "′", "＇", "`")
  var texts = everyday_phrases()
  for ending in welsh.dictionary.senses.filter(sense => sense.word.starts_with("'")) {
    for form in ["cath", "gath", "chath", "nghath", "hafal"] { texts.push("a{ending.word} {form}") }
  }

  // Chat tools quote with backticks, so one is only an apostrophe inside a word.
  if mark != "`" {
    texts += texts.map(text => "'{text}'") + ["Dw i 'di mynd adre'", "mae 'r cath", "fy cath'"]
  }

  for text in texts { expect gist(text, mark) == gist(text, "'") }
}

test "a phrase is judged in backticks as it is in double quotes" {
  for text in everyday_phrases() {
    expect checked("`{text}`").words == checked("\"{text}\"").words
  }
}

// Each correction, and the trigger that's named for it.
fn places(text: Str) -> List<Text> {
  checked(text).words.flat_map(word => word.readings).flat_map(reading => {
    cause = reading.trigger.map(trigger => "{trigger.text} {trigger.start}..{trigger.end}")
    reading.corrections.map(wrong => "{wrong.start}..{wrong.end} after {cause else "nothing"}")
  })
}

expect places("Dw i newydd cael cinio") == ["12..16 after newydd 5..11"]
expect places("Sut car ydy e?") == ["4..7 after Sut 0..3"]

test "the question word is named as the trigger of its verbnoun" {
  [word] = checked("Beth wyt ti'n wneud?").words else panic("one word has changed")
  expect word.text == "wneud" and word.start == 14 and word.end == 19 and word.status == :right
  expect word.readings.map(reading => reading.trigger)
    == [some(report.Trigger { text: "Beth", start: 0, end: 4, meaning: "what" })]
}

test "a changed question word is named as it was written" {
  [word] = checked("A phwy wyt ti'n weld?").words else panic("one word has changed")
  expect word.text == "weld" and word.start == 16 and word.end == 20 and word.status == :right
  expect word.readings.map(reading => reading.trigger)
    == [some(report.Trigger { text: "phwy", start: 2, end: 6, meaning: "who" })]
}

test "every verbnoun softens after newydd, whoever has just done it" {
  subject = each("Dw i", "Mae'r car", "Mae'r gath", "Mae Siân", "Mae'r camel")
  for verbnoun in tagged("verbnoun") { expect_softened("{subject} newydd", verbnoun) }
}

const one_to_nine = "un dau dwy tri tair pedwar pedair pum pump chwe chwech saith wyth naw"

// What a number does to a masculine noun.
table change_after(number: Str) -> Mutation {
  "dau" or "dwy"  => :soft
  "tri" or "chwe" => :aspirate
  else            => :radical
}

test "one to nine may stay as they are after any number, and still change their noun" {
  first = each(numbers())
  for second in one_to_nine.words() {
    number = sense_of(second)
    var right: List<Mutation> = [change_after(first), :radical]
    if first == "un" and not number.tags.has("keeps") { right.push(:soft) }
    expect_forms("{first} ", number, "", right)
    expect_forms("{first} {second} ", sense_of("ceffyl"), "", [change_after(second)])
  }
}

test "after ni'n any number may stay as it is, but no other word, and not after another pronoun" {
  before = each("", "Dyn ", "Rhaid i ", "Gwelodd ni, ac mae ")
  for sense in tagged("numeral") + tagged("noun") + tagged("adjective") {
    if not can_change(sense) { continue }
    if sense.tags.has("numeral") {
      expect_forms("{before}ni'n ", sense, "", [:soft, :radical])
      expect_forms("{before}hi'n ", sense, "", [:soft])
    } else {
      expect is_accepted("{before}ni'n {sense.word}") == is_accepted("{before}hi'n {sense.word}")
    }
  }
}

// Unlike `expect_forms`, this makes no exception for a form that could be another word.
test "a number that has to soften isn't excused by another word that it looks like" {
  before = each("dau", "dwy", "am", "un ar", "dros", "heb")
  for number in numbers() {
    soft = letters.mutate(number, :soft)
    is_counting = before is "dau" | "dwy" and one_to_nine.words().has(number)
    if soft == number or is_counting { continue }
    for after in ["", " un", " o blant"] {
      expect suggested("{before} {number}{after}") == ["{before} {soft}{after}"]
    }
  }
}

const units_of_time = "dydd wythnos mis blwyddyn blynedd gwaith awr munud diwrnod noswaith eiliad"

// The forms that a number gives a noun. Any other is corrected to the first.
fn changes_when_counted(number: Str, noun: Sense) -> List<Mutation> {
  softens_after_un = noun.tags.has("feminine") and noun.letter is not :ll | :rh
  match (number, noun.word[..]) {
    ("pum" | "saith" | "wyth" | "naw", "blynedd") => [:nasal]
    ("deg", "blynedd") => [:nasal, :radical]
    ("pum" | "saith" | "wyth" | "naw" | "deg", "diwrnod") => [:radical, :nasal]
    ("un", _) if softens_after_un => [:soft]
    else => [change_after(number)]
  }
}

// A noun as it's written after a number.
fn counted(number: Str, noun: Sense) -> Text {
  if not can_change(noun) { return noun.key }
  letters.mutate(noun.key, changes_when_counted(number, noun)[0])
}

test "blynedd and diwrnod have just the right forms after every number" {
  number = each(numbers())
  noun = sense_of(each("blynedd", "diwrnod"))
  var right = changes_when_counted(number, noun)

  // These numbers decide nothing, so diwrnod may soften by itself to say when, as mis may.
  if noun.word == "diwrnod" and number is "tri" | "chwe" | "pump" | "chwech" { right.push(:soft) }

  // Deg by itself could also be a mistake for teg, as an example above shows.
  before = if number == "deg" and noun.word == "diwrnod" { "am ddeg " } else { "{number} " }
  expect_forms(before, noun, "", right)
}

test "blynedd may take a nasal mutation after the un of any larger number, and only there" {
  before = each("un ", "ers un ", "am un ")
  for rest in [" ar ddeg", " ar bymtheg", " ar hugain", " ar ddeg ar hugain"] {
    expect_forms(before, sense_of("blynedd"), rest, [:soft, :nasal])
    expect_forms(before, sense_of("blwyddyn"), rest, [:soft])
  }

  for rest in ["", " hir", " yn ôl", ", ar ddeg"] {
    expect_forms(before, sense_of("blynedd"), rest, [:soft])
  }
}

test "awr, munud and diwrnod are accepted just where older units of their gender are" {
  (unit, models) = each(("awr", "wythnos"), ("munud", "mis blwyddyn"), ("diwrnod", "dydd"))
  after = each("", " coch", " goch")
  for before in welsh.dictionary.senses {
    if unit == "diwrnod" and before.word is "pum" | "saith" | "wyth" | "naw" | "deg" | "can" {
      continue
    }

    for form, mutations in Mutation.all.group_by(mutation => letters.mutate(unit, mutation)) {
      like_it = models.words()
        .list()
        .flat_map(model => mutations.map(mutation => letters.mutate(model, mutation)))
      expect is_accepted("{before.word} {form}{after}")
        == like_it.any(other => is_accepted("{before.word} {other}{after}"))
    }
  }
}

test "eiliad has either gender, and is otherwise accepted just where awr is" {
  after = each("", " coch", " goch")
  for before in radical_and_soft_forms() {
    for h in ["", "h"] {
      expect is_accepted("{before} {h}eiliad{after}") == is_accepted("{before} {h}awr")
    }
  }
}

// Each line has a noun of either gender, and then a masculine and a feminine one that soften as it
// does and have its other tags.
const either_gender = """
  de drws desg
  ffrind nod siop
  gwaith gwin gwlad
  """

test "a noun of either gender is accepted wherever a masculine or a feminine one is" {
  nouns = each(either_gender.lines()).words().map(word => "{word}")
  for before in welsh.dictionary.senses {
    for mutation in [Mutation.radical, :soft] {
      for after in ["", " coch", " goch"] {
        texts = nouns.map(noun => "{before.word} {letters.mutate(noun, mutation)}{after}")
        if texts[1..].any(text => is_accepted(text)) { expect is_accepted(texts[0]) }
      }
    }
  }
}

test "a number may soften by itself before a unit of time, and before no other noun" {
  before = each("", "Mae e'n dod ")
  number = sense_of(each(numbers()))
  for noun in tagged("noun") {
    if noun.word == "Mam" { continue }  // After a number, it's the noun mam.
    right: List<Mutation> = if units_of_time.words().has(noun.word) {
      [:radical, :soft]
    } else {
      [:radical]
    }

    expect_forms(before, number, " {counted(number.word, noun)}", right)
  }
}

test "a word that decides a number's form still does before a unit of time" {
  (before, right) = each(
    ("am ", Mutation.soft),
    ("Gwelais i ", Mutation.soft),
    ("ers ", Mutation.radical),
    ("pob ", Mutation.radical),
    ("tua ", Mutation.aspirate),
    ("fy ", Mutation.nasal),
  )
  for number in tagged("numeral").filter(can_change) {
    for unit in units_of_time.words() {
      expect_forms(before, number, " {counted(number.word, sense_of(unit))}", [right])
    }
  }
}

test "the article decides a number's form before every noun, wherever the phrase stands" {
  before = each("y ", "Mae'r ", "dros y ", "Gwelodd y ")
  number = sense_of(each(numbers()))
  right: List<Mutation> = match number.word {
    "un" | "wyth" => return  // These can't soften, and come after yr.
    "dau" | "dwy" => [:soft]
    "tair" | "pedwar" | "pedair" | "pum" | "naw" => [:radical]
    else => [:radical, :soft]
  }

  for noun in tagged("noun").filter(can_change) {
    expect_forms(before, number, " {counted(number.word, noun)}", right)
  }
}

test "every noun that can change softens after sut" {
  before = each("Sut", "Dw i'n gweld sut")
  for noun in tagged("noun").filter(can_change) { expect_softened(before, noun) }
}

test "anything else is judged after sut as it is after pam" {
  for sense in welsh.dictionary.senses {
    for mutation in Mutation.all {
      form = letters.mutate(sense.key, mutation)
      senses = senses_of(form)
      if senses.any(other => other.tags.has("noun") and can_change(other)) { continue }
      expect checked("Sut {form}").words == checked("Pam {form}").words
    }
  }
}

test "Mam, Dad and every other name stay as they are where a name can stand" {
  name = each(Set.of(words_tagged("name") + ["Mam", "Dad"]).keys())
  for before in words_tagged("preposition pronoun has_subject be") + ["dyma", "dyna", "neu", "a"] {
    spelled = if before == "yn" and name.starts_with("M") { "ym" } else { before }
    expect suggested("{spelled} {name}") == []
  }
}

test "where a name can't stand, mam is corrected just as merch is" {
  others: List<Text> = ["Mae hi'n", "pa", "sut", "mor", "rhy", "go"]
  for before in words_tagged("article possessive before_noun") + numbers() + others {
    for initial in ["m", "f"] {
      like_merch = suggested("{before} {initial}erch")
      expect suggested("{before} {initial}am") == like_merch.map(text => text.replace("erch", "am"))
    }
  }
}

// Only a pronoun can follow dych, so chi isn't taken for a form of ci.
test "after any pronoun diolch may stay as it is, and any other noun still has to soften" {
  pronoun = each(words_tagged("pronoun"))
  for noun in tagged("noun").filter(can_change) {
    if pronoun is "i" | "o" and noun.tags.has("place") { continue }  // They're then prepositions.
    right: List<Mutation> = if noun.word == "diolch" { [:soft, :radical] } else { [:soft] }
    expect_forms("Dych {pronoun} ", noun, "", right)
  }
}

// Drws is only a noun, and dysgu is only a verbnoun.
test "after any word, diolch has the forms of a noun and of a verbnoun, and no others" {
  lead = each("", "Rhaid i ", "Beth mae hi'n ")
  for before in welsh.dictionary.senses {
    senses = senses_of(before.word)
    if senses.any(sense => sense.tags.has("pronoun")) { continue }  // The test above has these.
    is_only_noun = senses.any(sense => sense.tags.has("article") or sense.tags.has("before_noun"))
    for initial in ["d", "dd", "n"] {
      text = "{lead}{before.word} {initial}"
      expect is_accepted("{text}iolch")
        == (is_accepted("{text}rws") or (is_accepted("{text}ysgu") and not is_only_noun))
    }
  }
}

const question_words = "beth be pwy bwy phwy pa ba pha mha faint"

test "in a question, every verbnoun may soften after yn, wedi or another verbnoun" {
  question = each(question_words.words().list())
  lead = each("wyt ti'n", "mae dy dad yn", "mae'r camel wedi", "wyt ti'n hoffi")
  for verbnoun in tagged("verbnoun") {
    expect_forms("{question} {lead} ", verbnoun, "?", [:radical, :soft])
  }
}

test "straight after what, who or how much, every verbnoun may soften, and no other word" {
  question = each("be", "beth", "pwy", "bwy", "phwy", "faint").pad_end(6)
  expect_only_these_may_soften(
    question,
    "nawr  ",
    sense => sense.tags.has("verbnoun") and sense.word != "bod",
  )
}

test "a question word changes nothing but those verbnouns" {
  lead = each("wyt ti'n", "wyt ti wedi", "wyt ti'n hoffi", "wyt ti cyn", "wyt ti am", "mae")
  for sense in welsh.dictionary.senses {
    for mutation in Mutation.all {
      form = letters.mutate(sense.key, mutation)
      senses = senses_of(form)
      if lead is not "wyt ti cyn" | "wyt ti am" | "mae"
          and senses.any(other => other.tags.has("verbnoun")) {
        continue
      }

      expect checked("Pwy {lead} {form}").words == checked("Ble {lead} {form}").words
    }
  }
}

// Camel isn't a known word.
type Earlier =
  | beth
  | be
  | pwy
  | bwy
  | phwy
  | pa
  | ba
  | pha
  | mha
  | faint
  | sy
  | sydd
  | ble
  | cath
  | camel

// Works out from the pieces alone which question word, if any, lets the verbnoun soften.
fn expect_question_decides(pieces: [(Earlier, Separator)]) {
  var text = "", asked_at: Int? = none
  for (word, separator) in pieces {
    if question_words.words().has(word.name) { asked_at = text.size }
    if word is :sy | :sydd or separator.ends_sentence { asked_at = none }
    text.add("{word.name}{separator.written}")
  }

  finding = checked("{text}mae hi'n wneud").words.last() else panic("wneud has changed")
  if asked_at is none {
    expect finding.status == :wrong
  } else {
    expect finding.status == :right
    expect finding.readings.map(reading => reading.trigger?.start) == [asked_at]
  }
}

test "a verbnoun softens for the nearest question word in its sentence, unless sy follows that" {
  first = (each(Earlier.all), each(Separator.all))
  for word in Earlier.all {
    for separator in Separator.all { expect_question_decides([first, (word, separator)]) }
  }
}

test "a question word counts however much comes between" (pieces: List<(Earlier, Separator)>) {
  expect_question_decides(pieces)
}

const periods = "bore prynhawn dydd mis blwyddyn"
const words_for_which_period = "ma 'ma yma fory yfory ddoe nesaf diwethaf"
const weekdays = "Llun Mawrth Mercher Iau Gwener Sadwrn Sul"

test "after any pronoun, a period may stay as it is before just the words that say when" {
  pronoun = each(words_tagged("pronoun"))
  for next in "{words_for_which_period} {weekdays} hir yna heno camel".words() {
    says_when = words_for_which_period.words().has(next)
      or (weekdays.words().has(next) and pronoun is not "i" | "o")
    for noun in "{periods} diwrnod tad dim".words() {
      may_stay = says_when and periods.words().has(noun)
      right: List<Mutation> = if may_stay { [:soft, :radical] } else { [:soft] }
      written = if noun == "blwyddyn" and next == "diwethaf" { "ddiwethaf" } else { next }
      expect_forms("Dych {pronoun} ", sense_of(noun), " {written}", right)
    }
  }
}

// These may hide a trigger, as in "rhaid i'r dyn ma fynd", or be other words, as llun and iau are.
test "what may soften or stay after an unknown word may do so after ma, fory or a weekday" {
  word = each("ma 'ma fory {weekdays}".words().map(word => "{word}"))
  between = each("", "hir ", "bob amser ", "ei hun ")
  for form in radical_and_soft_forms() {
    if is_accepted("y ci camel {between}{form}") {
      expect suggested("y ci {word} {between}{form}") == []
    }
  }
}

test "a changed question word is judged as the plain one is, before and after every word" {
  (changed, plain) =
    each(("bwy", "pwy"), ("phwy", "pwy"), ("ba", "pa"), ("pha", "pa"), ("mha", "pa"))
  for sense in welsh.dictionary.senses {
    for mutation in Mutation.all {
      form = letters.mutate(sense.key, mutation)
      for text in ["# {form}", "{form} #", "a # wyt ti'n {form}"] {
        like_plain = suggested(text.replace("#", plain))
        expect suggested(text.replace("#", changed))
          == like_plain.map(other => "{" {other} ".replace(" {plain} ", " {changed} ").trim()}")
      }
    }
  }
}

test "a verb or a preposition reaches every word across yma, iawn and pwy as it does across bwy" {
  lead = each("Mae gan", "Mae gan y dyn tal", "Gwelodd y bachgen")
  between = each("yma ", "iawn", "pwy ")
  for word in words_tagged("noun verbnoun numeral before_noun") {
    for mutation in Mutation.all {
      form = letters.mutate(letters.key(word), mutation)
      senses = senses_of(form)

      // A noun reaches its adjectives across iawn alone.
      if between == "iawn" and senses.any(sense => sense.tags.has("adjective")) { continue }
      expect checked("{lead} {between} {form}").words == checked("{lead} bwy  {form}").words
    }
  }
}

const subjects: List<Text> = [
  "Dad",
  "Aberystwyth",
  "ein tad",
  "tri phlentyn",
  "unrhyw blentyn",
  "yr hen ddyn tal iawn",
  "y dyn hwn",
  "y ferch hon",
  "y plant hyn",
  "y dyn yma",
  "y dyn ma",
]

// Each subject, and each two that "and", "or" or "nor" can join.
fn joined_subjects() -> List<Text> {
  var all = copy subjects
  for first in subjects {
    all += ["a Dad", "a thad", "a'r ci", "ac athro", "neu Tom", "na Dewi"].map(
      second => "{first} {second}"
    )
    all += subjects.filter(second => second.starts_with("y")).map(second => "{first} ac {second}")
  }

  all
}

test "what softens after a short subject does so after any longer one" {
  lead = each("Mae gan", "Rhaid i", "Prynodd", "Gwelodd y ci a")
  for subject in joined_subjects() {
    // The lead has its own effect on the subject's first word.
    start = suggested("{lead} {subject}").first() else "{lead} {subject}"
    for word in ["gath", "gar", "fynd", "dri chi", "brif gar"] {
      expect suggested("{start} {word}") == []
    }
  }
}

test "the word straight after a conjunction is judged the same whether or not a verb reaches it" {
  conjunction = each(words_tagged("conjunction"))
  for form in radical_and_soft_forms() {
    expect is_accepted("Mae gen i gi {conjunction} {form}")
      == is_accepted("ci {conjunction} {form}")
  }
}

const titles: List<Text> = ["Mr", "Mrs", "Ms", "Dr", "dr", "MRS"]

test "no form of any word is checked after a title, with its dot or without it" {
  title = each(titles) + each("", ".")
  for sense in welsh.dictionary.senses {
    for mutation in Mutation.all {
      form = letters.mutate(sense.key, mutation)
      found = checked("Mae {title} {form}")

      // These aren't listed as they stand, so they can only be forms of cân, tân and môr.
      if form is "nghan" | "nhan" | "for" {
        expect found.suggestions == ["Mae {title} {form.replace("a", "â").replace("o", "ô")}"]
        continue
      }

      expect found.suggestions == [] and found.words.all(word => word.status is :unchecked)
    }
  }
}

// It can't be told that this is a quote, since Jones is unknown.
expect is_accepted("'Dr. Wyn Jones'")

test "a title's dot ends no sentence, and any mark after it means what it would by itself" {
  title = each(titles) + each("", ".")
  for separator in Separator.all {
    // It's the title's own dot, or one of several, which are a pause.
    is_dot = separator.written.starts_with(".")
    for name in ["", "Jones ", "Wyn ", "Tom "] {
      expect is_accepted("Beth mae {title}{separator.written}{name}yn wneud")
        == (is_dot or not separator.ends_sentence)
    }
  }
}

test "every plural noun may soften after da or iawn, and no other word" {
  (before, plain) = each(("Bore da ", "Bore du "), ("Da iawn ", "Da nawr "))
  expect_only_these_may_soften(before, plain, sense => sense.tags.has("plural"))
}

test "parod may soften at the start of any sentence, and no other adjective" {
  before = each("", "Da iawn. ", "Camel! ", "Beth? ")
  for adjective in tagged("adjective") {
    right: List<Mutation> = if adjective.word == "parod" { [:radical, :soft] } else { [:radical] }
    expect_forms(before, adjective, "?", right)
    expect_forms("{before}Bwyd ", adjective, "?", [:radical])
  }
}

test "every noun may soften after these adverbs, and no other word" {
  adverb = each("hefyd", "yma", "yno", "ddoe", "heddiw", "heno", "yfory")
  before = "Mae {adverb.pad_end(6)} "
  expect_only_these_may_soften(before, "Mae nawr   ", sense => sense.tags.has("noun"))
}

test "every noun may soften after ma or fory, and none after an adverb that has no such rule" {
  for noun in tagged("noun").filter(can_change) {
    for adverb in ["ma", "'ma", "fory"] {
      expect_forms("Mae {adverb} ", noun, "", [:radical, :soft])
    }

    if not noun.tags.has("adverbial") { expect_forms("Mae nawr ", noun, "", [:radical]) }
  }
}

test "an iawn among a noun's adjectives makes no difference to those after it" {
  before = each("cath fach", "cath fawr hir", "ci bach", "cathod mawr", "cath", "nos Sul hir")
  between = each(" ", " oer ")
  for adjective in tagged("adjective") {
    for mutation in Mutation.all {
      form = letters.mutate(adjective.key, mutation)
      senses = senses_of(form)
      if not senses.all(sense => sense.tags.has("adjective")) { continue }
      without = suggested("{before}{between}{form}")
      expect suggested("{before} iawn{between}{form}")
        == without.map(text => "{before} iawn{text[before.size..]}")
    }
  }
}

fn is_feminine(sense: Sense) -> Bool { sense.tags.has("feminine") and not sense.tags.has("plural") }

test "after a feminine noun and a word that describes it, an adjective may agree with either" {
  (before, after) = each(("ystafell ", " "), ("y gath fach ", " "), ("siop ", " hir iawn "))
  for second in tagged("noun") + tagged("verbnoun") {
    described = before
      + if can_change(second) { letters.mutate(second.key, :soft) } else { second.key }
    expect is_accepted("{described}{after}goch") and is_accepted("{described}{after}fach")
    if not is_feminine(second) { expect is_accepted("{described}{after}coch") }
  }
}

test "that's so for every feminine singular noun but a name, and for no other noun" {
  for first in tagged("noun") {
    // A weekday or a title may hide a trigger.
    if first.tags.has("weekday") or first.word.ends_with(".") { continue }
    senses = senses_of(first.word)
    expect is_accepted("{first.word} afal goch") == senses.any(
      one => is_feminine(one) and not one.tags.has("name") and not one.tags.has("place")
    )
  }
}

test "a mark or a first noun may excuse an adjective, but a feminine second noun decides it" {
  found = checked("Helo, bore dda")
  expect found.verdict == :ok
  expect found.words.map(word => (word.text, word.status)) == [("dda", :unchecked)]
  expect is_accepted("Mae gan y ferch gi ddu")
  expect suggested("bwrdd cegin mawr") == ["bwrdd cegin fawr"]
  expect suggested("Mae gan y dyn gath du") == ["Mae gan y dyn gath ddu"]
}

// These words meet in the rules for numbers, names, thanks, questions, times, titles and adverbs,
// and many have several senses.
type Everyday =
  | am
  | i
  | y
  | un
  | dau
  | tri
  | tair
  | deg
  | gwaith
  | mis
  | mawr
  | mam
  | sut
  | newydd
  | dal
  | diolch
  | munud
  | diwrnod
  | blynedd
  | beth
  | sy
  | yn
  | bod
  | chi
  | dydd
  | llun
  | ma
  | diwethaf
  | phwy
  | ba
  | dr
  | da
  | iawn
  | plant
  | hefyd

test "a suggestion is accepted where several rules meet" (words: List<(Everyday, Mutation)>) {
  text = words.map(((word, mutation)) => letters.mutate(word.name, mutation)).join(" ")
  for suggestion in suggested(text) { expect is_accepted(suggestion) }
}

fn without_circumflex(word: Str) -> Text { unicode.nfd(word).replace("\u{302}", "") }

// These are words as they stand, and also forms of a noun without its circumflex.
const lookalikes = "dy gan dan tan mor can chan than gwn"

test "after any word, each form without its circumflex is corrected as it would be with it" {
  sense = each(welsh.dictionary.senses.filter(one => without_circumflex(one.key) != one.key))
  for mutation in Mutation.all {
    whole = letters.mutate(sense.key, mutation)
    bare = without_circumflex(whole)
    if not welsh.dictionary.knows(whole) or lookalikes.words().has(bare) or bare == "a" { continue }

    for before in welsh.dictionary.senses.map(one => one.word) + ["camel", "ci,"] {
      text = "{before} {whole} coch"
      suggestions = suggested(text)
      expect suggested("{before} {bare} coch")
        == if is_accepted(text) { [text] } else { suggestions }

      // A circumflex that was written is never taken away.
      expect suggestions.all(
        other => unicode.nfd(other).count("\u{302}") == unicode.nfd(text).count("\u{302}")
      )
    }
  }
}

test "after these words, so is a noun that spells another word without its circumflex" {
  before = each("fy", "dy", "ei", "ein", "eich", "eu", "i'w", "y", "yr", "wrth y", "Mae'r")
  after = each("", " coch", " goch", " yn las", " camel")
  for whole in "dŷ gân dân tân môr cân chân thân gŵn".words() {
    // This y may mean "that", as in "y gwn i" and "y dan ni".
    may_be_verb = whole == "gŵn" or (whole == "dân" and after is "" | " camel")
    if may_be_verb and before is "y" | "yr" | "wrth y" { continue }
    text = "{before} {whole}{after}"
    expect suggested("{before} {without_circumflex(whole)}{after}")
      == if is_accepted(text) { [text] } else { suggested(text) }
  }
}

test "a hundred is accepted in each of its forms, and changes only blynedd and diwrnod" {
  before = each("can ", "dau gan ", "tri chan ")
  expect is_accepted("{before}mlynedd") and is_accepted("{before}niwrnod")
  for noun in tagged("noun").filter(can_change) {
    right = changes_when_counted("pum", noun)
    if before == "can " { expect_forms(before, noun, "", right) }
    expect is_accepted(before + letters.mutate(noun.key, right[0]))
  }
}

test "a hundred doesn't excuse a mistake after the preposition gan" {
  before = each("gan ", "a chan ", "Ces i lyfr gan ")
  for noun in tagged("noun").filter(can_change) {
    if noun.word != "blynedd" { expect_forms(before, noun, "", [:soft]) }
  }
}

// Each listed form that has a circumflex, without it. If that's an everyday word too, a phrase that
// uses the word follows.
const bare_spellings = """
  a | ci a chath
  mor | mor dal
  for
  tan | tan yfory
  dan | dan y gwely
  than | a than y bwrdd
  nhan
  can | ers can niwrnod
  gan | am gan mlynedd
  chan | tri chan mlynedd
  nghan
  gwn | hyd y gwn i
  dy | dy gath
  ty
  nhy
  thy
  cwn
  nghwn
  chwn
  dwr
  ddwr
  nwr
  gwr
  wr
  ngwr
  tren
  dren
  nhren
  thren
  pel
  bel
  mhel
  phel
  gem
  em
  ngem
  sian
  """

// If this fails for a new word, see whether it spells another without its circumflex.
test "no everyday word is given a circumflex" {
  rows = Map.of(bare_spellings.lines(), line => line.cut_text(" | "))
  for sense in welsh.dictionary.senses {
    for mutation in Mutation.all {
      whole = letters.mutate(sense.key, mutation)
      if without_circumflex(whole) == whole or not welsh.dictionary.knows(whole) { continue }
      example = rows.get(without_circumflex(whole)) else panic("{whole} isn't in bare_spellings")
      if example is some(text) { expect suggested(text) == [] }
    }
  }
}
