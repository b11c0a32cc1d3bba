// Everyday phrases, right and wrong, and words that meet in several rules.
import /src/letters { Mutation }
import /src/starter { is_accepted, suggested }

const right_phrases = """
  Bore da, Siân!
  Nos da
  Croeso i Gymru
  Dw i'n byw yng Nghaerdydd
  Dw i'n dod o Fangor
  Dw i'n hoffi coffi
  Dw i ddim yn siarad Cymraeg
  Mae e'n feddyg
  Mae hi'n braf heddiw
  Mae hi'n oer iawn
  Mae'r bws yn llawn
  Mae gen i gath a chi
  Mae gan y dyn gar coch
  Mae gan Siân ddau frawd a thair chwaer
  Mae yna broblem
  Does dim llaeth
  Rhaid i fi fynd
  Rhaid i Gareth dalu
  Gwelais i gath ddu
  Gwelodd y bachgen geffyl
  Gwelodd ci gath
  Welaist ti'r gêm?
  Chlywais i ddim
  Ni chlywodd
  Mi welais i fo
  Ga i baned o de?
  y ferch fach bert
  y llong fawr
  y ddau gi
  y tair cath
  y prif ddrws
  hen wlad fy nhad
  yr ardd a'r gegin
  ei hafal hi a'i afal e
  ei wal hi
  ein hysgol ni
  eich tad a'n mam
  tri chi a chwe cheffyl
  pum mlynedd
  bob dydd
  te neu goffi
  yn Gymraeg
  ym mhob tref
  yn rhy boeth
  mor dal â choeden
  siop fara
  fy hun
  yn y de
  Mae Dad yn dweud fod Ben yma
  Dw i'n gweld fod y ci yma
  i'w dŷ
  Dw i newydd gael cinio
  Mae hi newydd fynd
  Mae'r car newydd yn dda
  un dau tri pedwar pump
  dau ddeg tri
  dau dri
  ddwy flynedd yn ôl
  dwy flynedd yn ôl
  ddau fis yn ôl
  Mae e'n dod dair gwaith
  Sut ddyn ydy e?
  Sut mae'r teulu?
  Sut dyn ni'n mynd?
  Diolch i Mam
  Sut wyt ti Mam?
  Te i mi diolch
  Rhaid i mi ddiolch
  Beth wyt ti'n wneud?
  Beth wyt ti'n gwneud?
  Beth mae dy dad yn wneud?
  Beth wyt ti wedi wneud?
  Beth dych chi'n hoffi wneud?
  Be dach chi'n wneud?
  Pwy wyt ti'n weld?
  Pa lyfr wyt ti'n ddarllen?
  Faint wyt ti'n dalu?
  Beth mae'r camel yn wneud?
  Beth wyt ti'n gweld mod i'n wneud?
  Dw i'n diolch i chi
  Dw i newydd ddiolch
  Dw i ddim yn gwybod sut diolch i chi
  ers deg mlynedd
  ers deg blynedd
  ddwy awr yn ôl
  bum munud yn ôl
  ddau ddiwrnod yn ôl
  funud yn ôl
  y munud
  y funud
  pum diwrnod
  pum niwrnod
  y tair blynedd
  y ddwy flynedd
  Sut wyt ti bore ma?
  Sut mae o bore ma?
  Sut dych chi prynhawn yma?
  Wela i di bore fory
  Wela i chi mis nesaf
  Wela i chi dydd Llun
  Wela i chi ddydd Llun
  nos Lun
  nos Wener
  dy lun
  nos Sadwrn ddiwethaf
  ym mis Mawrth
  Mae hi'n iau
  Rhaid i'r dyn ma fynd
  Rhaid i ti ddydd Llun fynd
  A phwy wyt ti'n weld?
  I bwy wyt ti'n dalu?
  A pha lyfr wyt ti'n ddarllen?
  ym mha dref
  gyda pwy
  Rhaid i bwy fynd?
  Mae gan bwy gath?
  Rhaid i pwy fynd?
  Rhaid i'r dyn yma fynd
  Mae gan y dyn tal iawn gar
  Beth mae Mr. Jones yn wneud?
  Mae Dr. Wyn yn canu
  Mae Mr Wyn yn canu
  Mae gan Mrs. Jones gath
  Mae'r Dr. Wyn yma
  Rhaid i Ms Mair fynd
  Bore da blant
  Bore da plant
  Da iawn blant
  Barod?
  Parod?
  Mae hefyd gath yma
  Mae hefyd cath yma
  Mae yno gath
  Gwelais i ddoe gath
  cath fach iawn ddu
  ddwy noswaith yn ôl
  ddwy eiliad yn ôl
  ddau eiliad yn ôl
  Mae'n well bore ma na phrynhawn ma.
  Mae gan y ferch hon gath
  Rhaid i'r dyn hwn fynd
  Prynodd Mam a Dad gar
  Rhaid i Mam a Dad fynd
  Mae gan Siân a Tom gi
  Mae gen i ystafell wely fawr
  ystafell fyw fawr
  siop lyfrau dda
  ystafell wely mawr
  Mae'r siop ar y dde
  Trowch i'r dde
  Dw i'n byw yn y de
  can mlynedd
  dau gan mlynedd
  can punt
  Gwn i
  Os gwn i
  a chan
  a than y gwely
  y can mlynedd
  a than mawr
  Mae'r tŷ mor fawr
  dy gath
  ni'n dau
  ni'n dwy
  un mlynedd ar ddeg
  fy ffrind orau
  fy ffrind gorau
  Dw i ddim yn gwybod be wneud
  dau ddeg
  tri deg
  """

// Each line has a mistake, and then every suggestion.
const mistakes = """
  Croeso i Cymru | Croeso i Gymru
  Dw i'n byw yn Bangor | Dw i'n byw ym Mangor
  Dw i'n dod o Llundain | Dw i'n dod o Lundain
  Dw i'n hoffi goffi | Dw i'n hoffi coffi
  Dw i'n ddysgu Cymraeg | Dw i'n dysgu Cymraeg
  Dw i'n meddyg | Dw i'n feddyg
  Dw i dim yn canu | Dw i ddim yn canu
  Mae hi'n fraf | Mae hi'n braf
  Mae'r car yn rad | Mae'r car yn rhad
  Mae gen i cath | Mae gen i gath
  Mae gath yma | Mae cath yma
  Rhaid i ti mynd | Rhaid i ti fynd
  Nos dda | Nos da
  Bore dda | Bore da
  y merch mawr du | y ferch fawr ddu
  y gi | y ci
  y gathod | y cathod
  yr gath | y gath
  fy dad | fy nhad
  dwy cath | dwy gath
  tair gath | tair cath
  ein ysgol | ein hysgol
  te a coffi | te a choffi
  yn Cymraeg | yn Gymraeg
  a'i tad | a'i dad | a'i thad
  yn cath | yng nghath | yn gath
  Dw i newydd cael cinio | Dw i newydd gael cinio
  dau ci | dau gi
  tri ci | tri chi
  Mae ddau gi yma | Mae dau gi yma
  ers ddwy flynedd | ers dwy flynedd
  am dwy flynedd | am ddwy flynedd
  Mae e'n dod dair gwaith mawr | Mae e'n dod tair gwaith mawr | Mae e'n dod dair gwaith fawr
  Mae ddau camel yma | Mae dau camel yma
  ddau camel mis | dau camel mis
  ddwy, flynedd | dwy, flynedd
  ddwy | dwy
  Sut car ydy e? | Sut gar ydy e?
  dy mam | dy fam
  y mam | y fam
  Mae hi'n mam | Mae hi'n fam
  Beth wyt ti'n ngwneud? | Beth wyt ti'n gwneud?
  Pwy sy'n ddod? | Pwy sy'n dod?
  Ble wyt ti'n fyw? | Ble wyt ti'n byw?
  Beth wyt ti'n mynd i gwneud? | Beth wyt ti'n mynd i wneud?
  Rydyn ni'n ddysgu | Rydyn ni'n dysgu
  Helo, wyt ti'n ddod? | Helo, wyt ti'n dod?
  Beth? Dw i'n ddod. | Beth? Dw i'n dod.
  hen diolch | hen ddiolch
  am y ddiolch | am y diolch
  Te i mi niolch | Te i mi ddiolch
  deg flynedd | deg mlynedd
  dau munud | dau funud
  ers ddwy awr | ers dwy awr
  deg ddiwrnod | deg diwrnod | teg ddiwrnod
  y dair blynedd | y tair blynedd
  Ces i bore da | Ces i fore da
  o dydd Llun i dydd Gwener | o ddydd Llun i ddydd Gwener
  Wela i chi nydd Llun | Wela i chi ddydd Llun
  o ba gwlad | o ba wlad
  ym mha tref | ym mha dref
  A phwy sy'n ddod? | A phwy sy'n dod?
  Mae Mr. Jones yn ddod | Mae Mr. Jones yn dod
  Mae gan Mr Jones êm | Mae gan Mr Jones gêm
  Beth ydy hwn, Tom. Dw i'n ddod. | Beth ydy hwn, Tom. Dw i'n dod.
  Pwy ydy'r Dr? Dw i'n ddod. | Pwy ydy'r Dr? Dw i'n dod.
  bore goffi | bore coffi
  Dw i'n parod | Dw i'n barod
  cath fach iawn du | cath fach iawn ddu
  ci bach iawn ddu | ci bach iawn du
  Mae hefyd nghath yma | Mae hefyd cath yma
  cath fach iawn goffi | cath fach iawn coffi
  ers ddwy eiliad | ers dwy eiliad
  Mae gen i gi a gath | Mae gen i gi a chath
  Mae'r dyn hwn yn fynd | Mae'r dyn hwn yn mynd
  llyfr plant dda | llyfr plant da
  y gath fach du | y gath fach ddu
  Mae gan Siân gi ddu | Mae gan Siân gi du
  Mae gen i gwn | Mae gen i gŵn
  fy can | fy nghân
  Mae gan Siân gwn | Mae gan Siân gŵn
  y mor mawr | y môr mawr
  y tan coch | y tân coch
  Mae'r mor yn las | Mae'r môr yn las
  wrth y tan | wrth y tân
  y can | y gân
  un blynedd | un flynedd
  dau deg | dau ddeg
  """

// Each everyday phrase, right or wrong.
pub fn everyday_phrases() -> List<Text> {
  (right_phrases.lines() + mistakes.lines()).map(line => "{line.cut_text(" | ").0}")
}

test "good Welsh is accepted" { expect suggested(each(right_phrases.lines())) == [] }

// These are kept apart from the phrases above, which other tests put in single quotes.
test "good Welsh that has shortened words is accepted" {
  text = each(
    "Sut wyt ti bore 'ma?",
    "Sut wyt ti bore'ma?",
    "Dw i 'di mynd a ma' hi'n dod",
    "Ma na broblem",
    "'Ma na broblem'",
    "Ma 'nhad yn dod",
  )
  expect is_accepted(text)
}

expect suggested("Ma nhad yn dod") == ["Ma tad yn dod"]

test "a common mistake gets just the right suggestions" {
  parts = each(mistakes.lines()).split_text(" | ").map(part => "{part}")
  expect suggested(parts[0]) == parts[1..]
}

// These words meet in the rules for numbers, names, thanks, questions, times, titles and adverbs,
// and many have several senses.
type Everyday =
  | am
  | i
  | y
  | un
  | dau
  | tri
  | tair
  | deg
  | gwaith
  | mis
  | mawr
  | mam
  | sut
  | newydd
  | dal
  | diolch
  | munud
  | diwrnod
  | blynedd
  | beth
  | sy
  | yn
  | bod
  | chi
  | dydd
  | llun
  | ma
  | diwethaf
  | phwy
  | ba
  | dr
  | da
  | iawn
  | plant
  | hefyd

test "a suggestion is accepted where several rules meet" (words: List<(Everyday, Mutation)>) {
  text = words.map(((word, mutation)) => letters.mutate(word.name, mutation)).join(" ")
  for suggestion in suggested(text) { expect is_accepted(suggestion) }
}
