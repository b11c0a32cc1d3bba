// What changes a number, and what a number changes.
import /src/dictionary { Sense }
import /src/letters { Mutation }
import /src/starter { is_accepted, suggested }
import ./helpers { can_change, expect_forms, numbers, sense_of, tagged }

const one_to_nine = "un dau dwy tri tair pedwar pedair pum pump chwe chwech saith wyth naw"

const units_of_time = "dydd wythnos mis blwyddyn blynedd gwaith awr munud diwrnod noswaith eiliad"

// What a number does to a masculine noun.
table change_after(number: Str) -> Mutation {
  "dau" or "dwy"  => :soft
  "tri" or "chwe" => :aspirate
  else            => :radical
}

// The forms that a number gives a noun. Any other is corrected to the first.
fn changes_when_counted(number: Str, noun: Sense) -> List<Mutation> {
  softens_after_un = noun.tags.has("feminine") and noun.letter is not :ll | :rh
  match (number, noun.word[..]) {
    ("pum" | "saith" | "wyth" | "naw", "blynedd") => [:nasal]
    ("deg", "blynedd") => [:nasal, :radical]
    ("pum" | "saith" | "wyth" | "naw" | "deg", "diwrnod") => [:radical, :nasal]
    ("un", _) if softens_after_un => [:soft]
    else => [change_after(number)]
  }
}

// A noun as it's written after a number.
fn counted(number: Str, noun: Sense) -> Text {
  if not can_change(noun) { return noun.key }
  letters.mutate(noun.key, changes_when_counted(number, noun)[0])
}

test "one to nine may stay as they are after any number, and still change their noun" {
  first = each(numbers())
  for second in one_to_nine.words() {
    number = sense_of(second)
    var right: List<Mutation> = [change_after(first), :radical]
    if first == "un" and not number.tags.has("keeps") { right.push(:soft) }
    expect_forms("{first} ", number, "", right)
    expect_forms("{first} {second} ", sense_of("ceffyl"), "", [change_after(second)])
  }
}

test "after ni'n any number may stay as it is, but no other word, and not after another pronoun" {
  before = each("", "Dyn ", "Rhaid i ", "Gwelodd ni, ac mae ")
  for sense in tagged("numeral") + tagged("noun") + tagged("adjective") {
    if not can_change(sense) { continue }
    if sense.tags.has("numeral") {
      expect_forms("{before}ni'n ", sense, "", [:soft, :radical])
      expect_forms("{before}hi'n ", sense, "", [:soft])
    } else {
      expect is_accepted("{before}ni'n {sense.word}") == is_accepted("{before}hi'n {sense.word}")
    }
  }
}

// Unlike `expect_forms`, this makes no exception for a form that could be another word.
test "a number that has to soften isn't excused by another word that it looks like" {
  before = each("dau", "dwy", "am", "un ar", "dros", "heb")
  for number in numbers() {
    soft = letters.mutate(number, :soft)
    is_counting = before is "dau" | "dwy" and one_to_nine.words().has(number)
    if soft == number or is_counting { continue }
    for after in ["", " un", " o blant"] {
      expect suggested("{before} {number}{after}") == ["{before} {soft}{after}"]
    }
  }
}

test "the article decides a number's form before every noun, wherever the phrase stands" {
  before = each("y ", "Mae'r ", "dros y ", "Gwelodd y ")
  number = sense_of(each(numbers()))
  right: List<Mutation> = match number.word {
    "un" | "wyth" => return  // These can't soften, and come after yr.
    "dau" | "dwy" => [:soft]
    "tair" | "pedwar" | "pedair" | "pum" | "naw" => [:radical]
    else => [:radical, :soft]
  }

  for noun in tagged("noun").filter(can_change) {
    expect_forms(before, number, " {counted(number.word, noun)}", right)
  }
}

test "a number may soften by itself before a unit of time, and before no other noun" {
  before = each("", "Mae e'n dod ")
  number = sense_of(each(numbers()))
  for noun in tagged("noun") {
    if noun.word == "Mam" { continue }  // After a number, it's the noun mam.
    right: List<Mutation> = if units_of_time.words().has(noun.word) {
      [:radical, :soft]
    } else {
      [:radical]
    }

    expect_forms(before, number, " {counted(number.word, noun)}", right)
  }
}

test "a word that decides a number's form still does before a unit of time" {
  (before, right) = each(
    ("am ", Mutation.soft),
    ("Gwelais i ", Mutation.soft),
    ("ers ", Mutation.radical),
    ("pob ", Mutation.radical),
    ("tua ", Mutation.aspirate),
    ("fy ", Mutation.nasal),
  )
  for number in tagged("numeral").filter(can_change) {
    for unit in units_of_time.words() {
      expect_forms(before, number, " {counted(number.word, sense_of(unit))}", [right])
    }
  }
}

test "blynedd and diwrnod have just the right forms after every number" {
  number = each(numbers())
  noun = sense_of(each("blynedd", "diwrnod"))
  var right = changes_when_counted(number, noun)

  // These numbers decide nothing, so diwrnod may soften by itself to say when, as mis may.
  if noun.word == "diwrnod" and number is "tri" | "chwe" | "pump" | "chwech" { right.push(:soft) }

  // Deg by itself could also be a mistake for teg, as an example in everyday.tests shows.
  before = if number == "deg" and noun.word == "diwrnod" { "am ddeg " } else { "{number} " }
  expect_forms(before, noun, "", right)
}

test "blynedd may take a nasal mutation after the un of any larger number, and only there" {
  before = each("un ", "ers un ", "am un ")
  for rest in [" ar ddeg", " ar bymtheg", " ar hugain", " ar ddeg ar hugain"] {
    expect_forms(before, sense_of("blynedd"), rest, [:soft, :nasal])
    expect_forms(before, sense_of("blwyddyn"), rest, [:soft])
  }

  for rest in ["", " hir", " yn ôl", ", ar ddeg"] {
    expect_forms(before, sense_of("blynedd"), rest, [:soft])
  }
}

test "a hundred is accepted in each of its forms, and changes only blynedd and diwrnod" {
  before = each("can ", "dau gan ", "tri chan ")
  expect is_accepted("{before}mlynedd") and is_accepted("{before}niwrnod")
  for noun in tagged("noun").filter(can_change) {
    right = changes_when_counted("pum", noun)
    if before == "can " { expect_forms(before, noun, "", right) }
    expect is_accepted(before + letters.mutate(noun.key, right[0]))
  }
}

test "a hundred doesn't excuse a mistake after the preposition gan" {
  before = each("gan ", "a chan ", "Ces i lyfr gan ")
  for noun in tagged("noun").filter(can_change) {
    if noun.word != "blynedd" { expect_forms(before, noun, "", [:soft]) }
  }
}
