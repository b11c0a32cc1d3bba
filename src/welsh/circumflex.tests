// Each listed word that has a circumflex, when that is left off.
import unicode
import /src/letters { Mutation }
import /src/starter { is_accepted, suggested, welsh }

fn without_circumflex(word: Str) -> Text { unicode.nfd(word).replace("\u{302}", "") }

// These are words as they stand, and also forms of a noun without its circumflex.
const lookalikes = "dy gan dan tan mor can chan than gwn"

test "after any word, each form without its circumflex is corrected as it would be with it" {
  sense = each(welsh.dictionary.senses.filter(one => without_circumflex(one.key) != one.key))
  for mutation in Mutation.all {
    whole = letters.mutate(sense.key, mutation)
    bare = without_circumflex(whole)
    if not welsh.dictionary.knows(whole) or lookalikes.words().has(bare) or bare == "a" { continue }

    for before in welsh.dictionary.senses.map(one => one.word) + ["camel", "ci,"] {
      text = "{before} {whole} coch"
      suggestions = suggested(text)
      expect suggested("{before} {bare} coch")
        == if is_accepted(text) { [text] } else { suggestions }

      // A circumflex that was written is never taken away.
      expect suggestions.all(
        other => unicode.nfd(other).count("\u{302}") == unicode.nfd(text).count("\u{302}")
      )
    }
  }
}

test "after these words, so is a noun that spells another word without its circumflex" {
  before = each("fy", "dy", "ei", "ein", "eich", "eu", "i'w", "y", "yr", "wrth y", "Mae'r")
  after = each("", " coch", " goch", " yn las", " camel")
  for whole in "dŷ gân dân tân môr cân chân thân gŵn".words() {
    // This y may mean "that", as in "y gwn i" and "y dan ni".
    may_be_verb = whole == "gŵn" or (whole == "dân" and after is "" | " camel")
    if may_be_verb and before is "y" | "yr" | "wrth y" { continue }
    text = "{before} {whole}{after}"
    expect suggested("{before} {without_circumflex(whole)}{after}")
      == if is_accepted(text) { [text] } else { suggested(text) }
  }
}

// Each listed form that has a circumflex, without it. If that's an everyday word too, a phrase that
// uses the word follows.
const bare_spellings = """
  a | ci a chath
  mor | mor dal
  for
  tan | tan yfory
  dan | dan y gwely
  than | a than y bwrdd
  nhan
  can | ers can niwrnod
  gan | am gan mlynedd
  chan | tri chan mlynedd
  nghan
  gwn | hyd y gwn i
  dy | dy gath
  ty
  nhy
  thy
  cwn
  nghwn
  chwn
  dwr
  ddwr
  nwr
  gwr
  wr
  ngwr
  tren
  dren
  nhren
  thren
  pel
  bel
  mhel
  phel
  gem
  em
  ngem
  sian
  """

// If this fails for a new word, see whether it spells another without its circumflex.
test "no everyday word is given a circumflex" {
  rows = Map.of(bare_spellings.lines(), line => line.cut_text(" | "))
  for sense in welsh.dictionary.senses {
    for mutation in Mutation.all {
      whole = letters.mutate(sense.key, mutation)
      if without_circumflex(whole) == whole or not welsh.dictionary.knows(whole) { continue }
      example = rows.get(without_circumflex(whole)) else panic("{whole} isn't in bare_spellings")
      if example is some(text) { expect suggested(text) == [] }
    }
  }
}
