expect bare_keys("tŷ") == ["ty"]
expect bare_keys("âêîôûŵŷ").has("aeiouwy")
expect Set.of(bare_keys("tŷ-dŵr")) == Set.of(["ty-dŵr", "tŷ-dwr", "ty-dwr"])
expect bare_keys("cath").is_empty() and bare_keys("tý").is_empty() and bare_keys("ĉấ").is_empty()

test "a circumflex is put back as one character, and the rest stays as it was typed" {
  (written, key, whole) = each(
    ("tren", "trên", "trên"),
    ("TrEn", "trên", "TrÊn"),
    ("aeiouwy", "âêîôûŵŷ", "âêîôûŵŷ"),
    ("AEIOUWY", "âêîôûŵŷ", "ÂÊÎÔÛŴŶ"),
    ("tatan", "tatân", "tatân"),
    ("a’r", "â'r", "â’r"),
    ("ty\u{302}-dwr", "tŷ-dŵr", "ty\u{302}-dŵr"),
    ("Ty-Dw\u{302}r", "tŷ-dŵr", "Tŷ-Dw\u{302}r"),
    ("de\u{301}e\u{308}e", "déëê", "de\u{301}e\u{308}ê"),
    ("al\u{304}\u{323}", "âḹ", "âl\u{304}\u{323}"),
    ("İa", "i\u{307}â", "İâ"),
  )
  expect put_back(written, key) == whole
}

expect corrected("ty", "tŷ", :t, :radical, :nasal) == "nhŷ"
expect corrected("Gwr", "gŵr", :g, :radical, :soft) == "Ŵr"
expect corrected("Wr", "ŵr", :g, :soft, :nasal) == "Ngŵr"
expect corrected("OL", "ôl", :o, :radical, :h) == "HÔL"
expect corrected("tY", "tŷ", :t, :radical, :nasal) == "nhŶ"
expect corrected("TRen", "trên", :t, :radical, :soft) == "DRên"
expect corrected("NGwr", "ngŵr", :g, :nasal, :nasal) == "NGŵr"

test "a learner is told to write just the form that the dictionary has, in their own capitals" {
  word = each(Letter.all).name + each("ân", "lôn", "ŵrŷ")
  model = each("aa", "Aa", "AA")
  for from in Mutation.all {
    key = letters.mutate(word, from)
    for bare in bare_keys(key) {
      written = letters.capitalized_like(model, bare)
      for to in Mutation.all {
        expect corrected(written, key, letters.first_letter(word), from, to)
          == letters.capitalized_like(model, letters.mutate(word, to))
      }
    }
  }
}

// A letter of a listed word, and how a learner types it.
table Typed    | listed: Str | written: Str | put_back: Str {
  plain        | "a"         | "a"          | "a"
  capital      | "e"         | "E"          | "E"
  consonant    | "n"         | "N"          | "N"
  bare         | "â"         | "a"          | "â"
  bare_capital | "ŵ"         | "W"          | "Ŵ"
  joined       | "ŷ"         | "ŷ"          | "ŷ"
  apart        | "ô"         | "O\u{302}"   | "O\u{302}"
  acute        | "á"         | "a\u{301}"   | "a\u{301}"
  apostrophe   | "'"         | "’"          | "’"
}

test "only the missing circumflexes and the first letter change" (rest: List<Typed>) {
  written = "t" + rest.map(typed => typed.written).join("")
  key = "t" + rest.map(typed => typed.listed).join("")
  (to, start) = each((Mutation.radical, "t"), (Mutation.soft, "d"), (Mutation.nasal, "nh"))
  expect corrected(written, key, :t, :radical, to)
    == start + rest.map(typed => typed.put_back).join("")
}
