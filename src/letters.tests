fn forms(word: Str) -> Text {
  Mutation.all.map(mutation => mutate(word, mutation)).join(" ")
}

// In each line, the forms are radical, soft, nasal, aspirate and h.
expect forms("pen") == "pen ben mhen phen pen"
expect forms("tad") == "tad dad nhad thad tad"
expect forms("cath") == "cath gath nghath chath cath"
expect forms("brawd") == "brawd frawd mrawd brawd brawd"
expect forms("dant") == "dant ddant nant dant dant"
expect forms("gardd") == "gardd ardd ngardd gardd gardd"
expect forms("mam") == "mam fam mam mam mam"
expect forms("llaw") == "llaw law llaw llaw llaw"
expect forms("rhaw") == "rhaw raw rhaw rhaw rhaw"
expect forms("afal") == "afal afal afal afal hafal"
expect forms("ôl") == "ôl ôl ôl ôl hôl"

test "a word never changes if its first letter has no mutations" {
  word =
    each("chwaer", "ddoe", "ffordd", "phan", "theatr", "ngeni", "lamp", "radio", "ça", "'r", "")
  expect mutate(word, each(Mutation.all)) == word
}

test "a mutation has an effect just when it changes the word" {
  word = "{each(Letter.all).name}a"
  mutation = each(Mutation.all)
  expect (effect(first_letter(word), mutation) is :radical) == (mutate(word, mutation) == word)
}

expect first_letter("llaw") == :ll and first_letter("law") == :l and first_letter("ŵy") == :w
expect key("TY\u{302}") == "tŷ" and key("’R") == "'r"

expect remutate("Caerdydd", :c, :radical, :nasal) == "Nghaerdydd"
expect remutate("GAERDYDD", :c, :soft, :nasal) == "NGHAERDYDD"
expect remutate("Gwynedd", :g, :radical, :soft) == "Wynedd"
expect remutate("Ardd", :g, :soft, :radical) == "Gardd"
expect remutate("Ôl", :o, :radical, :h) == "Hôl"
expect remutate("LLanelli", :ll, :radical, :soft) == "Lanelli"
expect remutate("Pen-y-Bont", :p, :radical, :soft) == "Ben-y-Bont"
expect remutate("ty\u{302}", :t, :radical, :soft) == "dy\u{302}"

test "a learner is told to write just the form that the dictionary has, in their own capitals" {
  word = each(Letter.all).name + each("an", "ân", "lan", "rn")
  model = each("aa", "Aa", "AA")
  for from in Mutation.all {
    for to in Mutation.all {
      written = capitalized_like(model, mutate(word, from))
      expect remutate(written, first_letter(word), from, to)
        == capitalized_like(model, mutate(word, to))
    }
  }
}
