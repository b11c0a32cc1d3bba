data FewWords {}

FewWords is Vocabulary {
  fn knows(self, word: Str) -> Bool { word is "'r" | "’r" | "o'r" }
  fn lists_as_title(self, _word: Str) -> Bool { false }
  fn lists_as_cut_short(self, _word: Str) -> Bool { false }
}

fn tokens(phrase: Str) -> List<Token> { split(phrase, FewWords {}) }

fn texts(phrase: Str) -> List<Text> { tokens(phrase).map(token => "{token.span.text(phrase)}") }

fn gaps(phrase: Str) -> List<Gap> { tokens(phrase).map(token => token.gap) }

expect texts("").is_empty()
expect texts(" ei  gath, y tŷ!") == ["ei", "gath", "y", "tŷ"]
expect texts("ty\u{302} bach") == ["ty\u{302}", "bach"]

expect texts("di-waith cath.cymru a@b.c cath2 - ci")
  == ["di-waith", "cath.cymru", "a@b.c", "cath2", "ci"]

expect texts("don't mae 'na") == ["don't", "mae", "'na"]
expect texts("mae'r mae’r 'r o'r") == ["mae", "'r", "mae", "’r", "'r", "o'r"]

expect tokens("🐈 tŷ")[0].span == Span { start: 5, end: 8 }

expect gaps("  ei\u{a0}gath. Ci, ci\nci")
  == [:sentence_start, :space, :sentence_start, :other, :other]

expect gaps("#gath... ddu") == [:other, :other]

expect gaps("beth?! ci.\nci!\" ci")
  == [:sentence_start, :sentence_end, :sentence_end, :sentence_end]

test "a sentence that ends on either side of a skipped word has still ended" {
  ended = each(Gap.sentence_start, Gap.sentence_end)
  plain = each(Gap.space, Gap.other)
  expect plain.after_skipping(ended) == :sentence_end
  expect ended.after_skipping(each(Gap.all)) == ended
  expect plain.after_skipping(each(Gap.space, Gap.other)) == :other
}

test "every letter is in exactly one word" (phrase: Text) {
  in_words = texts(phrase).join("").replace("ʼ", "").char_list().filter(unicode.is_letter)
  expect in_words == phrase.replace("ʼ", "").char_list().filter(unicode.is_letter)
}

test "a word begins with a letter or a digit, after any apostrophe" (phrase: Text) {
  for word in texts(phrase) {
    first = unicode.trim_where(word, is_apostrophe).char_list()[0]
    expect unicode.is_letter(first) or unicode.is_digit(first)
  }
}

test "a combining mark belongs to what it follows, and so is only in a word after a letter" {
  (base, word) = each(("❤", ""), (" ", ""), ("'", ""), ("ci-", "ci"), ("❤\u{fe0f}", ""))
  marks = List
    .filled_by(0xf_0000, code => Char.of(u32(code)))
    .filter_map(c => c)
    .filter(c => unicode.category(c) is :nonspacing_mark)
  for mark in marks {
    expect texts("{base}{mark}fy").join("") == "{word}fy"
    expect texts("ty{mark}{mark}-fy") == ["ty{mark}{mark}-fy"]
  }
}

fn address_texts(phrase: Str) -> List<Text> { addresses(phrase).map(span => "{span.text(phrase)}") }

expect address_texts("@a b# c://d e.f/g (h.i-j/k)!") == ["@a", "b#", "c://d", "e.f/g", "(h.i-j/k)!"]
expect address_texts("a/b c/d.e f:/g h. /i j: //k").is_empty()
expect address_texts("tŷ\u{a0}#tŷ\ntŷ\t@\u{2028}tŷ") == ["#tŷ", "@"]
