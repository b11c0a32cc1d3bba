// Finds the words in a learner's text. The text is never rewritten, so a position here is always a
// position in what was sent.
import unicode
import ./letters { is_apostrophe }

// What comes between a word and the one before it. With :sentence_end, a sentence has ended there,
// but the word may not be the first of the next. With :title, it's straight after a title.
pub type Gap = sentence_start | space | sentence_end | title | other

// What comes before a word, if the word before it is skipped. `skipped` is the gap before that one.
pub fn Gap.after_skipping(self, skipped: Gap) -> Gap {
  match (skipped, self) {
    (_, :sentence_start) => :sentence_start
    (:sentence_start | :sentence_end, _) | (_, :sentence_end) => :sentence_end
    else => :other
  }
}

// `start` and `end` count bytes, and `end` is just past the word.
pub data Span { start: Size, end: Size } where start < end

pub data Token { span: Span, gap: Gap }

// What splitting a phrase has to know about the tutors' words. Each is asked of a word as it was
// written, without any dot or apostrophe after it.
pub trait Vocabulary {
  knows(self, word: Str) -> Bool
  lists_as_title(self, word: Str) -> Bool
  lists_as_cut_short(self, word: Str) -> Bool
}

pub fn Span.text(self, phrase: Str) -> Str { phrase[@start..@end] }

pub fn Span.touches_any(self, others: [Span]) -> Bool {
  claim result == any other in others { other.start < @end and @start < other.end }

  others.any(other => other.start < @end and @start < other.end)
}

pub fn starts_with_apostrophe(text: Str) -> Bool {
  text.bytes.decode_char(0) is some((first, _)) and is_apostrophe(first)
}

pub fn ends_with_apostrophe(text: Str) -> Bool {
  not unicode.split_suffix_where(text, is_apostrophe).1.is_empty()
}

// Unicode counts ʼ as a letter.
fn is_letter_or_digit(c: Char) -> Bool {
  (unicode.is_letter(c) or unicode.is_digit(c)) and not is_apostrophe(c)
}

// These hold a word such as di-waith or cath.cymru together, so that a piece of it isn't checked.
fn is_joiner(c: Char) -> Bool {
  c is '-' | '‐' | '‑' | '.' | '@' | '_' or unicode.category(c) is :format
}

// Chat tools quote with backticks, so one is only an apostrophe inside a word.
fn is_outer_apostrophe(c: Char) -> Bool { is_apostrophe(c) and c != '`' }

// `has_begun` says whether the character before `c` is in a word.
fn is_in_word(has_begun: Bool, c: Char, after: Char) -> Bool {
  if is_letter_or_digit(c) { return true }

  // A mark belongs to what it follows. It may be an accent, or the selector that ends an emoji.
  if unicode.category(c) is :nonspacing_mark { return has_begun }
  if not is_letter_or_digit(after) { return false }
  if has_begun { is_apostrophe(c) or is_joiner(c) } else { is_outer_apostrophe(c) }
}

fn is_space(c: Char) -> Bool { c == '\t' or unicode.category(c) is :space_separator }

fn gap_of(between: Str, is_first: Bool) -> Gap {
  (mark, spaces) = unicode.split_suffix_where(between, is_space)
  if mark.is_empty() {
    return if is_first { :sentence_start } else { :space }
  }

  if mark is "." | "?" | "!" and not spaces.is_empty() { return :sentence_start }

  // Several dots are a pause.
  if mark.has('?') or mark.has('!') or mark.count(".") == 1 { :sentence_end } else { :other }
}

// A title may be written without its dot, and may open a quote.
pub fn is_title(word: Str, known: any Vocabulary) -> Bool {
  may_open_quote = starts_with_apostrophe(word) and not known.knows(word)
  known.lists_as_title(if may_open_quote { unicode.trim_where(word, is_apostrophe) } else { word })
}

// The title's own dot isn't part of the gap.
fn gap_after_title(between: Str) -> Gap {
  rest = if between.starts_with("..") { between } else { between.trim_prefix(".") }
  gap = gap_of(rest, is_first: false)
  if gap is :space { :title } else { gap }
}

fn word_spans(phrase: Str) -> List<Span> {
  // With a space at the end, every word is followed by something that isn't part of it.
  chars = unicode.char_indices(phrase).list() + [(phrase.size, ' ')]
  var spans = List<Span>(), word_start: Size? = none
  for index, (at, c) in chars {
    after = if index + 1 < chars.size { chars[index + 1].1 } else { ' ' }
    if is_in_word(word_start is not none, c, after) {
      word_start = word_start else at
    } else if word_start.take() is some(start) {
      spans.push(Span { start, end: at })
    }
  }

  spans
}

pub fn is_one_word(text: Str) -> Bool { word_spans(text) is [span] and span.text(text) == text }

// Whether text that has no spaces in it is a link, a mention or the like.
pub fn is_address(text: Str) -> Bool {
  text.has('@')
    or text.has('#')
    or text.contains("://")
    or (text.cut('.').1 is some(after_dot) and after_dot.has('/'))
}

// Each address reaches from one space or line break to the next.
pub fn addresses(phrase: Str) -> List<Span> {
  var spans = List<Span>(), start = 0
  for (at, c) in unicode.char_indices(phrase).list() + [(phrase.size, ' ')] {
    if not c.is_space() { continue }
    if is_address(phrase[start..at]) { spans.push(Span { start, end: at }) }
    start = at + c.utf8_size()
  }

  spans
}

// Where a known word such as the 'r of "mae'r" begins, if one ends this word.
fn contraction_start(word: Str, known: any Vocabulary) -> Size? {
  (at, _) = try unicode.char_indices(word).list().last_where(((_, c)) => is_apostrophe(c))
  if at > 0 and not known.knows(word) and known.knows(word[at..]) { at } else { none }
}

// Whether an apostrophe after this word could stand for missing letters.
fn may_be_cut_short(word: Str, known: any Vocabulary) -> Bool {
  bare = unicode.trim_where(word, is_apostrophe)
  if known.knows(bare) {
    known.lists_as_cut_short(bare)
  } else {
    contraction_start(word, known) is none
  }
}

// Leaves an opening quote out of its word. An apostrophe may instead stand for missing letters, as
// in "dw i 'di mynd adre'", and reading that di as the pronoun would spoil good Welsh. So it's only
// taken for a quote if a later one surely closes a quote, and no other could have opened that.
fn drop_opening_quotes(edit spans: List<Span>, phrase: Str, known: any Vocabulary) {
  var openings = List<Size>()
  for (at, c) in unicode.char_indices(phrase) {
    if not is_outer_apostrophe(c) or spans.any(span => span.start < at < span.end) { continue }
    follows_space = phrase[..at].char_list().last()?.is_space() else true
    if follows_space or spans.any(span => span.start == at) {
      openings.push(at)
      continue
    }

    if spans.first_where(span => span.end == at) is some(last)
        and may_be_cut_short(last.text(phrase), known) {
      continue
    }

    if openings is [quote]
        and edit spans.first_where(span => span.start == quote) is some(first)
        and not known.knows(first.text(phrase)) {
      first.start += unicode.split_prefix_where(first.text(phrase), is_apostrophe).0.size
    }

    openings.clear()
  }
}

pub fn split(phrase: Str, known: any Vocabulary) -> List<Token> {
  claim every later, token in result {
    every other in result[..later] { other.span.end <= token.span.start }
  }

  var spans = word_spans(phrase)
  drop_opening_quotes(edit spans, phrase, known)
  var tokens = List<Token>(), done = 0
  for span in spans {
    invariant every token in tokens { token.span.end <= done }

    between = phrase[done..span.start]
    follows_title = tokens.last() is some(last) and is_title(last.span.text(phrase), known)
    gap = if follows_title { gap_after_title(between) } else { gap_of(between, tokens.is_empty()) }
    if contraction_start(span.text(phrase), known) is some(at) {
      tokens.push(Token { span: Span { start: span.start, end: span.start + at }, gap })
      tokens.push(Token { span: Span { start: span.start + at, end: span.end }, gap: :space })
    } else {
      tokens.push(Token { span, gap })
    }

    done = span.end
  }

  tokens
}
