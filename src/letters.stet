// The Welsh alphabet, and how a word's first letter changes.
import unicode

pub type Letter =
  | a
  | b
  | c
  | ch
  | d
  | dd
  | e
  | f
  | ff
  | g
  | ng
  | h
  | i
  | j
  | l
  | ll
  | m
  | n
  | o
  | p
  | ph
  | r
  | rh
  | s
  | t
  | th
  | u
  | w
  | y
  | foreign

// `radical` is the form in the dictionary, and `h` puts an h before a vowel.
pub type Mutation = radical | soft | nasal | aspirate | h

const two_letter_letters: List<Letter> = [:ch, :dd, :ff, :ng, :ll, :ph, :rh, :th]

fn Letter.is_vowel(self) -> Bool { self is :a | :e | :i | :o | :u | :w | :y }

// What a mutation puts in place of a consonant, or none if it leaves that letter alone.
table mutated_consonant(letter: Letter, mutation: Mutation) -> Str? {
  :p  | :soft     => "b"
  :t  | :soft     => "d"
  :c  | :soft     => "g"
  :b  | :soft     => "f"
  :d  | :soft     => "dd"
  :g  | :soft     => ""
  :m  | :soft     => "f"
  :ll | :soft     => "l"
  :rh | :soft     => "r"
  :p  | :nasal    => "mh"
  :t  | :nasal    => "nh"
  :c  | :nasal    => "ngh"
  :b  | :nasal    => "m"
  :d  | :nasal    => "n"
  :g  | :nasal    => "ng"
  :p  | :aspirate => "ph"
  :t  | :aspirate => "th"
  :c  | :aspirate => "ch"
  _   | _         => none
}

// All that keyboards give for an apostrophe.
pub fn is_apostrophe(c: Char) -> Bool { c is '\'' | '’' | '‘' | '‛' | 'ʼ' | '´' | '`' | '′' | '＇' }

// The form in which words are compared, whatever their capitals, accents' encoding or apostrophes.
pub fn key(word: Str) -> Text {
  var plain = ""
  for c in unicode.nfc(unicode.lower(word)).chars {
    plain.push_char(if is_apostrophe(c) { '\'' } else { c })
  }

  plain
}

// If a word's key begins with a two-letter letter, `letter` is that one and not its first half.
pub spec fn is_whole_letter(word: Str, letter: Letter) -> Bool {
  (letter is :ch) == word.starts_with("ch")
    and (letter is :dd) == word.starts_with("dd")
    and (letter is :ff) == word.starts_with("ff")
    and (letter is :ng) == word.starts_with("ng")
    and (letter is :ll) == word.starts_with("ll")
    and (letter is :ph) == word.starts_with("ph")
    and (letter is :rh) == word.starts_with("rh")
    and (letter is :th) == word.starts_with("th")
}

// Takes a word's key. A vowel with an accent counts as that vowel.
pub fn first_letter(word: Str) -> Letter {
  claim is_whole_letter(word, result)

  for letter in two_letter_letters {
    if word.starts_with(letter.name) { return letter }
  }

  if Letter.from_name(word.first_bytes(1)) is some(letter) { return letter }
  unaccented = Letter.from_name(unicode.nfd(word).first_bytes(1)) else return :foreign
  if unaccented.is_vowel() { unaccented } else { :foreign }
}

// Returns `mutation` if it would show on this letter, and otherwise :radical.
pub fn effect(letter: Letter, mutation: Mutation) -> Mutation {
  shows = if mutation is :h {
    letter.is_vowel()
  } else {
    mutated_consonant(letter, mutation) is not none
  }

  if shows { mutation } else { :radical }
}

// The part of a word that differs between its forms, in the form that `mutation` gives it. A vowel
// is never replaced, so it isn't in that part.
fn initial(letter: Letter, mutation: Mutation) -> Str {
  if letter.is_vowel() {
    return if mutation is :h { "h" } else { "" }
  }

  if letter is :foreign { return "" }
  mutated_consonant(letter, mutation) else letter.name
}

// Takes the key of a dictionary form, and returns the key of its mutated form.
pub fn mutate(word: Str, mutation: Mutation) -> Text {
  // A two-letter letter changes as a whole, or not at all.
  claim if word.starts_with("ch")
      or word.starts_with("dd")
      or word.starts_with("ff")
      or word.starts_with("ng")
      or word.starts_with("ph")
      or word.starts_with("th") {
    result == word
  }

  claim if word.starts_with("ll") {
    result.bytes == if mutation is :soft { word.bytes[1..] } else { word.bytes }
  }

  claim if word.starts_with("rh") {
    result.bytes == if mutation is :soft { ['r'] + word.bytes[2..] } else { word.bytes }
  }

  letter = first_letter(word)
  initial(letter, mutation) + word[initial(letter, :radical).size..]
}

// The letter that a word begins with, once it's mutated.
pub fn first_letter_after(word: Str, mutation: Mutation) -> Letter {
  first_letter(mutate(word, mutation))
}

fn with_first_char(word: Str, change: fn(Char) -> Char) -> Text {
  (first, size) = word.bytes.decode_char(0) else return ""
  "{change(first)}{word[size..]}"
}

pub fn is_all_capitals(word: Str) -> Bool {
  word.char_list().count(unicode.is_upper) > 1 and not word.char_list().any(unicode.is_lower)
}

fn is_capitalized(word: Str) -> Bool {
  word.char_list().first() is some(first) and unicode.is_upper(first)
}

// Gives `word` the capitals that `written` has: all, the first, or none.
pub fn capitalized_like(written: Str, word: Str) -> Text {
  if is_all_capitals(written) { return unicode.upper(word) }
  if is_capitalized(written) { with_first_char(word, unicode.upper_char) } else { word }
}

// The two are the same, except perhaps for the case of the first character.
spec fn is_recased(before: [u8], after: [u8]) -> Bool {
  after == before
    or before.size <= 1 << 48
      and before.decode_char(0) is some((first, size))
      and (after == "{unicode.lower_char(first)}".bytes + before[size..]
        or after == "{unicode.upper_char(first)}".bytes + before[size..])
}

// `after` has `start`, in either case, in place of the first `size` bytes of `before`.
spec fn is_swapped(before: [u8], size: Int, start: [u8], after: [u8]) -> Bool {
  0 <= size <= before.size
    and start.size <= after.size
    and every at in 0..start.size { after[at].lower_ascii() == start[at] }
    and is_recased(before[size..], after[start.size..])
}

pub spec fn changes_only_initial(
  letter: Letter,
  written: Str,
  from: Mutation,
  replacement: Str,
  to: Mutation,
) -> Bool {
  is_swapped(written, initial(letter, from).size, initial(letter, to), replacement)
}

// A two-letter letter changes as a whole, or not at all, when `written` becomes `replacement`.
pub spec fn keeps_whole(
  letter: Letter,
  written: Str,
  from: Mutation,
  replacement: Str,
  to: Mutation,
) -> Bool {
  size = if from is :soft { 1 } else { 2 }
  match letter {
    :ch | :dd | :ff | :ng | :ph | :th => is_swapped(written, 2, letter.name, replacement)
    :ll => is_swapped(written, size, if to is :soft { "l" } else { "ll" }, replacement)
    :rh => is_swapped(written, size, if to is :soft { "r" } else { "rh" }, replacement)
    else => true
  }
}

// Whether a capital is kept on the letter after the one that changes, as in "tŶ" or "TRên".
//
// Putting back a circumflex has to keep it, since that correction promises to keep every capital. A
// mutation alone makes no such promise, and lowers it unless the whole word is in capitals.
pub type SecondCapital = kept | lowered

// Gives a new start to a word, in the case that `written` begins with.
fn start_like(written: Str, start: Str) -> Text {
  claim result.size == start.size
    and every at in 0..start.size { result[at].lower_ascii() == start[at].lower_ascii() }

  if is_all_capitals(written) { return start.upper_ascii() }
  if start.is_empty() or not is_capitalized(written) { return start }
  start[..1].upper_ascii() + start[1..]
}

// What follows the new start. `rest` is what followed the old one, in `written`.
fn rest_after(start: Str, written: Str, rest: Str, second: SecondCapital) -> Text {
  claim is_recased(rest, result)

  // If the word had no start to replace, its capital is the whole word's, and moves to the new one.
  has_own_capital = rest.size < written.size and is_capitalized(rest)
  if is_all_capitals(written) or (has_own_capital and second is :kept) { return rest }
  if start.is_empty() and is_capitalized(written) {
    with_first_char(rest, unicode.upper_char)
  } else {
    with_first_char(rest, unicode.lower_char)
  }
}

// Changes a word from one of its forms to another, and keeps the rest of it as it was written.
// `letter` begins its dictionary form.
pub fn remutate(
  written: Str,
  letter: Letter,
  from: Mutation,
  to: Mutation,
  second: SecondCapital = :lowered,
) -> Text {
  claim changes_only_initial(letter, written, from, result, to)
  claim keeps_whole(letter, written, from, result, to)

  start = initial(letter, to)
  rest = written[initial(letter, from).size..]
  start_like(written, start) + rest_after(start, written, rest, second)
}
