// Leaves the circumflex, the to bach, off a word, and puts it back.
import ./letters { Letter, Mutation }

// Any other character stays as it is.
table with_circumflex(c: Char) -> Char {
  'a'  => 'â'
  'e'  => 'ê'
  'i'  => 'î'
  'o'  => 'ô'
  'u'  => 'û'
  'w'  => 'ŵ'
  'y'  => 'ŷ'
  'A'  => 'Â'
  'E'  => 'Ê'
  'I'  => 'Î'
  'O'  => 'Ô'
  'U'  => 'Û'
  'W'  => 'Ŵ'
  'Y'  => 'Ŷ'
  else => c
}

const vowels = "aeiouwy"

// Each way to write a word's key with one or more of its circumflexes left off.
pub fn bare_keys(key: Str) -> List<Text> {
  var keys: List<Text> = [""]
  for c in key.chars {
    bare: List<Text> = match vowels.char_list().first_where(vowel => with_circumflex(vowel) == c) {
      some(vowel) => keys.map(start => "{start}{vowel}")
      none => []
    }

    keys = keys.map(start => "{start}{c}") + bare
  }

  keys[1..]
}

spec fn gains_circumflex(before: Char, after: Char) -> Bool {
  (before, after) is ('a', 'â')
    | ('e', 'ê')
    | ('i', 'î')
    | ('o', 'ô')
    | ('u', 'û')
    | ('w', 'ŵ')
    | ('y', 'ŷ')
    | ('A', 'Â')
    | ('E', 'Ê')
    | ('I', 'Î')
    | ('O', 'Ô')
    | ('U', 'Û')
    | ('W', 'Ŵ')
    | ('Y', 'Ŷ')
}

// Each character stays, or gains a circumflex. So no capital, accent or circumflex is lost.
spec fn only_adds_circumflexes(written: Str, whole: Str) -> Bool {
  opaque
  (before, after) = (written.char_list(), whole.char_list())
  after.size == before.size
    and every at, c in before { after[at] == c or gains_circumflex(c, after[at]) }
}

// `replacement` is `written` with circumflexes added, and no other change but this mutation.
pub spec fn is_faithful(
  letter: Letter,
  written: Str,
  from: Mutation,
  replacement: Str,
  to: Mutation,
) -> Bool {
  opaque
  any whole: Str {
    only_adds_circumflexes(written, whole)
      and if from == to {
        replacement == whole
      } else {
        letters.changes_only_initial(letter, whole, from, replacement, to)
          and letters.keeps_whole(letter, whole, from, replacement, to)
      }
  }
}

// `written` is a word that has one of the `bare_keys` of `key`.
fn put_back(written: Str, key: Str) -> Text {
  claim only_adds_circumflexes(written, result)

  (has, needs) = (letters.key(written).char_list(), key.char_list())
  chars = written.char_list()
  Text.from_chars(List.filled_by(chars.size, at => {
    if with_circumflex(chars[at]) == chars[at] { return chars[at] }

    // An accent that was typed as a character of its own may not be one in the key.
    place = letters.key(Text.from_chars(chars[..at])).char_count()
    if has[place] == needs[place] { chars[at] } else { with_circumflex(chars[at]) }
  }))
}

// Gives a word the circumflexes that `key` has, and changes it from that form to another. `letter`
// begins its dictionary form.
pub fn corrected(written: Str, key: Str, letter: Letter, from: Mutation, to: Mutation) -> Text {
  claim is_faithful(letter, written, from, result, to)

  whole = put_back(written, key)
  if from == to { whole } else { letters.remutate(whole, letter, from, to, second: :kept) }
}
