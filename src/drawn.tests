// Makes phrases of the starter Welsh, from words that a test draws at random.
import ./letters { Mutation }
import ./starter

pub type Case = lower | capitalized | upper
pub type Separator = space | two_spaces | comma | full_stop | emoji

// A word of the dictionary in any of its forms, or one that isn't in it. The small words that
// cause changes come first in the dictionary, so `is_small` makes them common.
pub data Word {
  sense: u16,
  is_small: Bool,
  mutation: Mutation,
  case: Case,
  odd: u8,
  separator: Separator,
}

fn Word.text(self) -> Text {
  senses = starter.welsh.dictionary.senses
  sense = senses[@sense % if @is_small { 70 } else { senses.size }]
  word = if @odd % 8 == 7 {
    "cŵl"
  } else if sense.is_fixed() {
    sense.key
  } else {
    letters.mutate(sense.key, @mutation)
  }

  separator: Str = match if @odd % 8 == 6 { @separator } else { :space } {
    :space => " "
    :two_spaces => "\u{a0} "
    :comma => ", "
    :full_stop => ". "
    :emoji => "🐈"
  }

  model: Str = match @case {
    :lower => "aa"
    :capitalized => "Aa"
    :upper => "AA"
  }

  letters.capitalized_like(model, word) + separator
}

pub fn phrase_of(words: [Word]) -> Text { words.map(word => word.text()).join("") }
