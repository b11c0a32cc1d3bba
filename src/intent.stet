// What a learner says that they meant by some of their words.

// A word that's left is a name or an English word, whatever it looks like.
pub type Wish = meaning(Text) | leave

// One of the choices in a request's `meant`. `start` is where its word starts in the phrase.
pub data Intent { start: Size, wish: Wish }

pub fn means(start: Size, meaning: Str) -> Intent { Intent { start, wish: :meaning(meaning) } }

pub fn leave(start: Size) -> Intent { Intent { start, wish: :leave } }

pub fn wish_for(meant: [Intent], start: Size) -> Wish? {
  claim (result is none) == every intent in meant { intent.start != start }
  claim if result is some(wish) {
    any intent in meant { intent.start == start and intent.wish == wish }
  }

  meant.first_where(intent => intent.start == start)?.wish
}
