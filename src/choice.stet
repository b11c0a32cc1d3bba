// What a learner says that they meant by some of their words. A request lists these as `meant`.

// A word that's left is a name or an English word, whatever it looks like.
pub type ChoiceKind = meaning(Text) | leave

// `start` is where the word starts in the phrase.
pub data Choice { start: Size, kind: ChoiceKind }

pub fn means(start: Size, meaning: Str) -> Choice { Choice { start, kind: :meaning(meaning) } }

pub fn leave(start: Size) -> Choice { Choice { start, kind: :leave } }

// What was chosen for the word at `start`.
pub fn chosen_at(choices: [Choice], start: Size) -> ChoiceKind? {
  claim (result is none) == every choice in choices { choice.start != start }
  claim if result is some(kind) {
    any choice in choices { choice.start == start and choice.kind == kind }
  }

  choices.first_where(choice => choice.start == start)?.kind
}
