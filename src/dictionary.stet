// The tutors' words, and the way back from a written word to those that it could be a form of.
import csv
import unicode
import ./circumflex
import ./letters { Letter, Mutation }
import ./phrase
import ./sheet { BadRow }

// One meaning of a word, which is one row of words.csv.
pub type Sense {
  pub readonly word: Text,
  pub readonly key: Text,
  mark: Text,  // any dot or apostrophe that ends `word`, which `key` leaves out
  pub readonly letter: Letter,
  pub readonly tags: List<Text>,
  pub readonly meaning: Text,
}
  claim letters.is_whole_letter(@key, @letter)

// One way to read a written word. `key` is that word's, and `sense` is a position in the
// dictionary. If it `is_bare`, the word was written without a circumflex that `key` has.
pub data Candidate { key: Text, sense: Size, mutation: Mutation, is_bare: Bool = false }

pub type Dictionary {
  pub readonly tags: Set<Text>,
  pub readonly senses: List<Sense>,
  forms: Map<Text, List<Candidate>>,
  bare_lookalikes: Map<Text, List<Candidate>> = Map(),
}

pub fn Sense.is_fixed(self) -> Bool { @tags.has("fixed") }

// The mutations that give this sense's forms, with one for each form.
fn Sense.mutations(self) -> List<Mutation> {
  if @is_fixed() { return [:radical] }
  Mutation.all.filter(mutation => letters.effect(@letter, mutation) == mutation)
}

// There are none for an unknown word.
pub fn Dictionary.candidates(self, written: Str) -> List<Candidate> {
  @forms.get(letters.key(written)) else []
}

// What else a known word could be, if a circumflex has been left off, as dy could be dŷ.
pub fn Dictionary.lookalikes(self, written: Str) -> List<Candidate> {
  @bare_lookalikes.get(letters.key(written)) else []
}

// A word that's listed with a mark at its end is known both with that mark and without it.
pub fn Dictionary.knows(self, written: Str) -> Bool { not @candidates(written).is_empty() }

// Whether this is a form of a word that words.csv lists with this mark at its end.
fn Dictionary.lists_with(self, written: Str, mark: Str) -> Bool {
  candidates = @forms.get(letters.key(written)) else return false
  candidates.any(candidate => @senses[candidate.sense].mark == mark)
}

pub Dictionary is phrase.Vocabulary {
  fn knows(self, word: Str) -> Bool { @knows(word) }
  fn lists_as_title(self, word: Str) -> Bool { @lists_with(word, ".") }
  fn lists_as_cut_short(self, word: Str) -> Bool { @lists_with(word, "'") }
}

// The form is added with its mark too, since a pattern may name a word as words.csv has it.
fn Dictionary.add_form(edit self, key: Str, candidate: Candidate) {
  marked = key + @senses[candidate.sense].mark
  @forms.get_or_insert(key, []).push_unique(candidate)
  @forms.get_or_insert(marked, []).push_unique(candidate)
}

// Lets a sense be written in another way, as yn can be written yng.
pub fn Dictionary.add_spelling(edit self, sense: Size, key: Str) {
  @add_form(key, Candidate { key, sense, mutation: :radical })
}

// Whether this is made of known words, as a'r is. An apostrophe at its start may open a quote.
fn Dictionary.can_split(self, key: Str) -> Bool {
  unquoted = key.trim_prefix("'")
  phrase.split(unquoted, self).all(token => @knows(token.span.text(unquoted)))
}

// Lets each form of the chosen senses be written without its circumflex. A spelling that can be
// read as it stands gets no new candidate, or the dy of "dy gath" could be corrected.
pub fn Dictionary.add_bare_forms(edit self, is_chosen: fn(Sense) -> Bool) {
  listed = copy self
  for at, sense in listed.senses {
    if not is_chosen(sense) { continue }
    for mutation in sense.mutations() {
      key = letters.mutate(sense.key, mutation)
      candidate = Candidate { key, sense: at, mutation, is_bare: true }
      for bare in circumflex.bare_keys(key) {
        if listed.knows(bare) {
          @bare_lookalikes.get_or_insert(bare, []).push(candidate)
        } else if not listed.can_split(bare) {
          @add_form(bare, candidate)
        }
      }
    }
  }
}

data TagRow is csv.Csv { tag: Text }
data WordRow is csv.Csv { word: Text, tags: Text, meaning: Text }

// A misspelled tag would quietly turn a rule off, so each has to be declared.
pub fn declared_tag(tags: Set<Text>, tag: Str) -> Text fails BadRow {
  if not tags.has(tag) { fail BadRow { problem: "{tag} isn't in tags.csv" } }
  tag
}

fn parse_sense(row: WordRow, tags: Set<Text>) -> Sense fails BadRow {
  word = unicode.trim(row.word)
  listed = letters.key(word)
  key = listed.strip_suffix(".") else listed.trim_suffix("'")
  sense = Sense {
    word,
    key,
    mark: listed[key.size..],
    letter: letters.first_letter(key),
    tags: unicode.words(row.tags).map(tag => declared_tag(tags, tag)),
    meaning: unicode.trim(row.meaning),
  }

  if not sense.mutations().all(mutation => phrase.is_one_word(letters.mutate(key, mutation))) {
    fail BadRow { problem: "{word} has to be one word, in each of its forms" }
  }

  sense
}

pub fn load(tags_csv: Str, words_csv: Str) -> Dictionary {
  tags = Set.of(sheet.read<TagRow, Text>("tags.csv", tags_csv, row => unicode.trim(row.tag)))
  senses = sheet.read<WordRow, Sense>("words.csv", words_csv, row => parse_sense(row, tags))
  var dictionary = Dictionary { tags, senses, forms: Map() }
  for at, sense in senses {
    for mutation in sense.mutations() {
      key = letters.mutate(sense.key, mutation)
      dictionary.add_form(key, Candidate { key, sense: at, mutation })
    }
  }

  dictionary
}
