// What the server has to say about a phrase. A reply has these fields, by these names.
import json { Json }
import ./letters { Mutation }
import ./repair { Correction }

// Here `start` and `end` always count the phrase's UTF-8 bytes, and `text` is what's between them.
pub data Unknown { text: Text, start: Size, end: Size }
pub data Trigger { text: Text, start: Size, end: Size, meaning: Text }

// One thing that the writer may have meant by a word. `mutation` is the one that it then needs.
pub data Reading {
  base: Text,
  meaning: Text,
  mutation: Mutation,
  trigger: Trigger?,
  reason: Text,
  corrections: List<Correction>,
}

// A word `depends` if it's right in some readings, in which another word is wrong instead.
pub type Status = right | wrong | depends | unchecked

// A word that has been changed, or should have been.
pub data Finding { text: Text, start: Size, end: Size, status: Status, readings: List<Reading> }

pub spec fn Finding.has_correction(self) -> Bool {
  any reading in @readings { not reading.corrections.is_empty() }
}

pub spec fn Finding.lists(self, correction: Correction) -> Bool {
  any reading in @readings { reading.corrections.has(correction) }
}

pub type Verdict = ok | wrong

// Each suggestion is the whole phrase, with the corrections of one reading.
pub data Report is Json {
  verdict: Verdict,
  suggestions: List<Text>,
  words: List<Finding>,
  unknown: List<Unknown>,
}
