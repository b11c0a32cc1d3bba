// What the server has to say about a phrase.
import json { Json }
import ./grammar { Grammar }
import ./phrase

// A piece of the phrase, as it was written. `start` and `end` count UTF-8 bytes.
pub data Place is Json { text: Text, start: Size, end: Size }

pub data Report is Json { unknown: List<Place> }

fn place(text: Str, span: phrase.Span) -> Place {
  Place { text: span.text(text), start: span.start, end: span.end }
}

pub fn check(welsh: Grammar, text: Str) -> Report {
  places =
    phrase.split(text, word => welsh.dictionary.knows(word)).map(token => place(text, token.span))
  Report { unknown: places.filter(word => not welsh.dictionary.knows(word.text)) }
}
