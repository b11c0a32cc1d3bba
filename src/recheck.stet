// Decides when a phrase's suggestions have to be checked before they're made.
//
// A suggestion follows a reading with that reading's mistakes put right. So it's accepted, as long
// as the corrected phrase can still be read in that way, and no other reading takes its place.
// That can fail through an impossible pair, or through a correction that changes how the phrase is
// split, what a pronoun settles, or which words may lack a circumflex.
//
// Checking every suggestion would give the same answers. It isn't done because each check is a
// whole new search, and a phrase with eight suggestions would take about four times as long. So a
// needless yes here only costs time, but a wrong no suggests a phrase that's then marked wrong.
import ./analysis { Analysis }
import ./dictionary { Candidate }
import ./grammar { Grammar }
import ./pattern { Pattern }
import ./phrase
import ./repair { Correction }
import ./report { Finding }

pub fn is_needed(welsh: Grammar, analysis: Analysis, findings: [Finding]) -> Bool {
  has_impossible_pair(analysis)
    or findings.any(
      finding => finding.readings.any(
        reading => reading.corrections.any(
          correction => could_change_readings(welsh, analysis.text, correction)
        )
      )
    )
}

// A corrected word may look like another that avoids the pair. That reading then comes first, even
// if it has a mistake.
fn has_impossible_pair(analysis: Analysis) -> Bool {
  analysis.layers.any(steps => steps.any(step => step.judgment.cause is :impossible_pair))
}

// The ways to read a word as it was written, and as it's corrected.
data Swap { written: List<Candidate>, corrected: List<Candidate> }

// Whether the pattern has just one of the two words.
fn Swap.matters_to(self, welsh: Grammar, pattern: Pattern) -> Bool {
  welsh.could_be(@written, pattern) != welsh.could_be(@corrected, pattern)
}

fn could_change_readings(welsh: Grammar, text: Str, correction: Correction) -> Bool {
  if could_change_split(welsh, text, correction) { return true }
  swap = Swap {
    written: welsh.dictionary.candidates(correction.text),
    corrected: welsh.dictionary.candidates(correction.replacement),
  }

  could_change_settling(welsh, swap) or could_change_lookalikes(welsh, correction, swap)
}

// A correction beside an apostrophe may change where the words are split, and one that makes or
// unmakes a title changes the gap after it. A tutor's spelling could even make an address.
fn could_change_split(welsh: Grammar, text: Str, correction: Correction) -> Bool {
  phrase.ends_with_apostrophe(text[..correction.start])
    or phrase.starts_with_apostrophe(text[correction.end..])
    or phrase.is_address(correction.replacement)
    or [correction.text, correction.replacement].any(
      word => phrase.starts_with_apostrophe(word) or phrase.is_title(word, welsh.dictionary)
    )
}

// A pronoun may settle another word, if any cell of settling.csv tells the two words apart.
fn could_change_settling(welsh: Grammar, swap: Swap) -> Bool {
  welsh.settling.any(row => {
    welsh.could_be_settled(swap.written, row) != welsh.could_be_settled(swap.corrected, row)
      or swap.matters_to(welsh, row.followed_by)
      or swap.matters_to(welsh, row.pronoun)
      or (row.across is some(across) and swap.matters_to(welsh, across))
      or (row.unless_after is some(blocker) and swap.matters_to(welsh, blocker))
  })
}

// The word itself, or the one after it, may gain or lose a reading that lacks a circumflex.
fn could_change_lookalikes(welsh: Grammar, correction: Correction, swap: Swap) -> Bool {
  [correction.text, correction.replacement].any(
    word => not welsh.dictionary.lookalikes(word).is_empty()
  )
    or welsh.circumflex.any(
      row => row.even_if_known_after is some(previous) and swap.matters_to(welsh, previous)
    )
}
