# Notes

## Rules that must always hold
1. My phrase is never marked wrong if one way of reading it satisfies the rules. Only my choices,
   and a pronoun that settles a word, take readings away.
2. Ch, dd, ff, ng, ll, ph, rh and th are single letters, so *dy chwaer* never becomes *dy ghwaer*.
3. No correction ever touches a word that the server doesn't know, a word that I leave, or an
   address, such as a link or a mention.
4. Every correction points to the exact place in the text that I sent.
5. When the right form depends on what I meant, I'm shown each reading that's left.
6. What I say I meant is never overruled: no reading or correction gives that word another meaning.
7. The server keeps its word, unless the reply wouldn't fit in a datagram. If I take a suggestion,
   and make the same choices for the same words, it accepts what I then have. If I choose a meaning
   on offer, I get the verdict that was shown with it.
8. What I wrote is kept. Putting back a circumflex keeps my capitals, and changes nothing else in my
   word but a mutation that it needs. A circumflex that I wrote is never taken away, unless the
   tutors spell that word another way, as they may write *â* as *ag*.
9. The answer depends only on my phrase and my choices, and not on who asked what before.
10. Tutors can read and change each rule of Welsh in their own files, and what they write in a
    column of notes never changes an answer.
11. Files that tutors wrote for an earlier server still load, and without `meant` give the same
    answers, except where a bug has been mended.

## Other rules that a user would notice
### Requests and replies
- A request that has `phrase`, `id` or `meant` twice gets no reply.
- A choice has just two members, and neither is null. Its `start` is written as a whole number.
- A word's meanings are in the order of the first row that gives it each of them.
- Only the readings that need the fewest corrections are shown. A word and its trigger's spelling
  count as one. A missing circumflex is counted apart from a mutation, so *ei thy* only gets *ei
  thŷ*.
- A suggestion is left out if my choices would no longer fit it. One that would itself be marked
  wrong takes an impossible pair, or a correction that changes how the phrase is split, what a
  pronoun settles or which words may lack a circumflex.

### Words
- Capitals, the kind of apostrophe and the way that an accent is encoded don't matter.
- A word is unknown if it lacks any accent but a circumflex. One that's listed with several
  circumflexes may lack any of them.
- A spelling that splits into known words, as *a'r* does, is never taken for *â'r*.
- Letters joined by a hyphen, `.`, `@`, `_` or an apostrophe are one word, except that a listed
  ending such as *'r* is a word of its own.
- An acute accent by itself (´) is an apostrophe, and so is a backtick inside a word.
- An apostrophe before a word is part of it, as in *'di*, unless it surely opens a quote. That takes
  a closing one straight after a known word or a mark, and no other apostrophe that could have opened
  that quote. A listed word such as *'i* always keeps its apostrophe.
- A word that could be a title is always taken for one. A title that I leave, or that's in an
  address, is unknown, but its dot ends no sentence.

### What comes between words
- A word isn't checked if an unknown word might have changed it, or if it follows a comma, a quote,
  a line break or anything else but spaces. A rule with a blank `after` can still apply there.
- A title may hide a trigger from later words, as an unknown word may.
- A sentence starts where the phrase does, and after one `.`, `?` or `!` that's followed by a space.
  A title's own dot doesn't count, here or below, but a mark after that dot does.
- A rule's earlier word counts past commas, line breaks, `...` and unknown words. It doesn't count
  past any `?`, `!` or lone `.` between words, even with a quote or another mark beside it, and even
  inside an address.

### A pronoun that settles a word
- A meaning that I choose for any other word makes no difference, even for the pronoun.
- A word comes straight after another if only spaces, or a title's own dot, are between them. So
  *Helo, ei gath hi* is settled.
- A title can be the noun, but its dot isn't a space: *ei Dr hi* is settled, and *ei Dr. hi* isn't.
- A word is its sentence's last if no word follows it, known or not, or if a `?`, `!` or lone `.`
  comes before the next.

### The tutors' files
- An empty rules.csv loads, and then every mutation that's checked is corrected.
- If a tutor's spelling turns an ending into a whole word, the replacement begins with a space, so
  *mae'r* becomes *mae yr*.

### The Welsh that comes with the server
Questions and verbs:
- A verbnoun that may soften [for a question word](README.md#where-ei-has-been-left-out) may also
  stay as it is, and any other form is corrected to that. Between a verbnoun and a pronoun, *bod*
  means "that" and may be *mod*, as in *Beth wyt ti'n gweld mod i'n wneud?*
- A verbnoun may soften or stay straight after *be*, *beth*, *pwy* or *faint*, as in *be wneud*.
- *Bwy* and *phwy* count as *pwy* does in every rule, and *ba*, *pha* and *mha* as *pa* does. None
  is corrected.
- A verbnoun straight after *newydd* softens, and so does a noun straight after *sut*.
- A verb or a preposition reaches across *pwy*, *yma*, *iawn*, *hwn*, *hon*, *hyn*, *a*, *ac*, *neu*
  and the *na* that means "nor" or "than", as in *Rhaid i Mam a Dad fynd*. It doesn't change the
  word straight after such a conjunction.

Numbers:
- A number from one to nine may stay as it is straight after another number, or change as that
  number would have it.
- A number may soften or stay after *ni'n*, as in *ni'n tri* (the three of us).
- *Tair*, *pedwar*, *pedair*, *pum* and *naw* stay as they are after the article.
- A number may soften by itself straight before *munud*, *awr*, *diwrnod*, *dydd*, *wythnos*, *mis*,
  *blwyddyn*, *blynedd*, *noswaith*, *eiliad* or the *gwaith* that means "time", unless a word before
  it decides its form.
- After *pum*, *saith*, *wyth*, *naw* or *deg*, *diwrnod* may stay as it is or take a nasal
  mutation. Any other form becomes *diwrnod*.
- After *deg*, *blynedd* may take a nasal mutation or stay as it is. Any other form becomes
  *mlynedd*.
- Between *un* and *ar*, *blynedd* may soften or take a nasal mutation. Any other form becomes
  *flynedd*.
- *Can* (hundred) changes *blynedd* and *diwrnod* as *pum* does.
- After *dau*, *dwy* or a softening preposition other than *hyd*, *deg* is taken for "ten", so *am
  deg* is corrected. *Teg* isn't checked there.

Times and adverbs:
- *Awr*, *munud* and *diwrnod* may soften by themselves, as *mis* may.
- After a pronoun, *bore*, *prynhawn*, *dydd*, *mis* and *blwyddyn* may stay as they are before *ma*,
  *'ma*, *yma*, *fory*, *yfory*, *ddoe*, *nesaf* or *diwethaf*. They may before a weekday too, except
  after *i* or *o*.
- A weekday's mutated forms are unknown, since *llun* is also a picture.
- After *ma*, *'ma*, *fory* or a weekday, a word that no other rule decides may soften or stay, as
  in *Rhaid i'r dyn ma fynd*. *Ma na* may be short for *mae yna*, so its subject may soften.
- A noun may soften straight after *hefyd*, *yma*, *ma*, *'ma*, *yno*, *ddoe*, *heddiw*, *heno*,
  *fory* or *yfory*.

Nouns and adjectives:
- *Awr* is feminine, and *diwrnod* is masculine. *Munud*, *eiliad* and *ffrind* have either gender.
  So has *de*, under the one meaning "south, right", so *yn y dde* is accepted too.
- An adjective may soften for a feminine singular noun across any nouns or verbnouns that follow it,
  unless that first noun is a name or a place.
- An *iawn* after a noun or among its adjectives makes no difference to the adjectives after it.
- *Chan* and *than* soften as *gan* and *dan* do, but an adjective straight after them isn't
  checked.
- A plural noun may soften straight after *da* or *iawn*, and *parod* may at the start of a sentence.
- *Mam* can be a name, which doesn't change. It's only the noun after the article, a possessive, the
  *yn* of a description, a number, an adjective that comes first, *pa*, *sut*, *mor*, *rhy* or *go*.
  So *i mam Siân* is accepted.
- *Diolch* is a noun or a verbnoun, but only the noun after the article or an adjective that comes
  first. After a pronoun, it may stay as it is or soften. *I* and *o* can be pronouns, so *gair o
  diolch* is accepted.
