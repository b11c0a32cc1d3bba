# Notes

## Open questions
- A rule can't tell an unknown word from a comma, since either may hide a trigger. So accepting
  *potel win fawr*, where *potel* is unknown, also means missing the mistake in *Helo, bore dda*.
  Rule 1 decided that. Is it the right way round?
- *Bwrdd cegin mawr* is marked wrong, though it's *ystafell wely fawr* with the genders swapped.
  Accepting it would miss the mistake in *Mae gan y dyn gath du*. Should it be accepted?

## Rules that must always hold
1. My phrase is never marked wrong if one way of reading it satisfies the rules. Only my choices,
   and a pronoun that settles a word, take readings away.
2. Ch, dd, ff, ng, ll, ph, rh and th are single letters, so *dy chwaer* never becomes *dy ghwaer*.
3. A word that the server doesn't know is left as I wrote it.
4. Every correction points to the exact place in the text that I sent.
5. When the right form depends on what I meant, I'm shown each reading that's left.
6. If I take a suggestion, and make the same choices for the same words, the server accepts what I
   then have, unless that reply wouldn't fit in a datagram.
7. The answer depends only on my phrase and my choices, and not on who asked what before.
8. Tutors can read and change each rule of Welsh in their own files, and files that they wrote for an
   earlier server still load, and without `meant` give the same answers, except where a bug has been
   mended.
9. What I say I meant is never overruled: no reading or correction gives that word another meaning,
   and a word that I leave is never changed.
10. If I choose a meaning on offer, I get the verdict that was shown with it, unless that reply
    wouldn't fit in a datagram.
11. Putting back a circumflex keeps my capitals, and changes nothing else in my word but a mutation
    that it needs.
12. A circumflex that I wrote is never taken away, unless the tutors spell that word another way,
    as they may write *â* as *ag*.
13. What a tutor writes in a column of notes never changes an answer.
14. No correction ever touches an address, such as a link or a mention.

## Other rules that a user would notice
- A reading gives each word one meaning, both as a trigger and as a word that's changed.
- Only the readings that need the fewest corrections are shown. A word and its trigger's spelling
  count as one. A missing circumflex is counted apart from a mutation, so *ei thy* only gets *ei
  thŷ*.
- If every reading has an impossible pair, those with the fewest are used, and the second word of
  such a pair is only checked for its circumflex.
- A suggestion that would itself be marked wrong is left out, so a wrong phrase may have none. That
  takes an impossible pair, a correction beside an apostrophe that then reads as another word, or
  one that changes what a pronoun settles. So is one that my choices would no longer fit. No other
  takes its place, even if the phrase has more than eight.
- A choice has just two members, and neither is null. Its `start` is written as a whole number.
- A request that has `phrase`, `id` or `meant` twice gets no reply.
- A word's meanings are in the order of the first row that gives it each of them.
- A title that I leave, or that's in an address, is unknown, but its dot still ends no sentence.
- An address is split into words as any other text is, and each is listed as unknown. A mark inside
  it counts as it would anywhere, so the `?` of a link stops an earlier word from counting.
- For a pronoun that settles a word:
  - A word that I leave is unknown. A meaning that I choose for any other word makes no difference,
    even for the pronoun.
  - A word comes straight after another if only spaces, or a title's own dot, are between them. So
    *Helo, ei gath hi* is settled.
  - A title can be the noun, but its dot isn't a space: *ei Dr hi* is settled, and *ei Dr. hi* isn't.
  - A word is its sentence's last if no word follows it, known or not, or if a `?`, `!` or lone `.`
    comes before the next.
- A word isn't checked if an unknown word might have changed it, or if it follows a comma, a quote,
  a line break or anything else but spaces. A rule with a blank `after` can still apply there.
- A sentence starts where the phrase does, and after one `.`, `?` or `!` that's followed by a space.
  A title's own dot doesn't count, here or below, but a mark after that dot does.
- A title may hide a trigger from later words, as an unknown word may. A word that could be a title
  is always taken for one.
- A rule's earlier word counts past commas, line breaks, `...` and unknown words. It doesn't count
  past any `?`, `!` or lone `.` between words, even with a quote or another mark beside it.
- Capitals, the kind of apostrophe and the way that an accent is encoded don't matter. A word is
  unknown if it has an accent that the dictionary lacks, or lacks any but a circumflex. A correction
  keeps the writer's capitals, except that one for a mutation alone may lose the second letter's.
- A word that's listed with several circumflexes may lack any of them.
- A spelling that splits into known words, as *a'r* does, is never taken for *â'r*. Nor is a
  circumflex put back on a word that has a row in spellings.csv, which would correct it twice.
- An acute accent by itself (´) is an apostrophe, and so is a backtick inside a word.
- Letters joined by a hyphen, `.`, `@`, `_` or an apostrophe are one word, except that a listed
  ending such as *'r* is a word of its own.
- If a tutor's spelling turns an ending into a whole word, the replacement begins with a space, so
  *mae'r* becomes *mae yr*.
- An apostrophe before a word is part of it, as in *'di*, unless it surely opens a quote. That takes
  a closing one straight after a known word or a mark, and no other apostrophe that could have opened
  that quote. A listed word such as *'i* always keeps its apostrophe, and the one after a word
  that's listed with it closes no quote.
- An empty rules.csv loads, and then every mutation that's checked is corrected.

In the Welsh that comes with the server:
- After *bydd*, in any of its forms, a pronoun settles *ei* as it does after *mae*.
- A verbnoun that may soften for a question word (see README.md) may also stay as it is, and any
  other form is corrected to that. But between a verbnoun and a pronoun, *bod* means "that" and may
  still be *mod*, as in *Beth wyt ti'n gweld mod i'n wneud?*
- *Bwy* and *phwy* count as *pwy* does, and *ba*, *pha* and *mha* as *pa* does. None is corrected.
- A verb or a preposition reaches across *pwy*, *bwy*, *phwy*, *yma*, *iawn*, *hwn*, *hon*, *hyn*,
  *a*, *ac*, *neu* and the *na* that means "nor" or "than", as in *Rhaid i Mam a Dad fynd*. It
  doesn't change the word straight after such a conjunction.
- A verbnoun straight after *newydd* softens, and so does a noun straight after *sut*.
- A number from one to nine may stay as it is straight after another number, or change as that
  number would have it. It still changes its own noun.
- A number may soften by itself straight before *munud*, *awr*, *diwrnod*, *dydd*, *wythnos*, *mis*,
  *blwyddyn*, *blynedd*, *noswaith*, *eiliad* or the *gwaith* that means "time", unless a word before
  it decides its form.
- *Awr*, *munud* and *diwrnod* may soften by themselves, as *mis* may. *Awr* is feminine, *diwrnod*
  is masculine, and *munud* and *eiliad* are either.
- After *pum*, *saith*, *wyth*, *naw* or *deg*, *diwrnod* may stay as it is or take a nasal
  mutation. *Ddiwrnod* becomes *diwrnod* there.
- *Can* (hundred) changes *blynedd* and *diwrnod* as *pum* does. *Can*, *gan* and *chan* are never
  corrected to one another as numbers.
- *Chan* and *than* soften as *gan* and *dan* do, but an adjective straight after them isn't
  checked.
- After *deg*, *blynedd* may take a nasal mutation or stay as it is. Any other form becomes
  *mlynedd*.
- The article always decides a number's form. *Tair*, *pedwar*, *pedair*, *pum* and *naw* stay as
  they are after it.
- *Mam* can be a name, which doesn't change. It's only the noun after the article, a possessive, the
  *yn* of a description, a number, an adjective that comes first, *pa*, *sut*, *mor*, *rhy* or *go*.
  So *i mam Siân* is accepted.
- *Diolch* is a noun or a verbnoun, but only the noun after the article or an adjective that comes
  first.
- After a pronoun, *diolch* may stay as it is or soften. *I* and *o* can be pronouns, so *gair o
  diolch* is accepted.
- After a pronoun, *bore*, *prynhawn*, *dydd*, *mis* and *blwyddyn* may stay as they are before *ma*,
  *'ma*, *yma*, *fory*, *yfory*, *ddoe*, *nesaf* or *diwethaf*. They may before a weekday too, except
  after *i* or *o*.
- A weekday is never corrected, and its mutated forms are unknown, since *llun* is also a picture.
- After *ma*, *'ma*, *fory* or a weekday, a word that no other rule decides may soften or stay, as
  in *Rhaid i'r dyn ma fynd*. *Ma'* may be short for *mae*, so its apostrophe closes no quote.
  *Ma na* may be short for *mae yna*, so its subject may soften.
- A plural noun may soften straight after *da* or *iawn*, and *parod* may at the start of a sentence.
- A noun may soften straight after *hefyd*, *yma*, *ma*, *'ma*, *yno*, *ddoe*, *heddiw*, *heno*,
  *fory* or *yfory*.
- An *iawn* after a noun or among its adjectives makes no difference to the adjectives after it.
- An adjective may soften or stay after a feminine singular noun and the nouns or verbnouns that
  follow it, unless the last of those is feminine too. The first noun can't be a name or a place.
- *Ffrind* has either gender. So has *de*, under the one meaning "south, right", so *yn y dde* is
  accepted too.
- A number may soften or stay after *ni'n*, as in *ni'n tri* (the three of us).
- Between *un* and *ar*, *blynedd* may soften or take a nasal mutation. Any other form becomes
  *flynedd*.
- A verbnoun may soften or stay straight after *be*, *beth*, *pwy* or *faint*, as in *be wneud*.
- After *dau*, *dwy* or a softening preposition other than *hyd*, *deg* is taken for "ten", so *am
  deg* is corrected. *Teg* isn't checked there.
