# Reviews

## 2027-01-09, at 793eae9

### What was tried
All on the built server, over loopback, so `needs_padding` was only read and not tried.
- About 800,000 generated phrases, with mixed capitals, quotes, titles and both encodings of an
  accent. Each correction was at its place, and none lost a circumflex. Each suggestion was
  accepted, and each meaning on offer got the verdict shown. A bare word that spells no other word
  got the same suggestions as it would with its circumflex.
- About 500 everyday phrases by hand, and most of README.md's limits.
- Odd JSON, the largest datagram, 500-byte phrases of ambiguous words, 16 callers at once and a
  restart. Nothing panicked, was slow or went to the wrong caller.
- Tutors' files with a BOM and CRLF, in the wrong encoding, cut short, empty, with each row twice,
  with notes, and with new words and spellings.

### Bugs, worst first
1. **A note on a row of its own in impossible.csv turns off nearly all checking, with no warning.**
   - Input: add the row `,,Rows added in January` to welsh/impossible.csv, whose third column, `why`,
     is for notes. Send `fy cath`, `y afal` and `Dw i'n byw yn Caerdydd`.
   - Right answer: each is `wrong`, as it is with the row `,,`, or else the server refuses the file.
     README.md says that a column of notes "isn't read", so what's in it can't change an answer.
     Such a row is refused in rules.csv, settling.csv and circumflex.csv.
   - What it did: the server started, and each phrase was `ok`. For `fy cath`, `words` and `unknown`
     were empty, so nothing shows that it wasn't checked.
2. **"A big bedroom" is corrected to bad Welsh.**
   - Input: `Mae gen i ystafell wely fawr`. Also `ystafell fyw fawr` and `siop lyfrau dda`.
   - Right answer: `ok`. The adjective describes the first noun, which is feminine, so it softens.
     The server knows every word, and accepts `ystafell wely`.
   - What it did: `wrong`, with only `Mae gen i ystafell wely mawr`, `ystafell fyw mawr` and `siop
     lyfrau da`.
3. **"On the right" is corrected to "on the south".**
   - Input: `Mae'r siop ar y dde`. Also `Trowch i'r dde`.
   - Right answer: `ok`. *De* is feminine when it means "right", which words.csv gives as a meaning.
   - What it did: `wrong`, with only `Mae'r siop ar y de` and `Trowch i'r de`. No other meaning is on
     offer.
4. **A word is softened after *ar hyd* (along).**
   - Input: `Dw i'n cerdded ar hyd pont`.
   - Right answer: `ok`. *Hyd* softens when it means "as far as", but *ar hyd* changes nothing.
   - What it did: `wrong`, with only `Dw i'n cerdded ar hyd bont`.
5. **A correction can lose the capital of a letter that it has no need to change.**
   - Input: `yn cAERDYDD`. Or list `CDs,noun plural,CDs` in words.csv, and send `dy CDs`.
   - Right answer: `yng nghAERDYDD` and `dy GDs`. NOTES.md says "A correction keeps the writer's
     capitals", and `fy TRen` does get `fy NhRên`.
   - What it did: `yng nghaERDYDD` and `dy Gds`.

Bugs 2 to 4 follow the rules in welsh/, and rest on the reviewer's Welsh, which no tutor has checked.

### For the owner to decide
README.md or NOTES.md allows each of these, but each could hurt a learner.
- **A bare *dŷ* can get the right words after it changed.** `Mae gen i dy mor fawr` (I have such a
  big house) gets `Mae gen i dy fôr mawr` (I have your big sea), and `Prynais i dy gan Dewi` gets
  `Prynais i dy gân Dewi`. The only mistake is in `dy`, which stays. Both are `ok` without
  circumflex.csv.
- **Common missing circumflexes are missed, and a learner can't ask for them.** `Mae gen i dy mawr`,
  `o'i dy` and `yn y mor` are `ok`, and `Mae'r ty ar dan` gets `Mae'r tŷ ar dan`. Choosing "house"
  for the first `dy`, or "sea" in `y mor`, is `bad_meant`.
- **Words that the dictionary lacks are rewritten, in Welsh and in English.** `Os gwn i` (I wonder)
  gets `Os cŵn i`, `can punt` gets `cân punt`, and `Thank you for coming` gets `Thank you fôr
  coming`. SPEC.md says that unknown words are left untouched.
- **Some good Welsh is marked wrong:** `Gwelodd ffrind ei dad hi`, `y llyfr dw i'n ddarllen`, `saith
  ddiwrnod`, `'Beth wyt ti'n wneud heddi'`, and `Ma nhad yn dod`, whose suggestion loses the "my".
- **Some mistakes are `ok`:** `Gwelais ei gath hi`, `Mae ei brawd o yma` and `dy llun`.

## 2027-01-09, at 7a5a890

### What was tried
This review looked where the one above didn't, and doesn't repeat its findings. All was on the built
server, over loopback, so `needs_padding` still wasn't tried.
- About 500 more phrases by hand: longer subjects, adverbs, numbers, and chat text such as links,
  mentions, Markdown and invisible characters.
- The servers from before the last two tickets, against today's on their own files. All 200,000
  generated phrases got the same replies.
- About 50 edits to the tutors' files: hyphens, accents, titles, new spellings, misnamed columns and
  symbolic links. A file that links out of its folder is refused, with a message.
- 100,000 words load in 0.3 s. With 30,000 words and 2,000 more rules, the slowest phrase in
  test/run.stet takes 0.2 s.
- IPv6, a burst of slow requests, callers that leave before the reply, a port that's in use, and
  rules.csv emptied while the server runs. Nothing went wrong.

### Bugs, worst first
1. **A suggestion breaks a link, a mention or an email address.**
   - Input: `Mae gen i dŷ: https://example.com/ty`. Also `Diolch @Sian!` and
     `sian+cymraeg@example.com`.
   - Right answer: `ok`, as `sian@example.com` is. An address isn't a Welsh word, and SPEC.md says
     that unknown words are left untouched. The phrases come from a chat tool.
   - What it did: `wrong`, with only `Mae gen i dŷ: https://example.com/tŷ`, `Diolch @Siân!` and
     `siân+cymraeg@example.com`, each of which is another address.
2. **A right mutation is taken away after "this man" or "Mum and Dad".**
   - Input: `Mae gan y ferch hon gath`, `Rhaid i'r dyn hwn fynd`, `Prynodd Mam a Dad gar` and `Rhaid
     i Mam a Dad fynd`.
   - Right answer: `ok`. The last word softens however long the phrase before it is. The server knows
     every word, and accepts `Mae gan y ferch yma gath` and `Prynodd Dad gar`.
   - What it did: `wrong`, with only `… hon cath`, `… hwn mynd`, `… Dad car` and `… Dad mynd`.
3. **"Best", "first" and "some day" lose the mutation that they have as adverbs.**
   - Input: `Beth wyt ti'n hoffi orau?`, `Pwy sy'n mynd gyntaf?` and `Dw i'n mynd ryw ddydd`.
   - Right answer: `ok`. They soften when they say how or when, as *bob dydd* does.
   - What it did: `wrong`, with only `… hoffi gorau?`, `… mynd cyntaf?` and `… mynd rhyw ddydd`.
4. **"A little black one" is corrected to a mix of genders.**
   - Input: `Mae gen i un fach ddu`. Also `un fawr goch`.
   - Right answer: `ok`, as `Mae gen i gath fach ddu` and `un fach` are. Each adjective softens when
     *un* stands for a feminine noun.
   - What it did: `wrong`, with only `Mae gen i un fach du` and `un fawr coch`.
5. **"About ten" and "eleven years" are corrected to bad Welsh.**
   - Input: `Mae rhyw ddeg o bobl yma` and `un mlynedd ar ddeg`.
   - Right answer: `ok`. *Rhyw* softens a number as it does a noun, and *blynedd* takes a nasal
     mutation after the *un* of a larger number.
   - What it did: `wrong`, with only `Mae rhyw deg o bobl yma` and `un flynedd ar ddeg`.
6. **A column whose name has two separate slips is ignored, with no warning.**
   - Input: in rules.csv, write `unless_between` as `unles_betwen`, and send `Pwy sy'n ddod?`. Or
     write `followed_by` as `folowed_bye`, and send `Gwelais i mis`.
   - Right answer: the server exits with 2, as it does for `folowed by`. README.md says that "a name
     that's a slip for one of the columns" is a mistake.
   - What it did: the server started, and each phrase was `ok`. Both are `wrong` with the right names.

Bugs 2 to 5 follow the rules in welsh/, and rest on the reviewer's Welsh, which no tutor has checked.

### For the owner to decide
- **An abbreviation's dot starts a sentence,** as NOTES.md says of any dot but a title's. So `Prynais
  i e.e. gar` (I bought e.g. a car) gets `Prynais i e.e. car`.
- **Those who are spoken to can't soften at the start of a sentence.** NOTES.md only allows that after
  *da* or *iawn*. So `Ferched, dewch yma` (Girls, come here) gets `Merched, dewch yma`.
- **Many rules with `earlier_in_sentence` can stall a short phrase.** Add a rule such as
  `,,=golff,,,=a particle,,radical,R` for one meaning of each of 16 words that have several, and send
  those words in one sentence. The request is stopped after 10 s, and gets no reply. With 12 it takes
  0.25 s. It took a contrived file and phrase, so it isn't counted as a bug.
