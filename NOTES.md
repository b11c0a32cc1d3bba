# Notes

## Open questions
- SPEC.md speaks of the tutors' rules, but gives none. So the server reads them from files that the
  tutors edit. The set that comes with it is only a start, and **no tutor has checked it.**
- SPEC.md gives no wire format. A request and its reply are each one JSON object in one datagram.

## Rules that must always hold
1. My phrase is never marked wrong if one way of reading it satisfies the rules.
2. Ch, dd, ff, ng, ll, ph, rh and th are single letters, so the c of *chwaer* is never taken for a c.
3. A word that the server doesn't know is left as I wrote it.
4. Every correction points to the exact place in the text that I sent.
5. When the right form depends on what I meant, I'm shown each reading.
6. If I take a suggestion, the server accepts what I then have.
7. The answer depends only on my phrase, and not on who asked what before.
