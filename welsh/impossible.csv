first,second,why
,,"NEVER SAID. These pairs aren't Welsh, so a reading that has one gives way to any that doesn't."
progressive,-verbnoun,This yn comes before a verbnoun.
predicate,-noun -adjective -before_noun -numeral -=rhy -=go,This yn comes before a description.
predicate,place or name,A name isn't a description.
in,-noun -article -possessive -before_noun -numeral,This yn comes before a noun phrase.
particle,-verb -be -possessive,A particle comes before a verb.
=i preposition or =o preposition,verb or be or predicate or progressive,A preposition doesn't come before these.
=i pronoun or =o pronoun,place,"Before a place, these are prepositions."
=dw or =rydw or =gen,preposition =i,"This i means ""I"" or ""me""."
-preposition -conjunction,='n possessive,'n stands for ein only after a preposition or a conjunction.
possessive,-noun -verbnoun -before_noun -numeral -verb,A possessive comes before a noun phrase or a verb.
=dan be or =dyn be or =dych or =dach,-pronoun,These come before their pronoun.
=na -conjunction -particle,,The na that means no is followed by punctuation.
possessive or article,name,A person's name doesn't come after these.
article,=gan or =chan or =dan or =tan or =than or =mor,"After the article, these have lost a circumflex."
=y or article,=dy,"After either y, dy has lost a circumflex."
,,"UNLIKELY. These pairs could be Welsh, but a learner more likely meant another word that's spelled the same."
numeral or before_noun or which or =sut or =mor or =rhy or =go,name =mam,"After these, mam is the noun and not the name."
article or before_noun,verbnoun =diolch,"After these, diolch is the noun and not the verbnoun."
possessive or article,hundred,"After these, can is taken for cân."
hundred -=can,-=blynedd,"Otherwise gan tad would get by as ""a hundred fathers""."
pronoun or possessive or article or noun -adverbial -weekday,=gwn,"After these, gwn is taken for gŵn."
numeral softens or preposition softens -=hyd,=teg,"After these, deg is ten and not a form of teg. But ar hyd deg is right as it is."
,,"LEFT UNCHECKED. These pairs may well be Welsh. Each rules out the last reading of its words on purpose, so that the second word isn't corrected. README.md explains this, under ""Leaving a word unchecked""."
=cân,=blynedd,"In y can mlynedd, can is taken for cân, as it always is after the article or a possessive. This rules that reading out too, or the phrase would become y gân blynedd."
numeral softens or numeral aspirates,=gan preposition or =chan preposition,"In dau gan cath, the gan that means ""hundred"" is ruled out, as it is before any word but blynedd. This rules out the preposition too, or the phrase would become dau gan gath."
=chan or =than,adjective -before_noun,"Before an adjective, these are likelier to be chân and thân, which can't be recognized here. So a than mawr is left as it is, and doesn't become a than fawr."
