first,second,why
progressive,-verbnoun,This yn comes before a verbnoun.
predicate,-noun -adjective -before_noun -numeral -=rhy -=go,This yn comes before a description.
predicate,place or name,A name isn't a description.
in,-noun -article -possessive -before_noun -numeral,This yn comes before a noun phrase.
particle,-verb -be -possessive,A particle comes before a verb.
=i preposition or =o preposition,verb or be or predicate or progressive,A preposition doesn't come before these.
=i pronoun or =o pronoun,place,"Before a place, these are prepositions."
=dw or =rydw or =gen,preposition =i,"This i means ""I"" or ""me""."
-preposition -conjunction,='n possessive,'n stands for ein only after a preposition or a conjunction.
possessive,-noun -verbnoun -before_noun -numeral -verb,A possessive comes before a noun phrase or a verb.
=dan be or =dyn be or =dych or =dach,-pronoun,These come before their pronoun.
=na -conjunction -particle,,The na that means no is followed by punctuation.
possessive or article,name,A person's name doesn't come after these.
numeral or before_noun or which or =sut or =mor or =rhy or =go,name =mam,"After these, mam is the noun and not the name."
article or before_noun,verbnoun =diolch,"After these, diolch is the noun and not the verbnoun."
possessive or article,hundred,"After these, can is taken for cân."
=cân,=blynedd,"With the row above, neither reading of y can mlynedd fits, so it's left as it is."
hundred -=can,-=blynedd,"Otherwise gan tad would get by as ""a hundred fathers""."
numeral softens or numeral aspirates,=gan preposition or =chan preposition,"With the row above, neither reading of dau gan cath fits, so it's left as it is."
=chan or =than,adjective -before_noun,"Before an adjective, these are likelier to be chân and thân."
pronoun or possessive or article or noun -adverbial -weekday,=gwn,"After these, gwn is taken for gŵn."
article,=gan or =chan or =dan or =tan or =than or =mor,"After the article, these have lost a circumflex."
=y or article,=dy,"After either y, dy has lost a circumflex."
numeral softens or preposition softens -=hyd,=teg,"After these, deg is ten and not a form of teg. But ar hyd deg is right as it is."
