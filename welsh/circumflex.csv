word,even_if_known_after,reason,why
=cŵn,pronoun or possessive or article or noun -adverbial -weekday,"The word's circumflex, the to bach, is missing.","Gwn i is ""I know"", but Mae gen i gwn is about dogs."
,article or possessive -='n -='m -='i,"The word's circumflex, the to bach, is missing.","Ei dy can only be ei dŷ, and y mor can only be y môr. But 'n, 'm and 'i may be short for other words, as in Dw i'n dy garu di."
