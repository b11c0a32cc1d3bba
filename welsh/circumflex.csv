word,even_if_known_after,reason,why
,possessive -='n -='m -='i,"The word's circumflex, the to bach, is missing.","Ei dy can only be ei dŷ. But 'n, 'm and 'i may be short for other words, as in Dw i'n dy garu di."
