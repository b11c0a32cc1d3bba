after,across,word,letters,followed_by,earlier_in_sentence,unless_between,change,reason
,,unchanging,,,,,radical,This word never changes.
=nos,,=da,,,,,radical,"Nos da is a set phrase, so da stays as it is."
=wythnos,,=diwethaf,,,,,radical or soft,Diwethaf may stay as it is after wythnos.
=pum or =saith or =wyth or =naw or hundred,,=blynedd,,,,,nasal,Blynedd takes a nasal mutation after this number.
=un,,=blynedd,,=ar,,,soft or nasal,"Blynedd softens after un, or takes a nasal mutation in a larger number, as in un mlynedd ar ddeg."
=deg,,=blynedd,,,,,nasal or radical,"Blynedd takes a nasal mutation after deg, or stays as it is."
=pum or =saith or =wyth or =naw or =deg or hundred,,=diwrnod,,,,,radical or nasal,"Diwrnod stays as it is after this number, or takes a nasal mutation."
article,,=dau or =dwy,,,,,soft,Dau and dwy soften after the article.
article or =un,,feminine -plural,ll rh,,,,radical,"Ll and rh stay as they are after the article or un, even in a feminine noun."
article or =un,,feminine -plural,,,,,soft,A feminine singular noun softens after the article or un.
article or =un,,noun,,,,,radical,Only a feminine singular noun softens after the article or un.
article or =un,,adjective or before_noun or numeral -keeps,,,,,radical or soft,This softens when what it describes is feminine.
article,,numeral keeps,,,,,radical,This number stays as it is after the article.
='n predicate,,numeral,,,=ni pronoun,-='n,soft or radical,"A number softens after yn, but stays as it is in ni'n dau, ""the two of us""."
predicate or =mor,,,ll rh,,,,radical,"Ll and rh stay as they are after this yn, and after mor."
predicate or =mor,,,,,,,soft,A description softens after yn or mor.
in,,=Cymraeg,,,,,soft or nasal,Yn Gymraeg is a set phrase.
in,,,,,,,nasal,"Yn causes a nasal mutation when it means ""in""."
=fy,,,,,,,nasal,Fy causes a nasal mutation.
his,,,,,,,soft,"""His"" causes a soft mutation."
her,,-glide,a e i o u w y,,,,h,"""Her"" adds an h to a vowel."
her,,,,,,,aspirate,"""Her"" causes an aspirate mutation, which changes only p, t and c."
adds_h,,-glide,a e i o u w y,,,,h,This possessive adds an h to a vowel.
adds_h,,,,,,,radical,This possessive leaves a consonant alone.
negative,,verb,p t c,,,,aspirate,"A negative verb takes an aspirate mutation if it begins with p, t or c."
negative,,verb,,,,,soft,"A negative verb softens, unless it begins with p, t or c."
=neu,,verb,,,,,radical or soft,A verb with an ending may stay as it is after neu.
=newydd,,verbnoun,,,,,soft,"A verbnoun softens after newydd, which then means ""have just""."
=sut,,noun,,,,,soft,"A noun softens after sut, which then means ""what kind of""."
numeral softens,,digit,,,,,soft or radical,"A number softens after dau or dwy, or stays as it is in counting."
numeral aspirates,,digit,,,,,aspirate or radical,"A number takes an aspirate mutation after tri or chwe, or stays as it is in counting."
softens,,,,,,,soft,The word before causes a soft mutation.
=na,,noun or numeral or before_noun,,,=ma or ='ma,-=na,aspirate or soft,"Na causes an aspirate mutation, but ma na may be short for mae yna, which causes a soft one."
aspirates,,-adverbial,,,,,aspirate,"The word before causes an aspirate mutation, which changes only p, t and c."
aspirates,,adverbial,,,,,aspirate or soft,"The word before causes an aspirate mutation, unless this word softens to say when."
progressive or =wedi,,verbnoun,,,question,=sy or =sydd,radical or soft,"A verbnoun may stay as it is, or soften after this question word, since ei has been left out."
keeps,,,,,,,radical,The word before leaves the next one alone.
before_noun,,noun,,,,,soft,A noun softens when its adjective comes first.
pronoun,,=diolch,,,,,soft or radical,"Diolch softens after a pronoun, or stays as it is when it's a thank-you."
pronoun,,period,,=ma or ='ma or =yma or =fory or =yfory or =ddoe or =nesaf or =diwethaf,,,soft or radical,"This softens after a pronoun, or stays as it is when it says when."
pronoun -=i -=o,,period,,weekday,,,soft or radical,"This softens after a pronoun, or stays as it is when it says when."
pronoun,,noun or verbnoun or numeral or verb,,,,,soft,What follows a subject pronoun softens.
pronoun,,,,,,,radical or soft,This may soften after a pronoun.
has_subject,,noun or verbnoun or numeral or before_noun,,,,,soft,The object of a verb with an ending softens.
,,=bod,,pronoun,,,radical or soft or nasal,"Bod may change by itself when it means ""that""."
verbnoun,,verbnoun,,,question,=sy or =sydd,radical or soft,"A verbnoun may stay as it is, or soften after this question word, since ei has been left out."
,,=bod,,,,,radical or soft or nasal,"Bod may change by itself when it means ""that""."
,,adverbial,,,,,radical or soft,A word that says when or how much may soften by itself.
be,,noun,,,,,radical,The subject stays as it is.
numeral,,noun,,,,,radical,This number leaves its noun alone.
verbnoun,,noun or verbnoun,,,,,radical,The object of a verbnoun stays as it is.
=yna,,noun or numeral or before_noun,,,,,soft or radical,The subject softens after mae yna.
=ac,,numeral,,time_unit,,,radical or soft,A number may soften by itself when it says when or how often.
=ac,,noun or verbnoun or numeral or before_noun,,,,,radical,Ac leaves the next word alone.
verb or preposition or =yna,noun or article or possessive or adjective or before_noun or numeral or pronoun or joins or in_phrase,noun or verbnoun or numeral or before_noun,,,,,radical or soft,"This softens if it's a verb's object, or if a phrase has come between it and its verb."
feminine -plural,adjective or =iawn,=bach,,,,,soft or radical,"Bach softens after a feminine singular noun, though often not in the north."
feminine -plural,adjective or =iawn,adjective,,,,,soft,An adjective softens after a feminine singular noun.
feminine -plural,adjective,noun or verbnoun,,,,,radical or soft,This softens if it describes the feminine noun before it.
feminine -plural -name -place,noun or verbnoun or adjective or =iawn,adjective,,,,,radical or soft,"An adjective softens if it describes this feminine noun, and stays as it is if it describes the word between them."
hides_trigger,adjective or =iawn,adjective,,,,,radical or soft,"This may soften for a word further back, as in nos Lun ddiwethaf."
noun,adjective or =iawn,adjective,,,,,radical,An adjective stays as it is after a masculine or plural noun.
start,,verb,,,,,radical or soft or aspirate,A verb may change at the start of a question or a denial.
,,verb,,,,,radical or soft or aspirate,A verb may change after a particle that's been left out.
,,numeral,,time_unit,,,radical or soft,A number may soften by itself when it says when or how often.
=da or =iawn,,noun plural,,,,,radical or soft,"A plural noun stays as it is here, or softens when it names those who are spoken to."
start,,=parod,,,,,radical or soft,"Parod may soften at the start of a sentence, where yn has been left out."
=hefyd or =yma or =ma or ='ma or =yno or =ddoe or =heddiw or =heno or =fory or =yfory,,noun,,,,,radical or soft,"A noun stays as it is after this adverb, or softens if the adverb has come between it and its verb."
hides_trigger,noun or article or possessive or adjective or before_noun or numeral or pronoun or joins or in_phrase,noun or verbnoun or numeral or before_noun,,,,,radical or soft,This softens if a phrase has come between it and its verb.
question,,verbnoun,,,,,radical or soft,"A verbnoun may stay as it is, or soften after this question word, since i has been left out."
