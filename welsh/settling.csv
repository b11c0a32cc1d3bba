word,meaning,followed_by,across,pronoun,only_if_last,unless_after,unless_after_unknown,why
=ei or ='i or ='w,her,noun or verbnoun,adjective,=hi,no,verb -=bydd,yes,"Ei chath hi is ""her cat"". But Gwelodd ei dad hi is ""His father saw her""."
=ei or ='i or ='w,his,noun or verbnoun,adjective,=e or =fo,no,verb -=bydd,yes,"Ei gath e is ""his cat""."
=ei or ='i or ='w,his,noun or verbnoun,adjective,=fe or =o,yes,verb -=bydd,yes,"Before another word, fe may begin a statement and o may mean ""from""."
