word,before,letters,write,reason
=y,-glide,a e i o u w y h,yr,Y is written yr before a vowel or h.
=y,,,y,Yr is written y before a consonant.
in,,m,ym,Yn is written ym before m and mh.
in,,ng,yng,Yn is written yng before ng and ngh.
in,,,yn,Yn keeps its n before this letter.
