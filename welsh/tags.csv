tag,meaning
fixed,"Is only ever written as it's listed. The server itself knows this tag, and never changes such a word."
unchanging,"Never changes, though a learner might think that it does"
glide,"Has a w that's a consonant, at its start or after its g"
noun,A noun
feminine,A feminine noun. Any other noun is masculine or plural.
plural,A plural noun
place,The name of a place
name,The name of a person
adverbial,Can say when or how much with no preposition
time_unit,A unit of time that a number can count to say when or how often
period,"A stretch of time that says when together with its next word, as in bore ma or dydd Llun"
weekday,"A day of the week. Tag it fixed, so that its other forms stay unknown, as in nos Lun and dy lun."
hides_trigger,"May come between a word and whatever softens it, as ma does in rhaid i'r dyn ma fynd"
adjective,An adjective
before_noun,Comes before its noun
numeral,A number
digit,A number from one to nine
hundred,"The can that means ""hundred"", in any of its forms"
verbnoun,A verb as the dictionary lists it
verb,A verb with an ending
has_subject,A verb whose ending says who does it
be,A form of bod that never changes
pronoun,A pronoun
article,The
possessive,"My, your, his and so on"
his,His
her,Her
adds_h,A possessive that adds an h and changes nothing else
preposition,A preposition
conjunction,A conjunction
joins,"A conjunction that can join two nouns, as in Mam a Dad"
in_phrase,"Another small word that can be part of a noun phrase, as hwn is in rhaid i'r dyn hwn fynd. Tag a word with this to let a verb or a preposition reach across it, in both of the rules that do so."
in,"The yn that means ""in"""
predicate,The yn that comes before a description
progressive,The yn that comes before an action
particle,A small word before a verb
negative,A particle that makes its verb negative
question,"A question word that can be the object of a verbnoun, as in beth wyt ti'n wneud"
which,"Pa, in any of its forms"
softens,Causes a soft mutation
aspirates,Causes an aspirate mutation
keeps,Leaves the next word alone
