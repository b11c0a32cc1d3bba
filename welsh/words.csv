word,tags,meaning
y,fixed article,the
'r,fixed article,the
fy,fixed possessive,my
dy,fixed possessive softens,your
'th,fixed possessive softens,your
ei,fixed possessive his,his
'i,fixed possessive his,his
'w,fixed possessive his,his
ei,fixed possessive her,her
'i,fixed possessive her,her
'w,fixed possessive her,her
ein,fixed possessive adds_h,our
'n,fixed possessive adds_h,our
eu,fixed possessive adds_h,their
'u,fixed possessive adds_h,their
'w,fixed possessive adds_h,their
'm,fixed possessive adds_h,my
eich,fixed possessive keeps,your
'ch,fixed possessive keeps,your
yn,fixed preposition in,in
yn,fixed predicate,before a description
'n,fixed predicate,before a description
yn,fixed progressive keeps,before an action
'n,fixed progressive keeps,before an action
am,fixed preposition softens,"about, for"
ar,fixed preposition softens,on
at,fixed preposition softens,towards
dan,fixed preposition softens,under
tan,fixed preposition softens,until
than,fixed preposition softens,under
than,fixed preposition softens,until
dros,fixed preposition softens,over
tros,fixed preposition softens,over
drwy,fixed preposition softens,through
trwy,fixed preposition softens,through
gan,fixed preposition softens,"by, with"
chan,fixed preposition softens,"by, with"
heb,fixed preposition softens,without
hyd,fixed preposition softens,as far as
i,fixed preposition softens,to
o,fixed preposition softens,"from, of"
wrth,fixed preposition softens,by
â,fixed preposition aspirates,"with, as"
gyda,fixed preposition aspirates,with
tua,fixed preposition aspirates,towards
mewn,fixed preposition keeps,in a
rhwng,fixed preposition keeps,between
wedi,fixed preposition keeps,after
cyn,fixed preposition keeps,before
efo,fixed preposition keeps,with
fel,fixed preposition keeps,like
ers,fixed preposition keeps,since
gen,fixed preposition,"with (me, you)"
a,fixed conjunction joins aspirates,and
na,fixed conjunction joins aspirates,"than, nor"
neu,fixed conjunction joins softens,or
ac,fixed conjunction joins,and
ond,fixed conjunction,but
os,fixed conjunction,if
achos,fixed conjunction,because
a,fixed particle softens,"who, or before a question"
fe,fixed particle softens,before a statement
mi,fixed particle softens,before a statement
pan,fixed particle softens,when
y,fixed particle keeps,that
ni,fixed particle negative,not
na,fixed particle negative,that … not
dyma,fixed softens,here is
dyna,fixed softens,there is
pa,fixed question which softens,which
ba,fixed question which softens,which
pha,fixed question which softens,which
mha,fixed question which softens,which
rhy,fixed softens,too
go,fixed softens,fairly
mor,fixed,"so, as"
iawn,fixed in_phrase,very
yma,fixed in_phrase,here
ma,fixed hides_trigger,"here, this"
'ma,fixed hides_trigger,"here, this"
ma',fixed,short for mae
yna,fixed,there
yno,fixed,there
heddiw,fixed,today
heno,fixed,tonight
ddoe,fixed,yesterday
yfory,fixed,tomorrow
fory,fixed hides_trigger,tomorrow
hefyd,fixed,too
nawr,fixed,now
byth,fixed,ever
ble,fixed,where
beth,fixed question,what
be,fixed question,what
pwy,fixed question in_phrase,who
bwy,fixed question in_phrase,who
phwy,fixed question in_phrase,who
faint,fixed question,"how much, how many"
sut,fixed,how
pam,fixed,why
hwn,fixed in_phrase,this
hon,fixed in_phrase,this
hyn,fixed in_phrase,"this, these"
na,fixed,no
i,fixed pronoun,"I, me"
fi,fixed pronoun,"I, me"
mi,fixed pronoun,me
ti,fixed pronoun,you
di,fixed pronoun,you
e,fixed pronoun,"he, him"
fe,fixed pronoun,"he, him"
o,fixed pronoun,"he, him"
fo,fixed pronoun,"he, him"
hi,fixed pronoun,"she, her"
ni,fixed pronoun,"we, us"
chi,fixed pronoun,you
hwy,fixed pronoun,"they, them"
nhw,fixed pronoun,"they, them"
dw,fixed be,am
rydw,fixed be,am
dwyt,fixed be,are not
wyt,fixed be,are
rwyt,fixed be,are
mae,fixed be,is
maen,fixed be,are
ydy,fixed be,is
yw,fixed be,is
dydy,fixed be,is not
oes,fixed be,is there
does,fixed be,there is not
oedd,fixed be,was
roedd,fixed be,was
sy,fixed be,who is
sydd,fixed be,who is
dyn,fixed be,are
dan,fixed be,are
dych,fixed be,are
dach,fixed be,are
Mr.,fixed noun,Mr
Mrs.,fixed noun,Mrs
Ms.,fixed noun,Ms
Dr.,fixed noun,Dr
Ben,fixed noun name,Ben
Dad,fixed noun name,Dad
Dai,fixed noun name,Dai
Dewi,fixed noun name,Dewi
Gareth,fixed noun name,Gareth
Rhys,fixed noun name,Rhys
Tom,fixed noun name,Tom
Catrin,fixed noun name feminine,Catrin
Mair,fixed noun name feminine,Mair
Megan,fixed noun name feminine,Megan
Siân,fixed noun name feminine,Siân
un,numeral digit,one
dau,numeral digit softens,two
dwy,numeral digit softens,two
tri,numeral digit aspirates,three
chwe,numeral digit aspirates,six
tair,numeral digit keeps,three
pedwar,numeral digit keeps,four
pedair,numeral digit keeps,four
pum,numeral digit keeps,five
naw,numeral digit keeps,nine
pump,numeral digit,five
chwech,numeral digit,six
saith,numeral digit,seven
wyth,numeral digit,eight
deg,numeral,ten
can,fixed numeral hundred keeps,hundred
gan,fixed numeral hundred keeps,hundred
chan,fixed numeral hundred keeps,hundred
pob,before_noun adverbial keeps,every
prif,before_noun,main
hoff,before_noun,favourite
holl,before_noun,all
rhyw,before_noun,some
unrhyw,before_noun,any
hen,adjective before_noun,old
bach,adjective,small
blasus,adjective,tasty
byr,adjective,short
caredig,adjective,kind
coch,adjective,red
cyflym,adjective,fast
Cymraeg,adjective,in Welsh
cyntaf,adjective,first
da,adjective,good
diddorol,adjective,interesting
diwethaf,adjective,last
drwg,adjective,bad
du,adjective,black
glas,adjective,blue
gorau,adjective,best
hapus,adjective,happy
hir,adjective,long
ifanc,adjective,young
llawn,adjective,full
llwyd,adjective,grey
mawr,adjective,big
melyn,adjective,yellow
nesaf,adjective,next
newydd,adjective,new
oer,adjective,cold
parod,adjective,ready
pert,adjective,pretty
poeth,adjective,hot
prysur,adjective,busy
rhad,adjective,cheap
tal,adjective,tall
tawel,adjective,quiet
teg,adjective,fair
trist,adjective,sad
gwyn,adjective glide,white
gwen,adjective glide,white
gwyrdd,adjective glide,green
braf,adjective unchanging,fine
afal,noun,apple
amser,noun,time
arian,noun,money
athro,noun,teacher
bachgen,noun,boy
bara,noun,bread
beic,noun,bike
brawd,noun,brother
bwrdd,noun,table
bwyd,noun,food
car,noun,car
caws,noun,cheese
ceffyl,noun,horse
ci,noun,dog
cinio,noun,dinner
coffi,noun,coffee
croeso,noun,welcome
cwrw,noun,beer
dant,noun,tooth
de,noun,"south, right"
diolch,noun,thanks
drws,noun,door
dŵr,noun,water
dyn,noun,man
enw,noun,name
ffrind,noun,friend
glaw,noun,rain
gŵr,noun,husband
hun,noun,self
llaeth,noun,milk
llyfr,noun,book
mab,noun,son
meddyg,noun,doctor
môr,noun,sea
mynydd,noun,mountain
nod,noun,aim
nwy,noun,gas
parc,noun,park
pen,noun,head
plentyn,noun,child
rhaid,noun,necessity
rhif,noun,number
tad,noun,father
tân,noun,fire
te,noun,tea
teulu,noun,family
trên,noun,train
tŷ,noun,house
tywydd,noun,weather
wy,noun,egg
gwaith,noun glide,work
gwely,noun glide,bed
gwin,noun glide,wine
golff,noun unchanging,golf
bore,noun adverbial period,morning
dim,noun adverbial,"not, nothing"
diwrnod,noun adverbial time_unit,day
dydd,noun adverbial time_unit period,day
eiliad,noun adverbial time_unit,second
mis,noun adverbial time_unit period,month
munud,noun adverbial time_unit,minute
prynhawn,noun adverbial period,afternoon
Llun,fixed noun weekday hides_trigger,Monday
Mawrth,fixed noun weekday hides_trigger,Tuesday
Mercher,fixed noun weekday hides_trigger,Wednesday
Iau,fixed noun weekday hides_trigger,Thursday
Gwener,fixed noun weekday hides_trigger,Friday
Sadwrn,fixed noun weekday hides_trigger,Saturday
Sul,fixed noun weekday hides_trigger,Sunday
afon,noun feminine,river
athrawes,noun feminine,teacher
blynedd,noun feminine time_unit,years
braich,noun feminine,arm
cadair,noun feminine,chair
cân,noun feminine,song
cath,noun feminine,cat
cegin,noun feminine,kitchen
coeden,noun feminine,tree
Cymraeg,noun feminine,the Welsh language
chwaer,noun feminine,sister
de,noun feminine,"south, right"
desg,noun feminine,desk
dinas,noun feminine,city
ffordd,noun feminine,road
ffrind,noun feminine,friend
gardd,noun feminine,garden
iaith,noun feminine,language
llaw,noun feminine,hand
llong,noun feminine,ship
llwy,noun feminine,spoon
mam,noun feminine,mother
Mam,fixed noun name feminine,Mum
merch,noun feminine,"girl, daughter"
nain,noun feminine,grandmother
nant,noun feminine,stream
paned,noun feminine,cup of tea
pêl,noun feminine,ball
pobl,noun feminine,people
pont,noun feminine,bridge
problem,noun feminine,problem
rhaglen,noun feminine,programme
rhaw,noun feminine,spade
siop,noun feminine,shop
theatr,noun feminine,theatre
tref,noun feminine,town
ysgol,noun feminine,school
ystafell,noun feminine,room
gwaith,noun feminine glide time_unit,"time, occasion"
gwlad,noun feminine glide,country
gwraig,noun feminine glide,wife
gwers,noun feminine glide,lesson
wal,noun feminine glide,wall
gêm,noun feminine unchanging,game
garej,noun feminine unchanging,garage
awr,noun feminine adverbial time_unit,hour
blwyddyn,noun feminine adverbial time_unit period,year
eiliad,noun feminine adverbial time_unit,second
munud,noun feminine adverbial time_unit,minute
nos,noun feminine adverbial,night
noswaith,noun feminine adverbial time_unit,evening
wythnos,noun feminine adverbial time_unit,week
afalau,noun plural,apples
cathod,noun plural,cats
ceir,noun plural,cars
cŵn,noun plural,dogs
dynion,noun plural,men
llyfrau,noun plural,books
merched,noun plural,girls
plant,noun plural,children
tai,noun plural,houses
Aberystwyth,noun feminine place,Aberystwyth
Bangor,noun feminine place,Bangor
Caerdydd,noun feminine place,Cardiff
Caernarfon,noun feminine place,Caernarfon
Cymru,noun feminine place,Wales
Dolgellau,noun feminine place,Dolgellau
Llanelli,noun feminine place,Llanelli
Lloegr,noun feminine place,England
Llundain,noun feminine place,London
Machynlleth,noun feminine place,Machynlleth
Pontypridd,noun feminine place,Pontypridd
Rhuthun,noun feminine place,Ruthin
Tregaron,noun feminine place,Tregaron
Gwynedd,noun feminine place glide,Gwynedd
bod,verbnoun,to be
bwyta,verbnoun,to eat
byw,verbnoun,to live
cael,verbnoun,to get
canu,verbnoun,to sing
caru,verbnoun,to love
cerdded,verbnoun,to walk
clywed,verbnoun,to hear
cysgu,verbnoun,to sleep
dal,verbnoun,to catch
darllen,verbnoun,to read
diolch,verbnoun,to thank
dod,verbnoun,to come
dysgu,verbnoun,to learn
gallu,verbnoun,to be able
hoffi,verbnoun,to like
mynd,verbnoun,to go
prynu,verbnoun,to buy
rhedeg,verbnoun,to run
siarad,verbnoun,to speak
talu,verbnoun,to pay
yfed,verbnoun,to drink
gweithio,verbnoun glide,to work
gweld,verbnoun glide,to see
gwneud,verbnoun glide,to do
bydd,verb,will be
cafodd,verb,got
clywodd,verb,heard
daeth,verb,came
prynodd,verb,bought
talodd,verb,paid
gwelodd,verb glide,saw
gwnaeth,verb glide,did
gwn,fixed verb,I know
ca,verb has_subject,I may have
ces,verb has_subject,I got
clywais,verb has_subject,I heard
prynais,verb has_subject,I bought
talais,verb has_subject,I paid
gwelais,verb has_subject glide,I saw
gwelaist,verb has_subject glide,you saw
