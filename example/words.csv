word,sounds,familiarity,difficulty,recording
bil,b iː l,5.6,-6.3,bil.wav
pil,p iː l,5.2,-6.2,pil.wav
sil,s iː l,6.4,-8.0,sil.wav
mil,m iː l,7.0,-9.1,mil.wav
fil,f iː l,5.7,-8.2,fil.wav
kil,ɕ iː l,4.9,-6.9,kil.wav
ris,r iː s,5.8,-7.6,ris.wav
vis,v iː s,6.1,-4.9,vis.wav
dis,d iː s,6.4,-11.1,dis.wav
is,iː s,5.8,-9.3,is.wav
gris,g r iː s,5.1,-5.9,gris.wav
pris,p r iː s,5.4,-11.2,pris.wav
kris,k r iː s,5.9,-8.8,kris.wav
fin,f iː n,4.5,-7.9,fin.wav
vin,v iː n,5.0,-6.8,vin.wav
lin,l iː n,5.2,-6.7,lin.wav
rik,r iː k,7.0,-9.0,rik.wav
lik,l iː k,4.9,-7.0,lik.wav
vik,v iː k,6.6,-8.6,vik.wav
fik,f iː k,6.9,-9.7,fik.wav
spik,s p iː k,4.7,-7.8,spik.wav
bit,b iː t,4.8,-7.6,bit.wav
vit,v iː t,6.0,-6.0,vit.wav
dit,d iː t,5.7,-7.5,dit.wav
hit,h iː t,6.8,-7.0,hit.wav
jul,j ʉː l,5.4,-5.0,jul.wav
hjul,j ʉː l,4.8,-6.3,hjul.wav
kul,k ʉː l,6.2,-7.3,kul.wav
gul,g ʉː l,5.1,-6.2,gul.wav
ful,f ʉː l,5.1,-7.7,ful.wav
skjul,ɧ ʉː l,4.7,-4.5,skjul.wav
hus,h ʉː s,5.1,-6.1,hus.wav
mus,m ʉː s,5.9,-8.8,mus.wav
lus,l ʉː s,6.2,-8.1,lus.wav
rus,r ʉː s,5.7,-10.5,rus.wav
sus,s ʉː s,5.7,-6.8,sus.wav
bus,b ʉː s,6.0,-6.8,bus.wav
ljus,j ʉː s,6.9,-8.2,ljus.wav
bur,b ʉː r,7.0,-10.1,bur.wav
mur,m ʉː r,5.4,-10.9,mur.wav
tur,t ʉː r,6.3,-7.2,tur.wav
sur,s ʉː r,7.0,-9.5,sur.wav
lur,l ʉː r,3.8,-4.0,lur.wav
djur,j ʉː r,4.4,-8.4,djur.wav
tjur,ɕ ʉː r,5.4,-5.9,tjur.wav
buk,b ʉː k,5.1,-6.5,buk.wav
duk,d ʉː k,3.9,-3.4,duk.wav
sjuk,ɧ ʉː k,5.5,-6.8,sjuk.wav
hud,h ʉː d,6.1,-7.0,hud.wav
bud,b ʉː d,5.8,-8.6,bud.wav
ljud,j ʉː d,5.5,-6.2,ljud.wav
gud,g ʉː d,6.5,-7.7,gud.wav
bal,b ɑː l,5.7,-6.5,bal.wav
dal,d ɑː l,6.1,-6.9,dal.wav
sal,s ɑː l,5.4,-8.9,sal.wav
tal,t ɑː l,6.6,-7.0,tal.wav
val,v ɑː l,5.6,-1.4,val.wav
kal,k ɑː l,6.4,-6.0,kal.wav
hal,h ɑː l,5.7,-8.7,hal.wav
sjal,ɧ ɑː l,6.6,-7.7,sjal.wav
tak,t ɑː k,5.6,-5.4,tak.wav
bak,b ɑː k,6.5,-7.1,bak.wav
sak,s ɑː k,5.6,-4.9,sak.wav
rak,r ɑː k,6.1,-8.9,rak.wav
mat,m ɑː t,6.3,-7.1,mat.wav
fat,f ɑː t,5.6,-5.9,fat.wav
hat,h ɑː t,5.8,-3.9,hat.wav
lat,l ɑː t,5.8,-6.7,lat.wav
dag,d ɑː g,6.6,-8.4,dag.wav
lag,l ɑː g,6.5,-7.6,lag.wav
tag,t ɑː g,6.7,-8.9,tag.wav
hav,h ɑː v,6.0,-9.7,hav.wav
lav,l ɑː v,5.2,-6.8,lav.wav
nav,n ɑː v,6.0,-4.1,nav.wav
gas,g ɑː s,7.0,-11.0,gas.wav
vas,v ɑː s,4.9,-5.9,vas.wav
bas,b ɑː s,6.0,-10.6,bas.wav
ras,r ɑː s,6.0,-10.2,ras.wav
bok,b uː k,4.8,-8.6,bok.wav
kok,k uː k,5.4,-3.3,kok.wav
lok,l uː k,5.9,-7.3,lok.wav
tok,t uː k,7.0,-8.4,tok.wav
sol,s uː l,5.5,-8.6,sol.wav
pol,p uː l,6.0,-7.7,pol.wav
kjol,ɕ uː l,6.9,-8.1,kjol.wav
stol,s t uː l,6.1,-8.1,stol.wav
fot,f uː t,4.8,-8.2,fot.wav
rot,r uː t,5.6,-10.6,rot.wav
hot,h uː t,5.6,-6.9,hot.wav
bot,b uː t,5.7,-7.2,bot.wav
sot,s uː t,5.9,-8.9,sot.wav
ros,r uː s,6.2,-11.1,ros.wav
mos,m uː s,6.4,-10.0,mos.wav
mål,m oː l,6.0,-8.0,mål.wav
hål,h oː l,5.2,-8.1,hål.wav
kål,k oː l,6.8,-9.3,kål.wav
kol,k oː l,4.5,-6.1,kol.wav
nål,n oː l,5.8,-7.0,nål.wav
lås,l oː s,4.7,-8.8,lås.wav
gås,g oː s,6.4,-10.3,gås.wav
mås,m oː s,6.1,-7.3,mås.wav
sås,s oː s,5.7,-10.2,sås.wav
bås,b oː s,7.0,-8.7,bås.wav
hår,h oː r,5.8,-7.7,hår.wav
får,f oː r,4.8,-7.0,får.wav
lår,l oː r,5.8,-8.4,lår.wav
sår,s oː r,5.7,-6.4,sår.wav
tår,t oː r,6.0,-7.3,tår.wav
vår,v oː r,6.5,-6.0,vår.wav
båt,b oː t,6.4,-8.7,båt.wav
låt,l oː t,4.0,-4.9,låt.wav
våt,v oː t,5.7,-7.6,våt.wav
tåg,t oː g,6.0,-7.9,tåg.wav
våg,v oː g,5.0,-3.8,våg.wav
såg,s oː g,4.2,-6.1,såg.wav
råg,r oː g,6.5,-4.6,råg.wav
ben,b eː n,5.8,-6.3,ben.wav
ren,r eː n,4.8,-6.5,ren.wav
sen,s eː n,3.7,-8.2,sen.wav
len,l eː n,5.6,-7.2,len.wav
ved,v eː d,5.2,-4.9,ved.wav
led,l eː d,4.2,-6.1,led.wav
sed,s eː d,5.2,-8.0,sed.wav
sked,ɧ eː d,5.6,-3.9,sked.wav
del,d eː l,4.6,-4.4,del.wav
fel,f eː l,6.9,-7.8,fel.wav
hel,h eː l,5.1,-8.7,hel.wav
lök,l øː k,4.8,-3.4,lök.wav
rök,r øː k,3.7,-5.3,rök.wav
kök,ɕ øː k,5.0,-3.7,kök.wav
hök,h øː k,5.9,-9.3,hök.wav
gök,j øː k,5.1,-6.5,gök.wav
röd,r øː d,5.7,-8.6,röd.wav
död,d øː d,5.3,-7.6,död.wav
nöd,n øː d,6.0,-6.8,nöd.wav
kör,k øː r,5.8,-8.0,kör.wav
kör,ɕ øː r,6.3,-8.2,kör2.wav
rör,r øː r,4.9,-7.3,rör.wav
skör,ɧ øː r,5.3,-7.3,skör.wav
säl,s ɛː l,3.9,-5.2,säl.wav
själ,ɧ ɛː l,6.2,-5.2,själ.wav
skäl,ɧ ɛː l,5.2,-5.6,skäl.wav
häl,h ɛː l,5.8,-7.0,häl.wav
syl,s yː l,7.0,-9.8,syl.wav
kyl,ɕ yː l,6.1,-10.0,kyl.wav
katt,k a t,6.1,-7.5,katt.wav
hatt,h a t,4.7,-7.5,hatt.wav
natt,n a t,3.7,-7.7,natt.wav
ratt,r a t,5.8,-11.3,ratt.wav
lack,l a k,6.6,-5.9,lack.wav
tack,t a k,4.9,-9.0,tack.wav
hack,h a k,4.3,-8.4,hack.wav
fack,f a k,4.9,-3.2,fack.wav
hall,h a l,4.6,-5.3,hall.wav
pall,p a l,6.7,-9.1,pall.wav
fall,f a l,5.4,-5.8,fall.wav
kall,k a l,5.0,-4.7,kall.wav
tall,t a l,7.0,-7.8,tall.wav
hand,h a n d,4.9,-5.7,hand.wav
sand,s a n d,5.9,-9.5,sand.wav
land,l a n d,5.5,-6.8,land.wav
band,b a n d,6.1,-5.4,band.wav
tand,t a n d,5.2,-8.9,tand.wav
häst,h ɛ s t,4.1,-4.5,häst.wav
fest,f ɛ s t,5.2,-8.7,fest.wav
väst,v ɛ s t,7.0,-7.1,väst.wav
gäst,j ɛ s t,7.0,-9.2,gäst.wav
jäst,j ɛ s t,5.0,-8.7,jäst.wav
bock,b ɔ k,6.2,-6.6,bock.wav
lock,l ɔ k,6.0,-3.6,lock.wav
rock,r ɔ k,6.8,-9.3,rock.wav
kock,k ɔ k,6.0,-6.2,kock.wav
hund,h ɵ n d,4.9,-3.0,hund.wav
rund,r ɵ n d,6.4,-5.0,rund.wav
sund,s ɵ n d,5.1,-9.8,sund.wav
pund,p ɵ n d,6.3,-7.7,pund.wav
sång,s ɔ ŋ,5.1,-8.1,sång.wav
gång,g ɔ ŋ,5.8,-6.9,gång.wav
lång,l ɔ ŋ,5.4,-6.2,lång.wav
tång,t ɔ ŋ,7.0,-5.8,tång.wav
tid,t iː d,,,
vid,v iː d,,,
bad,b ɑː d,,,
rad,r ɑː d,,,
lek,l eː k,,,
vek,v eː k,,,
mal,m ɑː l,,,
fas,f ɑː s,,,
vall,v a l,,,
mall,m a l,,,
kur,k ʉː r,,,
mot,m uː t,,,
rest,r ɛ s t,,,
test,t ɛ s t,,,
lund,l ɵ n d,,,
