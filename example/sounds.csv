sound,frequency
l,9.4
s,7.7
k,6.4
t,6.4
r,5.9
d,5.1
ɑː,4.8
ʉː,4.5
iː,4.4
oː,3.8
n,3.6
a,3.4
h,3.1
b,3.0
v,3.0
uː,2.8
g,2.4
eː,2.4
f,2.2
øː,2.2
m,1.9
j,1.6
ɔ,1.6
ɧ,1.4
ɛ,1.4
p,1.2
ɕ,1.2
ɵ,1.0
ɛː,0.9
ŋ,0.9
yː,0.5
