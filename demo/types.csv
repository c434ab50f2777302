Type,Colour,Inclusions,Surface,Made,Decoration,Rim form,Base form,Handle form
(question),What colour is a fresh break?,What can you see in the clay?,How is the outside finished?,How was it made?,How is it decorated?,What shape is the rim?,What shape is the base?,What shape is the handle?
(needs),,,,,,rim,base,handle
Samian bowl,red,nothing,glossy slip,wheel,moulded|none,bead,footring,
Samian cup,red,nothing,glossy slip,wheel,none,plain,footring,
Oxford red-slip bowl,red|orange,mica,matt slip,wheel,rouletted|none,bead|flanged,footring,
Nene Valley beaker,white|orange,nothing,matt slip,wheel,barbotine|rouletted,plain|everted,pedestal,
Black-burnished jar,black,sand,burnished,hand,lattice|none,everted,flat,
Black-burnished bowl,black,sand,burnished,hand,lattice|none,flanged,flat,
Greyware jar,grey,sand,rough|burnished,wheel,lattice|none,everted,flat,
Greyware jug,grey,sand,rough,wheel,none,bead,flat,strap
Severn Valley tankard,orange,mica,burnished,wheel,lattice|none,bead,footring,strap
Verulamium flagon,white|buff,sand,rough,wheel,none,ringed,footring,strap
Verulamium mortarium,white|buff,sand,rough,wheel,none,flanged,flat,
Baetican amphora,buff,sand|mica,rough,wheel,none,bead,rounded,rod
Shelly jar,black|grey,shell,rough,hand|wheel,combed|none,everted,flat,
Grog-tempered jar,black|grey,grog,rough|burnished,hand,?,everted|bead,flat,
