label,layer,grams,count
A-1,104,240,18
A-2,104,31,
A-3,104,4.2,
A-4,104,148,7
A-5,109,22.8,3
A-6,109,7,1
