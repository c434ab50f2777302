label,layer,grams
A-1,104,12.5
A-2,104,31
A-3,104,4.2
A-4,104,148
A-5,109,22.8
A-6,109,7
