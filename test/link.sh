#!/bin/sh
# Each dig keeps its own copy of types.csv. The built program's limits see to that.
set -e

mkdir dig
printf 'Type,Colour\nA,red\n' > shared.csv
ln -s ../shared.csv dig/types.csv
code=0
"$PROGRAM" dig --totals 2> error.txt || code=$?
test "$code" = 1
grep -q 'types.csv' error.txt

rm dig/types.csv
cp shared.csv dig/types.csv
test "$("$PROGRAM" dig --totals)" = "layer,status,type,count,grams"
