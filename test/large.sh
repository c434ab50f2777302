#!/bin/sh
# A large excavation: 500 types with 40 traits, and 100,000 fragments in 2,000 layers.
set -e

mkdir dig
awk 'BEGIN {
  printf "Type"; for (trait = 1; trait <= 40; trait++) printf ",Trait %d", trait; print ""
  for (type = 0; type < 500; type++) {
    printf "Ware %d", type; for (trait = 1; trait <= 40; trait++) printf ",v%d", type % (trait + 10); print ""
  }
}' > dig/types.csv

# Traits 13 and 15 give a type's number modulo 23 and 25, which together tell it from the others.
awk 'BEGIN {
  printf "["
  for (n = 0; n < 50000; n++) {
    type = n % 500
    printf "%s{\"tag\":{\"label\":\"old-%d\",\"layer\":\"%d\",\"grams\":2},", n ? "," : "", n, n % 2000
    printf "\"observations\":[{\"topic\":{\"feature\":\"trait 13\"},\"answer\":{\"saw\":\"v%d\"}},", type % 23
    printf "{\"topic\":{\"feature\":\"trait 15\"},\"answer\":{\"saw\":\"v%d\"}}],", type % 25
    printf "\"status\":{\"recorded\":[\"Ware %d\"]}}", type
  }
  print "]"
}' > dig/finds.json

awk 'BEGIN { print "label,layer,grams"; for (n = 0; n < 50000; n++) printf "new-%d,%d,0.5\n", n, n % 2000 }' > tray.csv

# Prints the number of identified fragments, the number waiting, and the weight of them all.
summary() {
  "$PROGRAM" dig --totals > totals.csv
  awk -F, 'NR > 1 { count[$2] += $4; grams += $5 } END { print count["identified"], count["waiting"], grams }' totals.csv
}

test "$("$PROGRAM" dig --add tray.csv)" = "Queued 50,000 fragments."
test "$(summary)" = "50000 50000 125000"

# Dropping one type requeues its 100 fragments, and loses no weight.
grep -v '^Ware 7,' dig/types.csv > revised.csv
mv revised.csv dig/types.csv
test "$(summary)" = "49900 50100 125000"

# As many bags again, each as full as a bag can be.
awk 'BEGIN { print "label,layer,grams,count"; for (n = 0; n < 100000; n++) printf "bag-%d,full,1,999999\n", n }' > bags.csv
test "$("$PROGRAM" dig --add bags.csv)" = "Queued 100,000 fragments."
"$PROGRAM" dig --add bags.csv > again.txt
grep -qx 'Queued 0 fragments.' again.txt
"$PROGRAM" dig --totals > totals.csv
grep -qx 'full,waiting,,99999900000,100000.00' totals.csv
