#!/bin/sh
# Runs the built program on a season's order for a large group. Each style has 30 sizes, 4 widths,
# 10 positions and 9 fits, and is ordered in full from 5 factories, 10 pairs at a time.
set -eu
styles=${STYLES:-200}

mkdir catalog
awk -v styles="$styles" '
function put(file, line) { print line > ("catalog/" file ".csv") }
BEGIN {
  put("conversions", "from_scale,from_size,to_scale,to_size")
  put("styles", "style,scale,widths,required,optional")
  put("parts", "part,mold,other_tools")
  put("dimensions", "part,dimension,mm")
  put("factories", "factory,tools")
  put("parts_lists", "style,position,first_size,last_size,widths,part")
  put("fits", "style,fit,first_position,first_dimension,second_position,second_dimension,min_mm,max_mm")
  print "style,factory,scale,size,width,pairs" > "order.csv"

  for (size = 0; size < 30; size++) {
    us = us (size ? ";" : "") size
    eu = eu (size ? ";" : "") (size + 30)
    put("conversions", "EU," (size + 30) ",US," size)
  }
  put("sizes", "scale,sizes\nUS," us "\nEU," eu)

  for (s = 0; s < styles; s++) {
    put("styles", "S" s ",US,W0;W1;W2;W3,X0;X1;X2;X3;X4;X5;X6;X7;X8;X9,")
    for (x = 0; x < 10; x++) {
      if (x > 0) put("fits", "S" s ",J" x ",X" (x - 1) ",length,X" x ",length,-1,1")
      for (size = 0; size < 30; size += 2) for (w = 0; w < 4; w++) {
        part = "P" s "-" x "-" size "-" w
        put("parts_lists", "S" s ",X" x "," size "," (size + 1) ",W" w "," part)
        put("parts", part ",M" part ",")

        # The two largest sizes have a misfit everywhere, and factory 0 has no molds for them.
        put("dimensions", part ",length," (200 + size * 4 + (size == 28 && x == 9 ? 5 : 0)))
        for (f = (size == 28); f < 5; f++) put("factories", "F" f ",M" part)
      }
    }

    for (f = 0; f < 5; f++) for (size = 30; size < 60; size++) for (w = 0; w < 4; w++)
      print "S" s ",F" f ",EU," size ",W" w ",10" > "order.csv"
  }
}'

expect() {
  [ "$2" = "$3" ] || { echo "$1: expected $3, but got $2"; exit 1; }
}

code=0
"$PROGRAM" check catalog order.csv > report || code=$?
expect "exit code" $code 1
expect total "$(tail -n 1 report | tr -d ,)" "Affected: $((styles * 400)) of $((styles * 6000)) pairs"
expect molds "$(grep -c '^  EU 58 to 59, 20 pairs: shared mold mismatch (J9)$' report)" $((styles * 20))
expect tools "$(grep -c '^  EU 58 to 59, 20 pairs: missing tooling' report)" $((styles * 40))
expect failures "$(grep -c '^  EU' report)" $((styles * 60))

"$PROGRAM" expand catalog order.csv > expansion
expect parts "$(grep -c ',ok$' expansion)" $((styles * 6000))

if [ -w /dev/full ]; then
  code=0
  "$PROGRAM" check catalog order.csv > /dev/full 2> errors || code=$?
  expect "exit code when the output is lost" $code 3
fi
