#!/bin/sh
# Plans 150,000 order lines in 3,000 styles. Each style is ordered from one factory, in 25 sizes and
# 2 widths, 10 pairs at a time. That factory has the lasts of sizes 0 to 9, and the next three have
# those of 10 to 19. Nobody has those of 20 to 23, and the parts list has none for 24.
set -eu
styles=${STYLES:-3000}
factories=${FACTORIES:-40}

mkdir catalog
awk -v styles="$styles" -v factories="$factories" '
function put(file, line) { print line > ("catalog/" file ".csv") }
function give(factory, tool) { put("factories", "F" (factory % factories) "," tool) }
BEGIN {
  put("conversions", "from_scale,from_size,to_scale,to_size")
  put("styles", "style,scale,widths,required,optional")
  put("parts", "part,mold,other_tools")
  put("dimensions", "part,dimension,mm")
  put("factories", "factory,tools")
  put("parts_lists", "style,position,first_size,last_size,widths,part")
  put("fits", "style,fit,first_position,first_dimension,second_position,second_dimension,min_mm,max_mm")
  print "style,factory,scale,size,width,pairs" > "order.csv"
  print "factory,pairs" > "room.csv"

  for (size = 0; size < 25; size++) us = us (size ? ";" : "") size
  put("sizes", "scale,sizes\nUS," us)
  for (f = 0; f < factories; f++) {
    give(f, "PRESS")
    print "F" f ",1005" > "room.csv"
  }

  for (s = 0; s < styles; s++) {
    put("styles", "S" s ",US,W0;W1,sole;last,")
    put("parts", "SOLE" s ",M" s ",PRESS")
    put("parts_lists", "S" s ",sole,0,24,*,SOLE" s)
    for (f = 0; f < 4; f++) give(s + f, "M" s)
    for (size = 0; size < 24; size++) {
      last = "L" s "-" size
      put("parts", last ",," last)
      put("parts_lists", "S" s ",last," size "," size ",*," last)
      if (size < 10) give(s, last)
      else if (size < 20) for (f = 1; f < 4; f++) give(s + f, last)
    }
  }

  for (size = 24; size >= 0; size--) for (w = 0; w < 2; w++) for (s = 0; s < styles; s++)
    print "S" s ",F" (s % factories) ",US," size ",W" w ",10" > "order.csv"
}'

expect() {
  [ "$2" = "$3" ] || { echo "$1: expected $3, but got $2"; exit 1; }
}

# Runs the program, which has to find some pairs that can't be built.
run() {
  code=0
  "$PROGRAM" "$@" > output || code=$?
  expect "exit code of $*" $code 1
}

last_line() { tail -n 1 output | tr -d ,; }

totals() {
  echo "Of $((styles * 500)) pairs: $((styles * 200)) ready $1 moved $2 waiting $((styles * 20)) blocked"
}

run plan catalog order.csv
expect totals "$(last_line)" "$(totals $((styles * 200)) $((styles * 80)))"
expect moves "$(grep -c '^Move .*, US 10 to 19, 100 pairs: ' output)" $((styles * 2))
expect tools "$(grep -c '^Get .*: needed by 20 pairs, frees 20$' output)" $((styles * 4))

# Each factory fills its room, but for 5 pairs.
moved=$((factories * 1000))
run plan catalog order.csv --room room.csv
expect "totals with room" "$(last_line)" "$(totals $moved $((styles * 280 - moved)))"
expect freed "$(awk '/^Get/ { sum += $NF } END { print sum }' output)" $((styles * 280 - moved))

run plan catalog order.csv --room room.csv --revised
mv output revised.csv
expect "revised cells" "$(cut -d, -f1,3- revised.csv | cksum)" "$(cut -d, -f1,3- order.csv | cksum)"
expect "revised factories" "$(paste order.csv revised.csv | awk '$1 != $2 { n++ } END { print n }')" $((moved / 10))
run check catalog revised.csv
expect "revised order" "$(last_line)" "Affected: $((styles * 300 - moved)) of $((styles * 500)) pairs"

for command in plan check; do
  run $command catalog order.csv
  mv output $command.whole
done

# Half sizes that nobody ordered have no last, so they couldn't move, and don't lack tooling there.
awk 'BEGIN {
  printf "scale,sizes\nUS,0"
  for (size = 1; size < 25; size++) printf ";%d.5;%d", size - 1, size
}' > catalog/sizes.csv

run plan catalog order.csv
expect "single moves" "$(grep -c '^Move .*, US 1[0-9], 10 pairs: ' output)" $((styles * 20))
run check catalog order.csv
expect "single failures" "$(grep -c '^  US [0-9]*, 10 pairs: missing tooling (last)$' output)" $((styles * 28))

# Once each has the last of the size below it, they change neither the plan nor the report.
awk -F, -v OFS=, '$2 == "last" { $4 = $4 ".5" } 1' catalog/parts_lists.csv > rows
mv rows catalog/parts_lists.csv

for command in plan check; do
  run $command catalog order.csv
  cmp output $command.whole
done

expect failures "$(grep -c '^  US 10 to 23, 140 pairs: missing tooling (last)$' output)" $((styles * 2))
