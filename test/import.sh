#!/bin/sh
# Imports one batch of 2,000 sheets with the built program. Every other sheet lacks its top row, so
# it has to be placed by the guides.
set -eu
mkdir job job/crops
cd job
printf 'stock,batch\nS1,box\n' > stock.csv

awk 'BEGIN {
  srand(1)
  print "crop,image,x,y,width,height" > "boxes.csv"
  print "crop,batch,side,scan,row,column" > "../expected"
  for (scan = 0; scan < 4000; scan++) {
    side = scan < 2000 ? "front" : "back"; sheet = scan % 2000
    left = int(rand() * 350); top = int(rand() * 500)
    for (pocket = sheet % 2 * 3; pocket < 9; pocket++) {
      crop = scan "-" pocket; row = int(pocket / 3); column = pocket % 3
      printf "%s,box-%s-%04d.png,%d,%d,%d,%d\n", crop, side, sheet, left + 800 * column,
        top + 1100 * row, 745 + rand() * 10, 1045 + rand() * 10 > "boxes.csv"
      print crop ",box," side "," sheet "," row + 1 "," column + 1 > "../expected"
      file = "crops/" crop; printf "" > file; close(file)
    }
  }
}'

for report in '30000 added, 0 not new' '0 added, 30000 not new'; do
  "$PROGRAM" import . > ../out
  [ "$(cat ../out)" = "Batch box: $report" ]
  cmp crops.csv ../expected
done

[ "$(ls -A | tr '\n' ' ')" = 'boxes.csv crops crops.csv stock.csv ' ]
