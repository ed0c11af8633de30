#!/bin/sh
# Files one batch of 300 full sheets, in which one sheet's back was skipped, by answering each
# question that the built program asks.
set -eu
mkdir job job/crops
cd job

awk 'BEGIN {
  print "stock,batch" > "stock.csv"
  print "crop,batch,side,scan,row,column" > "crops.csv"
  print "stock,front,back" > "pairs.csv"
  for (card = 0; card < 2700; card++) {
    sheet = int(card / 9); row = int(card % 9 / 3) + 1; column = card % 3 + 1
    print card ",box" > "stock.csv"
    print "f" card ",box,front," sheet "," row "," column > "crops.csv"
    file = "crops/f" card; print card > file; close(file)
    if (sheet == 111) continue
    print "b" card ",box,back," (300 - sheet) "," (4 - row) "," column > "crops.csv"
    file = "crops/b" card; print card > file; close(file)
  }
}'

questions=0
while :; do
  "$PROGRAM" preview . > ../out || [ $? -eq 1 ]
  card=$(sed -n 's/^  Find \([0-9]*\),.*/\1/p' ../out)
  [ -n "$card" ] || break
  questions=$((questions + 1))
  [ "$questions" -le 11 ] || { echo "too many questions"; exit 1; }
  if [ -e "crops/b$card" ]; then back=b$card; else back=none; fi
  echo "$card,f$card,$back" >> pairs.csv
done

grep -qF 'Skipped: the back of the sheet with 999 to 1007' ../out

# Most of the sheets were taken on trust.
"$PROGRAM" file . > ../out 2> ../err || [ $? -eq 2 ]
grep -qF -- --checked ../err
[ ! -e listings ]
"$PROGRAM" file --checked . > ../out || [ $? -eq 1 ]
grep -qF 'Batch box: 2691 filed, 9 missing a picture' ../out

# Each picture holds its own stock number.
awk '{ split(FILENAME, path, "/"); if (path[2] == $0) right++ } END { exit right != 2 * 2691 }' listings/*/*
