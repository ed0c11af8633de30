#!/bin/sh
# Files one batch of 300 full sheets, in which one sheet's back was skipped, by answering each
# question that the built program asks.
set -eu
mkdir job job/crops
cd job

awk 'BEGIN {
  print "stock,batch" > "stock.csv"
  print "crop,batch,side,scan,row,column" > "crops.csv"
  print "stock,front,back" > "pairs.csv"
  for (card = 0; card < 2700; card++) {
    sheet = int(card / 9); row = int(card % 9 / 3) + 1; column = card % 3 + 1
    print card ",box" > "stock.csv"
    print "f" card ",box,front," sheet "," row "," column > "crops.csv"
    file = "crops/f" card; print card > file; close(file)
    if (sheet == 111) continue
    print "b" card ",box,back," (300 - sheet) "," (4 - row) "," column > "crops.csv"
    file = "crops/b" card; print card > file; close(file)
  }
}'

questions=0
while :; do
  "$PROGRAM" preview . > ../out || [ $? -eq 1 ]
  card=$(sed -n 's/^  Find \([0-9]*\),.*/\1/p' ../out)
  [ -n "$card" ] || break
  questions=$((questions + 1))
  [ "$questions" -le 11 ] || { echo "too many questions"; exit 1; }
  if [ -e "crops/b$card" ]; then back=b$card; else back=none; fi
  echo "$card,f$card,$back" >> pairs.csv
done

grep -qF 'Skipped: the back of the sheet with 999 to 1007' ../out

# Most of the sheets were taken on trust.
"$PROGRAM" file . > ../out 2> ../err || [ $? -eq 2 ]
grep -qF -- --checked ../err
[ ! -e listings ]

# Two pictures that were swapped since the preview stop the filing.
swap() { mv crops/b7 ../spare; mv crops/b8 crops/b7; mv ../spare crops/b8; }
swap
"$PROGRAM" file --checked . > ../out 2> ../err || [ $? -eq 2 ]
grep -qF "haven't been previewed" ../err
[ ! -e listings ]
swap

# The filing is killed after about 50 cards, and a second run files the rest.
"$PROGRAM" file --checked . > ../out &
filing=$!
for _ in $(seq 3000); do
  [ ! -e listings/50 ] || break
  sleep 0.02
done
kill -9 "$filing" 2> ../err || true  # On a very fast disk, it may have finished.
wait "$filing" 2> ../err || true
left=$((2691 - $(ls listings | wc -l)))
"$PROGRAM" file . > ../out || [ $? -eq 1 ]
grep -qF 'Batch box: 2691 filed, 9 missing a picture' ../out
tr -d , < ../out | grep -q "^Filed $left new card"
[ ! -e preview.html ]
[ ! -e .filing ]

# Each picture holds its own stock number.
awk '{ split(FILENAME, path, "/"); if (path[2] == $0) right++ } END { exit right != 2 * 2691 }' listings/*/*
