#!/bin/sh
# Files 100 sheets with the built program into folders that were made first, and kills it on the way.
set -eu
mkdir job job/crops
cd job

# The last card has no crops, so it's never filed.
seq 0 900 | sed 's|.*|listings/&/close-ups|' | xargs mkdir -p
awk 'BEGIN {
  print "stock,batch" > "stock.csv"
  print "crop,batch,side,scan,row,column" > "crops.csv"
  print "stock,front,back" > "pairs.csv"
  for (card = 0; card <= 900; card++) {
    file = "listings/" card "/close-ups/corner.jpg"; print card > file; close(file)
    print card "," (card < 900 ? "box" : "tin") > "stock.csv"
    if (card == 900) continue
    sheet = int(card / 9); row = int(card % 9 / 3) + 1; column = card % 3 + 1
    print "f" card ",box,front," sheet "," row "," column > "crops.csv"
    print "b" card ",box,back," sheet "," row "," (4 - column) > "crops.csv"
    file = "crops/f" card; print card > file; close(file)
    file = "crops/b" card; print card > file; close(file)
    if (card % 9 == 0) print card ",f" card ",b" card > "pairs.csv"
  }
}'

folders() { ls -di listings/* listings/*/close-ups/*; }
having() { ls listings/*/"$1" | cut -d / -f 2; }
folders > ../made

"$PROGRAM" preview . > ../out || [ $? -eq 1 ]
grep -qF 'Batch box: 900 ready' ../out

for card in 20 40 60 80; do
  "$PROGRAM" file . > ../out &
  filing=$!
  for _ in $(seq 3000); do
    [ ! -e "listings/$card/back" ] || break
    sleep 0.02
  done
  kill -9 "$filing" 2> ../err || true  # On a very fast disk, it may have finished.
  wait "$filing" 2> ../err || true
  [ "$(having front)" = "$(having back)" ]
done

"$PROGRAM" file . > ../out || [ $? -eq 1 ]
grep -qF 'Batch box: 900 filed' ../out
[ ! -e .filing ]
[ "$(ls listings/900)" = close-ups ]

# They're the very same folders, and each picture holds its own stock number.
folders | cmp - ../made
awk '{ split(FILENAME, path, "/"); if (path[2] == $0) right++ } END { exit right != 2 * 900 + 901 }' \
  listings/*/front listings/*/back listings/*/close-ups/*
