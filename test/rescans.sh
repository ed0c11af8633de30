#!/bin/sh
# Files most of a batch of 300 full sheets, a third of them from rescans, with the built program.
# Then sells cards, takes out the first scans, adds the missed backs and files those.
set -eu
mkdir job job/crops
cd job

write_lists() {
  awk -v later="$1" 'function list(crop, side, scan, column) {
    print crop ",box," side "," scan "," row "," column > "crops.csv"
    if (later && !missed) return  # It has been filed.
    file = "crops/" crop; print card > file; close(file)
  }

  BEGIN {
    print "stock,batch" > "stock.csv"
    print "crop,batch,side,scan,row,column" > "crops.csv"
    print "stock,front,back" > "pairs.csv"
    for (card = 0; card < 2700; card++) {
      sheet = int(card / 9); row = int(card % 9 / 3) + 1; column = card % 3 + 1
      rescanned = sheet % 3 == 0; missed = sheet % 3 == 1
      if (later && !missed && card % 7 == 0) continue
      print card ",box" > "stock.csv"
      list("f" card, "front", sheet, column)
      if (later ? !rescanned : !missed) list("b" card, "back", sheet, 4 - column)
      if (rescanned) list("r" card, "back", 600 - sheet, 4 - column)
      back = missed ? "none" : (rescanned ? "r" : "b") card
      if (!later && card % 9 == 0) print card ",f" card "," back > "pairs.csv"
    }
  }'
}

write_lists 0
"$PROGRAM" preview . > ../out || [ $? -eq 1 ]
"$PROGRAM" file --checked . > ../out || [ $? -eq 1 ]
grep -qF 'Batch box: 1800 filed, 900 missing a picture' ../out

write_lists 1
"$PROGRAM" preview . > ../out
"$PROGRAM" file --checked . > ../out

# Each picture holds its own stock number.
awk '{ split(FILENAME, path, "/"); if (path[2] == $0) right++ } END { exit right != 2 * 2700 }' listings/*/*
