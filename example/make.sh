#!/bin/sh
# make.sh FOLDER
#
# Makes a job to try, with drawn cards for crops. Each picture says whose front or back it is.
set -eu
mkdir "$1" "$1/crops"
cd "$1"
echo stock,batch,title > stock.csv
echo crop,batch,side,scan,row,column > crops.csv
echo stock,front,back > pairs.csv
crop=0

# stock BATCH FIRST LAST
stock() {
  for card in $(seq "$2" "$3"); do echo "S$card,$1,Card $card" >> stock.csv; done
}

# scan BATCH SIDE NUMBER, and then the card in each of the nine pockets, or - for an empty one.
scan() {
  batch=$1 side=$2 number=$3 pocket=0
  shift 3
  for card; do
    if [ "$card" != - ]; then
      crop=$((crop + 1))
      echo "$crop.svg,$batch,$side,$number,$((pocket / 3 + 1)),$((pocket % 3 + 1))" >> crops.csv
      cat > "crops/$crop.svg" <<SVG
<svg xmlns="http://www.w3.org/2000/svg" viewBox="0 0 250 350">
<rect width="250" height="350" rx="14" fill="hsl($((card * 47 % 360)), 60%, 75%)"/>
<text x="125" y="185" font-size="36" text-anchor="middle">$side of $card</text>
</svg>
SVG
    fi
    pocket=$((pocket + 1))
  done
}

# Turned left to right, with the backs in reverse order, and one of them scanned twice.
stock binder 1 13
scan binder front 1   1 2 3   4 5 6   7 8 9
scan binder front 2   10 11 12   13 - -   - - -
scan binder back 1   12 11 10   - - 13   - - -
scan binder back 2   3 2 1   6 5 4   9 8 7
scan binder back 3   3 2 1   6 5 4   9 8 7

# Turned top to bottom, but full sheets can't show that. They're alike, so one ends up on trust.
stock shoebox 14 31
scan shoebox front 1   14 15 16   17 18 19   20 21 22
scan shoebox front 2   23 24 25   26 27 28   29 30 31
scan shoebox back 1   20 21 22   17 18 19   14 15 16
scan shoebox back 2   29 30 31   26 27 28   23 24 25
