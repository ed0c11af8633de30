# cardpair

Pairs the separately scanned fronts and backs of trading cards, and files them under their stock
numbers. From the empty pockets and a few known pairs, it works out how each batch of nine-pocket
sheets was turned over, whether the backs were scanned in reverse, and which sheets were skipped or
scanned twice. If several arrangements fit, the batch waits, and you're told which card to look up.

## Try it

    stet build                               # writes tmp/main
    sh example/make.sh tmp/demo
    tmp/main preview tmp/demo                # one batch is ready, and the other asks about S19
    echo S19,41.svg,50.svg >> tmp/demo/pairs.csv
    tmp/main preview tmp/demo                # open tmp/demo/preview.html, and check the pictures
    tmp/main file tmp/demo                   # makes listings/S1/front.svg, back.svg and so on

The exit code is 0 if every card is ready or filed, 1 if a batch needs you, and 2 for an error.

## A job's folder

| You provide | Columns | |
|-|-|-|
| `crops/` | | The pictures, in any format that a browser shows. |
| `crops.csv` | `crop,batch,side,scan,row,column` | A row for each picture: its name in `crops/`, `front` or `back`, the scan's number, and its pocket as that scan shows it, from 1,1 at the top left to 3,3. |
| `stock.csv` | `stock,batch,title` | A row for each card, **in the order of the fronts' first scans**, and row by row within a sheet. The title is optional. |
| `pairs.csv` | `stock,front,back` | The known pairs, if any. The stock number may be blank. Write `none` for a side that wasn't scanned. |
| `boxes.csv` | `crop,image,x,y,width,height` | Only for `import`: where the cropper cut each picture, in whole pixels from 0 to a million. `x,y` is the top left corner. `image` names the batch, the side and the scan, as in `old-box-Back-002.5.png`. |

`preview` writes `preview.html`. `file` renames the previewed cards' crops into `listings/`, and
records them in `filed.csv`. It refuses if one of their pictures has changed since the preview. If
it's interrupted, run it again. Keep the hidden `.filing` folder until then, since it holds the card
that was being moved, and perhaps your folder for that card. If it's lost, `preview` and `file` stop
until you take the rows of the cards that are still in `crops/` out of `filed.csv`.

While a filed card has a crop in `crops/`, its listing only counts if it's a folder with both pictures,
and that crop has the same bytes as its picture there. Otherwise both commands stop and name the card. To
file it again, take out its row, and rename whatever is in the way. If the listing is right and the crop
is a stray, move the crop out of `crops/`.

**You can make the folders first.** Keep a card's description and close-ups in `listings/S1`, before
or after the preview, and its two pictures are filed beside them. **Don't call a picture of your own
`front` or `back`,** since a listing has just one of each. `preview` and `file` stop and name it, as
they do for a plain file or a link in the place of a ready card's folder. Names such as
`front-corner.jpg`, `front.txt` and `close-ups/front.jpg` are fine.

So that your folder never has just one of its two pictures, `file` moves it to `.filing/.borrowed` for
a moment, adds both, and moves it back. **If a folder is missing after a crash, run `file` again,** and
don't make it anew.

You can add columns of your own to `filed.csv`, such as a price, and edit them between or during
commands. A filing keeps their headings and cells, puts them after its own three, and leaves them
blank for new cards. It can only miss an edit that's saved in the instant when it replaces the file.

To add a sheet that was skipped, give its scan a number that puts it in its place, such as 2.5, and
correct any pair that says `none` for it.

**Rescans.** If a scan is blurred, scan that sheet again at any later time, and name one of the
better pictures in a known pair, with its stock number. All of that sheet's cards then use that scan.

**Leftovers.** The scans that a filing leaves unused as repeats are recorded in `leftovers.json`. You
can take filed cards out of the lists, but take their batch's leftovers out of `crops.csv` too.
`preview` and `file` stop until you do, or put the cards back. A scan isn't a leftover while a known
pair or a filed card names one of its crops, but a pair that only names leftovers needs a stock number.
**A repeat that no filing saw, or that only an earlier version saw, can't be known,** and may be taken
for a new sheet's scan.

A sheet that uses a rescan keeps its place when you take its first scan out as a leftover, since the
filing recorded the order of its stack. If that leaves it several places, as when you add a missed sheet
next to it, the batch waits unless a filed card or a pair with a stock number names the rescan. **There's
no such record if you took the first scan out before a filing saw the sheet use the rescan, or if only an
earlier version saw that.** The batch may then not fit, or give cards the wrong numbers. So put the first
scan's rows back, or give the rescan that scan's number in `crops.csv`.

**Sheets taken on trust.** If you skip one full sheet and scan another twice, the counts still add
up, and positions can't show the mistake. So each sheet that could be such a repeat is taken on trust,
and so is each sheet with the same pockets filled on that side, unless a filed card or a known pair
with a stock number names it. The report lists them, and the preview marks them. While a batch with
cards ready has a sheet on trust, `file` files no new card in any batch, and exits with 2. Either add
known pairs, or check the marked sheets against their titles and run `file --checked`.
**Under `--checked`, only your own eyes catch a repeat that hides a skip.** With `--strict`, on both
`preview` and `file`, the batch waits for enough pairs with stock numbers to rule that out, which is
about one for each full sheet.

**Mistyped pairs.** If a batch only fits with both a skip and a repeat on one side, a pair may be
mistyped. The report says to check the lists, and every sheet with a ready card is on trust, even if
pairs name it, and even under `--strict`. More pairs won't help. Correct the lists, or check those sheets
and run `file --checked`. **Otherwise a mistyped pair that fits can go unnoticed,** since pairs are
believed.

A batch of 1,000 sheets usually takes under a second to preview, and up to about 4 seconds with
hundreds of repeats on both sides. With 700 first scans taken out and 300 late scans among them,
`--strict` took 16 seconds. Filing takes 10 to 45 seconds, depending on the disk. `preview`
reads every ready picture once and `file` three times. For 1.8 GB of them, that added from 0.6 to 3.6
seconds to a preview, and about 10 seconds to a filing. A card whose folder you made takes about twice
as long to file, and its pictures are read once more.

## Importing the cropper's boxes

`import FOLDER` adds a row to the end of `crops.csv` for each new crop in `boxes.csv`, and makes that
file if it's missing. Your own columns are left blank. A crop is new unless its name, in any case, is
in `crops.csv` or `filed.csv`, or a filing recorded it as an unused repeat. So a crop that you take out
of `crops.csv` for any other reason comes back, unless you take it out of `boxes.csv` too.

A scan whose boxes make three columns and three rows is a guide, and is placed by itself. Any other
box is placed by the guides of its batch and side. **The pockets are only sure to be right if the boxes
are true, the cards fill their pockets, and the sheets lay straight and within half a card of each
other.** A part-filled sheet that lay further off can get the next column or row without a warning.

A batch with a new crop is held, and gets no rows, for the first of these reasons. The others go ahead.

| The report says | What to do |
|-|-|
| `f3 isn't the size of a card` | Its box is under half or over one and a half times the usual width or height, or has no area. Crop it again, or take it out of `boxes.csv`. |
| `f3 can't be placed` | The guides give it no column or row, or more than one. Type its row into `crops.csv`. |
| `f3's pocket is taken` | A listed crop or an earlier new one is there. Correct or remove the wrong one. |

A mistake in a list stops the import, with nothing written. So does an edit of `crops.csv` while it's
running. It can only miss an edit that's saved in the instant when it replaces the file. Importing
2,000 sheets takes about 0.3 seconds.

## What's proved, and what's tested
The proofs start from the lists and records as the program has read them. Reading them is only tested.
That includes putting the scans in order, counting filed cards as known pairs, and refusing lists that
have a crop twice.

### Arranging a batch
An arrangement says which crops belong to each stock number. A batch is settled once one has been
chosen. Two scans are alike if they're of the same side and have the same pockets filled.

Checked on every run, by checks that are proved to be exact and that no path can skip. Only a bug
could fail one, and the command then stops with exit code 101 before it files any new card.
- A settled arrangement keeps every known pair. Each card's back is from the pocket behind its
  front's, **assuming that all the batch's sheets were turned the same way.**
- A sheet's cards are in reading order. The sheets are in the order of their first scans, which may be
  reversed for the backs. No scan serves two sheets, and only a scan that has a like one is left out.
  A rescan whose first scan was taken out is checked in the place that the record gives it. If that
  gives it several, its order isn't checked. Working out those places is only tested.
- The cards about to be filed share no crop or stock number with each other or with filed ones.

Proved:
- Turning a sheet over mirrors its pockets, and never puts one back behind two fronts.
- An arrangement that passes those checks uses no crop twice.
- A batch is only settled if all the arrangements that the search found agree on every card. That
  it overlooks none is only tested.
- A batch that isn't settled has no card ready. In one that is, every unfiled card with both pictures
  is ready, and a ready card has the crops that the arrangement gives its stock number.
- If two sheets use like scans, each is on trust unless a pair with a stock number names its scan.
  Under `--strict`, or if nothing else fits, the search is told to allow for any mix of skips and repeats
  instead. That it then waits if a pair with no stock number could be naming a repeat is only tested.
- If the report says that a batch only fits with a skip and a repeat, each of its ready cards is on a
  sheet on trust. When it says so is only tested.
- Without `--checked`, no new filing starts while a batch with cards ready has a sheet on trust.

### Previewing and filing
Proved:
- The preview shows every ready card, and marks a sheet that it shows exactly when that's on trust.
  That it also shows the sheets with a side missing, and the HTML itself, are only tested.
- A new filing only starts if `preview.html` records exactly its cards, with the contents that `file`
  has just read from their pictures, and a mark for each sheet on trust in their batches. Contents are
  compared by SHA-256 digest. The record that's put in a page reads back unchanged.
- The record of filed cards never has a crop or a stock number twice. A filing adds just the ready
  cards to it, saves it before it moves anything, and only moves the crops of cards that it lists.
- A filing keeps every row and heading that it has just read from `filed.csv`. Writing them back as
  text is only tested.
- A filing saves `leftovers.json` before `filed.csv`. What it puts there is only tested.
- A card's folder only moves from `.filing` to `listings/` once its front and its back have been read
  there, and match what was recorded for its stock number. Nothing notices a write into that folder
  after this last reading.
- A folder of yours is only moved for a card that's being filed, once its pictures are in `.filing` and
  have been checked. It only goes back after it has been seen to have no other front or back. Which
  names count as one is only tested.
- A preview moves and removes nothing, and makes no folder.
- Files are only moved by a rename that refuses to replace another. `preview` and `file` only ever save
  the preview, `filed.csv`, `leftovers.json` and a filing's own record. A file in `crops/` is only
  deleted if the filing has a copy with the same bytes.

The proofs let a filing delete anything in `.filing`. So it's only tested that the pictures, and the
things in your folder, are kept while they're there. Recovery from a crash is only tested too.

### Importing
Proved:
- A box gets its own pocket or none, if the pockets are at least a card apart, and the centres in each
  column and each row vary by less than half a card across that side of the batch. That it gets one
  when the guides allow, grouping the boxes by batch and side, and turning a pocket into a row of
  `crops.csv` are only tested.
- Each new crop of a batch that isn't held gets a row with its batch, side and scan, and no other crop
  does. Which batches are held, and that every crop you haven't listed or filed is new unless it's a
  recorded repeat, are only tested.
- No row is added for a crop that's in the record of filed cards or of leftovers, in any case.
- An import moves and removes nothing, and saves only `crops.csv`, at most once. What it saves starts
  with all the text that it has just read from there, unless that was blank. The text of the new rows
  is only tested.

### Only tested
- Boxes are placed just as a plain version of the rules places them, and sheets that lay exactly half
  a card apart get no wrong pocket either.
- After a kill, a power cut or a failing disk, `crops.csv` has all of an import's rows or none.
  Importing again adds nothing.
- The search finds no arrangement, one or several just when brute force does, on small batches,
  except that it may wait when a pair with no stock number could be naming a rescan.
- A simulated collector skips and repeats sheets, in batches of up to 40, and gives true pairs that
  never name two scans of one side of a sheet. Those pairs are never refused, and `--strict` always
  ends with the right cards. The default does too once nothing is on trust.
- On that collector's small batches, the default is only wrong if a repeat hides a skip. The repeat is
  then marked, a marked sheet shows a wrong picture if a ready card has one, and without `--checked` no
  wrong picture is filed.
- Whichever scans that collector's true pairs with no stock number name, `--strict` never settles on a
  wrong picture, and the default only does with a wrong sheet on trust.
- Whichever filed cards are taken out of a batch, the job stops until its last leftover is out too.
- Under `--strict`, however cards are sold, leftovers taken out, missed sides added and scans numbered
  afresh between filings, true lists fit, and every card is filed with its own pictures.
- The job stops just if a filed card has a crop in `crops/`, no listing that matches, and no filing to
  finish it.
- After a kill, a power cut or a failing disk, filing again finishes the job. After a power cut at
  any point, each new folder has both pictures, none is lost, and no preview is left with its pictures
  gone. Two commands can run at once. A filing is finished even if `listings/` was moved away.
- Folders that you made change neither the reports nor the preview, and don't make a card count as
  filed. After a power cut at any point, each has both pictures or neither, and filing again leaves
  them beside your things. Nothing that you save in one during a filing is lost.
- An interrupted filing moves nothing while a card that it has yet to publish has changed, wherever
  earlier runs stopped and whichever rows were out of `filed.csv` then. That rests on the record in
  `.filing/.previewed`. If an earlier version left none, and `preview.html` doesn't have the card either,
  its pictures are taken as they are.
- Your own columns in `filed.csv` survive a filing, whatever text they hold.
- The wording of reports.
