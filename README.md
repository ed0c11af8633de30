# cardpair

Pairs the separately scanned fronts and backs of trading cards, and files them under their stock
numbers. From the empty pockets and a few known pairs, it works out how each batch of nine-pocket
sheets was turned over, whether the backs were scanned in reverse, and which sheets were skipped or
scanned twice. If several arrangements fit, the batch waits, and you're told which card to look up.

## Try it

    stet build                               # writes tmp/main
    sh example/make.sh tmp/demo
    tmp/main preview tmp/demo                # one batch is ready, and the other asks about S19
    echo S19,41.svg,50.svg >> tmp/demo/pairs.csv
    tmp/main preview tmp/demo                # open tmp/demo/preview.html, and check the pictures
    tmp/main file tmp/demo                   # makes listings/S1/front.svg, back.svg and so on

The exit code is 0 if every card is ready or filed, 1 if a batch needs you, and 2 for an error.

## A job's folder

| You provide | Columns | |
|-|-|-|
| `crops/` | | The pictures, in any format that a browser shows. |
| `crops.csv` | `crop,batch,side,scan,row,column` | A row for each picture: its name in `crops/`, `front` or `back`, the scan's number, and its pocket as that scan shows it, from 1,1 at the top left to 3,3. |
| `stock.csv` | `stock,batch,title` | A row for each card, **in the order of the fronts' first scans**, and row by row within a sheet. The title is optional. |
| `pairs.csv` | `stock,front,back` | The known pairs, if any. The stock number may be blank. Write `none` for a side that wasn't scanned. |

`preview` writes `preview.html`. `file` renames the previewed cards' crops into `listings/`, and
records them in `filed.csv`. If it's interrupted, run it again.

To add a sheet that was skipped, give its scan a number that puts it in its place, such as 2.5, and
correct any pair that says `none` for it.

**Rescans.** If a scan is blurred, scan that sheet again at any later time, and name one of the
better pictures in a known pair, with its stock number. All of that sheet's cards then use that scan.

**Sheets taken on trust.** If you skip one full sheet and scan another twice, the counts still add
up, and positions can't show the mistake. So the preview marks each sheet that could be such a
repeat. While a batch with cards ready has such a sheet, `file` files no new card in any batch, and
exits with 2. Either add known pairs, or check the marked sheets against their titles and run
`file --checked`. **Under `--checked`, only your own eyes catch a repeat that hides a skip.** With
`--strict`, on both commands, the batch waits for enough known pairs to rule that out, which is about
one for each full sheet.

A batch of 1,000 sheets takes up to about a second to preview, even with hundreds of repeats on both
sides, and 10 to 15 seconds to file.

## What's proved, and what's tested

Proved:
- Turning a sheet over mirrors its pockets, and never puts one back behind two fronts.
- The record of filed cards never has a crop or a stock number twice.
- Arrangements that disagree on any card aren't judged settled, and a batch that isn't settled has
  no card ready. Finding the arrangements is only tested.
- A staged listing is only published after the steps that move its front and its back succeed.
  What those steps do on disk is only tested.
- A new filing only starts after `preview.html` has passed the check that it was made for those same
  listings. That check is only tested.
- Without `--checked`, no new filing starts while a batch with cards ready has a sheet taken on
  trust. Finding those sheets is only tested.
- A preview moves and removes nothing, and files are only ever moved by a rename that refuses to
  replace another.

Checked on every run: the cards about to be filed share no crop with each other or with filed ones.

Only tested:
- The search finds no arrangement, one or several just when brute force does, on small batches,
  except that it may wait when a pair with no stock number could be naming a rescan.
- For a simulated collector who skips and repeats sheets, and names rescans, true pairs are never
  refused, and `--strict` always ends with the right pairs. The default does too, unless a repeat
  hides a skip, and then the repeat is marked. Without `--checked`, no wrong picture is filed.
- After a kill, a power cut or a failing disk, filing again finishes the job. After a power cut at
  any point, each listing has both pictures and none is lost. Two commands can run at once.
- Reading the lists, the wording of reports, and the preview's contents.
