# Reviews
Bugs 1 and 2 of each review have since been mended, and so has the second review's gap 1.

## 2027-01-07, at 7cee4fb

### What was tried
All of it was on the built program, and found nothing but what's listed below.
- 30,000 batches made from a known answer, with skips, rescans and true pairs, answering each question.
  None was refused, and none was wrong without a sheet on trust. 40,000 with random scans and pairs
  caused no panic. 5,000 imports, with sheets up to half a card apart, gave no wrong pocket.
- 212 filings into folders made first, each stopped by a kill or a disk error at a write, sync, rename,
  removal or new folder. No folder had just one picture, and `file` finished each. Four commands at once.
- Folders holding odd names, links, a pipe and a whole job. Odd crop names, odd and cut-short lists, a
  cut-short preview, and a picture changed after the preview.
- 162 previews of 1,000 sheets, four at a time. Each took under 3 seconds unless every sheet was scanned
  twice. With that and a wrong pair, the slowest took 32.

### Bugs, worst first
**1. A pair with no stock number takes a sheet off trust, and a missed sheet's numbers get another's cards.**
- Input: S1 to S27 are on three full sheets, turned left to right. On both sides the second sheet is
  missed and the third is scanned twice. So the crops are f1 to f27 and b1 to b27, and f10 to f18 show
  S19 to S27, as f19 to f27 do. `pairs.csv` has `S1,f1.jpg,b1.jpg` and `S27,f27.jpg,b27.jpg`. The sheet at
  S10 is on trust, and `file` refuses, saying to check it "or add known pairs". Add the true pair
  `,f10.jpg,b10.jpg`, and run `preview` and `file`.
- Right answer: nothing is filed without `--checked`, since the new pair says nothing about where its
  sheet belongs. SPEC.md says that a missed sheet never shifts cards unnoticed. README.md's "Sheets taken
  on trust" only lets a sheet off for a filed card or a pair *with a stock number*. NOTES.md says that
  pairs which name two scans of one sheet don't fit.
- What it did: no mark, no warning, "Filed 27 new cards" and exit 0, with or without `--strict`. S10 to
  S18 have the pictures of S19 to S27.
- Rule 8 in NOTES.md and the claims leave out pairs that name two scans of one sheet. But these pairs are
  of different cards, so a collector who hasn't noticed the repeat can't know that they do.

**2. A plain file in the place of a listing makes a card count as filed.** This needs two mishaps.
- Input: three ready cards. Kill `file` before S3's first picture moves, and lose `.filing`. `file` rightly
  stops with "S3 has no listing". Now save a note as the plain file `listings/S3`.
- Right answer: still exit 2. By NOTES.md, a card in `filed.csv` with a crop in `crops/` and no listing
  stops both commands.
- What it did: both say "3 filed" and exit with 0, while both of S3's pictures are still in `crops/`.

**3. A stray file in `.filing/.borrowed` is taken for a card's folder.** Nothing is lost.
- Input: kill `file` while `listings/S1` is borrowed. Put a `.DS_Store` in `.filing/.borrowed`, as a file
  browser may when you look for your folder there, and run `file`.
- Right answer: the filing is finished and the folder comes back, as README.md says. The same file in
  `.filing` itself doesn't stop it.
- What it did: exit 2, with ".DS_Store is out of filed.csv, but its folder isn't back". If `listings/` has
  one too, it says "listings/.DS_Store was made again while your folder was in
  .filing/.borrowed/.DS_Store". S1 stays hidden until the stray file is gone.

### Gaps for the owner to decide
Each is a stated limit or is outside the spec, and each was seen to give a wrong result.
1. **One sheet turned the other way.** Two full sheets, with only the second turned top to bottom, and a
   pair for S1. `--strict` asks about S14, the centre card, which can't show the turn. Given the true
   answer, it files eight wrong backs with exit 0. Should it ask about a corner card?
2. **A missed sheet that's scanned last.** Three sheets with different pockets filled are scanned in the
   order 1, 3, 2 on both sides, and neither the scans' numbers nor `stock.csv` is corrected. Seven of the
   nine cards are filed under wrong numbers, with no mark and exit 0, even under `--strict`. Should a
   batch with no numbered pair need checking?
3. **The cropper misses one card on both sides.** With no crops for S5 of a full sheet, and a pair for S1,
   the report says "Skipped: both sides of S9". S5 to S8 are filed with the next card's pictures, and
   the exit code is 1. Should a gap that an empty pocket could explain put the sheet on trust?
4. **A repeat that no filing saw** is filed under a new, like sheet's numbers once the filed cards are out
   of the lists, with exit 0. So is a recorded leftover, if those cards' rows are also taken out of
   `filed.csv`, as they might be once they're sold. Should that leftover still stop the job?
5. **Losing `.filing` while it holds both of a card's pictures** leaves that card counted as filed, with
   exit 0, though the folder that you made for it has neither. If your folder was borrowed, it's lost too,
   and no message names it. Should a filed card's folder with no pictures get a warning?
6. **A part-filled sheet that lay 0.6 of a card to the right** is imported one column over, with exit 0.
7. **A folder in another case,** `listings/s2` for S2, is passed over on a disk that tells them apart. The
   pictures go to a new `listings/S2`, without the description and without a word.

## 2027-01-07, a second review, at d87cc59
The code hasn't changed since the review above, so its bugs and gaps are still open.

### What was tried
All of it was on the built program, and found no bug but those below.
- 4,200 jobs of up to seven sittings each. Between filings, sheets were added, missed sides were put in
  their places, sheets were rescanned, and cards were unfiled, or sold and taken out of the lists. About
  one job in six met bug 1. None of 4,800 more did, once a rescan took the number of its removed first scan.
- Two million small batches with up to five repeats a side, and true pairs that mostly had no stock number,
  with and without `--strict`. None was refused, panicked, or was wrong without a sheet on trust.
- 128 previews of 300 or 1,000 sheets, with half the backs missing, a stock list far too long or too short,
  or hundreds of pairs with no stock number. The slowest took about 4 seconds.
- Editing the lists after Ctrl-C or a kill. Lists with byte-order marks, other encodings, odd line ends and
  odd scan numbers. Links in the place of the job's files. The page's picture links, for 20 odd names.
- A crop that's a folder, a pipe, a link or 1.2 GB. Filing 900 cards with 32 open files allowed and a full
  standard output, in a job that was moved after its preview and reached through a link.

### Bugs, worst first
**1. Taking out a rescanned sheet's leftover, as the program says to, misfiles cards or stops the batch.**
- Input: S1 to S9 fill one sheet. S10 to S17 leave the last pocket of a second empty, and S18 to S25 the
  first pocket of a third. They're turned left to right, and crops are numbered as each scan shows them.
  1. Front scan 1 is f1 to f9, and the other two fronts are missed. Back scans 1 to 3 are b1 to b25. Back
     scan 4, b26 to b34, is a rescan of the first sheet, and `pairs.csv` has `S1,f1.jpg,b28.jpg`. `preview`
     and `file` rightly file S1 to S9.
  2. S5 is sold, so take it, f5 and b30 out of the lists. `preview` stops, saying "take the leftovers out
     too". Take b1 to b9 out of `crops.csv`.
  3. Add the second sheet's fronts, f10 to f17, as scan 2. Run `preview` and `file`, with `--strict`.
- Right answer: S10 to S17 are filed, as they are without step 2, or the batch waits. The lists and the pair
  are true, and README.md allows each step. Rules 3 and 8 in NOTES.md rule out a wrong stock number.
- What it did: filed the pictures of S10 to S17 as S18 to S25, with no sheet on trust. It said that the
  backs were in reverse order. The exit code is 1, as it is for the right answer, since a front is missing.
- A commoner input: three full sheets, with the first one's back rescanned as scan 4. File all 27 cards,
  with the pairs `S1,f1.jpg,b30.jpg`, `S10,f10.jpg,b12.jpg` and `S19,f19.jpg,b21.jpg`. Take out S14, f14
  and b14, and then the leftovers b1 to b9. By rule 7, it should say "26 filed". It says "no arrangement
  fits", blames S19's true row of `filed.csv`, and exits with 1. A sheet added to the batch isn't filed.

**2. After one failed `file`, an interrupted filing takes a picture that was never previewed.**
- Input: one full sheet, with the pair `S1,f1.jpg,b3.jpg`. Preview it, and kill `file` when S2's front has
  moved and its back hasn't. Take S2's row out of `filed.csv`, and run `file`. It exits with 2, saying only
  that `.filing/S2` isn't empty. Put the row back, replace the contents of `crops/b2.jpg`, and run `file`.
- Right answer: exit 2, with "crops/b2.jpg has changed since the preview", as it says without the failed
  run. That's rule 5 in NOTES.md, whose only exception is a filing that an earlier version left.
- What it did: "Filed 1 new card" and exit 0, with the unseen picture as S2's back.

**3. A stray file in `.filing/S1` stops the filing, and leaves your folder hidden.** Nothing is lost. It's
like the first review's bug 3, but in another folder and with another error.
- Input: three ready cards, with `listings/S1` made first. Kill `file` when S1's front has moved and its
  back hasn't. Put a `.DS_Store` in `.filing/S1`, and run `file`.
- Right answer: the filing is finished. README.md says to run `file` again if a folder is missing.
- What it did: moved `listings/S1` away, and exited with 2, saying only that `.filing/S1` isn't empty.
  Running it again gives the same error, and nothing says where the folder is.

### Gaps for the owner to decide
Each is a stated limit or is outside the spec, and each was seen to do harm.
1. **A mistyped stock number in a pair.** Two faultless full sheets, and `S2,f1.jpg,b3.jpg` typed for S1.
   `file` says "Check the lists" and exits with 1, but files S1 to S9 as S2 to S10, even under `--strict`.
   One wrong number gave wrong ready cards with nothing on trust in 729 of 10,000 small batches. Should a
   batch that only fits with both a skip and a repeat need `--checked`?
2. **The report's own guess can mislead.** NOTES.md says that a guess naming another scan of a pair's card
   doesn't fit, but it sometimes does. In 30,000 small batches whose first pairs had no stock numbers, the
   collector chose the first guess that showed the right card. 1,847 were then refused, and 98 had wrong
   ready cards that no marked sheet showed. This is the first review's bug 1, reached by following the
   report. Should such guesses be left out?
3. **A `file` with no new card doesn't record the repeat that it reports.** File S1, add a rescan of its
   back, and run `file`, which says "Repeated: back scan 2". Take S1 out of the lists, and add S2 with only
   a front. S2 gets S1's back with exit 0, even under `--strict`. Should that run count as a filing?
4. **A cropper that numbers each batch from 1.** Import one batch, and crop a second over it before filing.
   `import` says "0 added, 6 not new" with exit 0, and the first batch is filed with the second's pictures.
   Should a box whose image contradicts its crop's row stop the import?
5. **A scan that's turned a quarter.** Boxes of 1050 by 750 pass as cards among those of 750 by 1050. With
   the second of two backs turned so, and the true pairs for S1 and S14, `--strict` files eight wrong backs
   with exit 0. Should a box that lies the other way hold its batch?
6. **Ctrl-C can't call off a wrong filing.** Stop `file` after one card, and correct the wrong pair.
   `preview` blames the corrected pair and says to run `file`, which files the other eight by the old one.
   Should an interrupted filing wait while `pairs.csv` contradicts it?
7. **A recorded leftover is offered as a new sheet** while its filed cards are still listed, if stock numbers
   are added before their sheet is scanned. It's marked like any sheet on trust, and `--checked` files it.
   Should it need a pair that names it?
8. **`filed.csv` in a spreadsheet.** A filing moves your columns and drops blank rows, so a formula such as
   `=B5*0.9` keeps its text but points at another cell. Saving a copy that was opened before a filing drops
   the new rows, and the error only says that a crop is missing. Should README.md warn of these?
9. **A crop of no bytes** is filed as a card's front, with exit 0. Should it count as a missing picture?
