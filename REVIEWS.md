# Reviews

## 2027-01-07, at 7cee4fb

### What was tried
All of it was on the built program, and found nothing but what's listed below.
- 30,000 batches made from a known answer, with skips, rescans and true pairs, answering each question.
  None was refused, and none was wrong without a sheet on trust. 40,000 with random scans and pairs
  caused no panic. 5,000 imports, with sheets up to half a card apart, gave no wrong pocket.
- 212 filings into folders made first, each stopped by a kill or a disk error at a write, sync, rename,
  removal or new folder. No folder had just one picture, and `file` finished each. Four commands at once.
- Folders holding odd names, links, a pipe and a whole job. Odd crop names, odd and cut-short lists, a
  cut-short preview, and a picture changed after the preview.
- 162 previews of 1,000 sheets, four at a time. Each took under 3 seconds unless every sheet was scanned
  twice. With that and a wrong pair, the slowest took 32.

### Bugs, worst first
**1. A pair with no stock number takes a sheet off trust, and a missed sheet's numbers get another's cards.**
- Input: S1 to S27 are on three full sheets, turned left to right. On both sides the second sheet is
  missed and the third is scanned twice. So the crops are f1 to f27 and b1 to b27, and f10 to f18 show
  S19 to S27, as f19 to f27 do. `pairs.csv` has `S1,f1.jpg,b1.jpg` and `S27,f27.jpg,b27.jpg`. The sheet at
  S10 is on trust, and `file` refuses, saying to check it "or add known pairs". Add the true pair
  `,f10.jpg,b10.jpg`, and run `preview` and `file`.
- Right answer: nothing is filed without `--checked`, since the new pair says nothing about where its
  sheet belongs. SPEC.md says that a missed sheet never shifts cards unnoticed. README.md's "Sheets taken
  on trust" only lets a sheet off for a filed card or a pair *with a stock number*. NOTES.md says that
  pairs which name two scans of one sheet don't fit.
- What it did: no mark, no warning, "Filed 27 new cards" and exit 0, with or without `--strict`. S10 to
  S18 have the pictures of S19 to S27.
- Rule 8 in NOTES.md and the claims leave out pairs that name two scans of one sheet. But these pairs are
  of different cards, so a collector who hasn't noticed the repeat can't know that they do.

**2. A plain file in the place of a listing makes a card count as filed.** This needs two mishaps.
- Input: three ready cards. Kill `file` before S3's first picture moves, and lose `.filing`. `file` rightly
  stops with "S3 has no listing". Now save a note as the plain file `listings/S3`.
- Right answer: still exit 2. By NOTES.md, a card in `filed.csv` with a crop in `crops/` and no listing
  stops both commands.
- What it did: both say "3 filed" and exit with 0, while both of S3's pictures are still in `crops/`.

**3. A stray file in `.filing/.borrowed` is taken for a card's folder.** Nothing is lost.
- Input: kill `file` while `listings/S1` is borrowed. Put a `.DS_Store` in `.filing/.borrowed`, as a file
  browser may when you look for your folder there, and run `file`.
- Right answer: the filing is finished and the folder comes back, as README.md says. The same file in
  `.filing` itself doesn't stop it.
- What it did: exit 2, with ".DS_Store is out of filed.csv, but its folder isn't back". If `listings/` has
  one too, it says "listings/.DS_Store was made again while your folder was in
  .filing/.borrowed/.DS_Store". S1 stays hidden until the stray file is gone.

### Gaps for the owner to decide
Each is a stated limit or is outside the spec, and each was seen to give a wrong result.
1. **One sheet turned the other way.** Two full sheets, with only the second turned top to bottom, and a
   pair for S1. `--strict` asks about S14, the centre card, which can't show the turn. Given the true
   answer, it files eight wrong backs with exit 0. Should it ask about a corner card?
2. **A missed sheet that's scanned last.** Three sheets with different pockets filled are scanned in the
   order 1, 3, 2 on both sides, and neither the scans' numbers nor `stock.csv` is corrected. Seven of the
   nine cards are filed under wrong numbers, with no mark and exit 0, even under `--strict`. Should a
   batch with no numbered pair need checking?
3. **The cropper misses one card on both sides.** With no crops for S5 of a full sheet, and a pair for S1,
   the report says "Skipped: both sides of S9". S5 to S8 are filed with the next card's pictures, and
   the exit code is 1. Should a gap that an empty pocket could explain put the sheet on trust?
4. **A repeat that no filing saw** is filed under a new, like sheet's numbers once the filed cards are out
   of the lists, with exit 0. So is a recorded leftover, if those cards' rows are also taken out of
   `filed.csv`, as they might be once they're sold. Should that leftover still stop the job?
5. **Losing `.filing` while it holds both of a card's pictures** leaves that card counted as filed, with
   exit 0, though the folder that you made for it has neither. If your folder was borrowed, it's lost too,
   and no message names it. Should a filed card's folder with no pictures get a warning?
6. **A part-filled sheet that lay 0.6 of a card to the right** is imported one column over, with exit 0.
7. **A folder in another case,** `listings/s2` for S2, is passed over on a disk that tells them apart. The
   pictures go to a new `listings/S2`, without the description and without a word.
