# Notes
README.md explains the terms, and gives the rest of the program's rules.

## Rules that must always hold
1. Every finished listing has exactly one front and one back, even after a crash.
2. No crop is used twice, and no stock number is filed twice.
3. A missed sheet never shifts later cards onto the wrong stock numbers unnoticed. Whatever sheets were
   skipped and repeated, a picture is only filed under another card's number with `--checked`, and a
   sheet on trust then showed a wrong picture. This is given a true stock list, and true pairs that name
   one scan of each side of a sheet. A pair with no stock number never takes away the need for
   `--checked`, whichever scans it names.
   - The exception: such a pair releases a leftover if its other crop isn't a recorded repeat. If that
     crop is a repeat that no filing saw, both may be a sold card's, and a missed sheet can get them.
4. A batch that fits several arrangements waits for another known pair.
5. Nothing is renamed until the preview has shown it, with the contents that it has now, whatever
   failed before.
   - The exception: an earlier version's interrupted filing may have no record of a card's pictures, in
     `.filing` or in `preview.html`. It's finished with the pictures as they are.
6. No picture is ever lost or overwritten, and nor is anything that the collector typed into `filed.csv`
   or `crops.csv`.
   - The exception: an edit that's saved in the instant when a filing or an import replaces the file.
7. True known pairs that name one scan of each side of a sheet are never refused, whenever the rescan was
   made.
8. Taking filed cards and their leftovers out of true lists never stops them fitting, or puts a picture
   under another card's number. A leftover that stays in them never becomes another card's picture, and
   an import never brings back a filed card or a leftover. Rule 3's exception applies, and README.md
   gives the limit where no filing recorded a rescan's first scan.
9. No imported crop gets a wrong pocket, if the boxes are true, the cards fill their pockets, and the
   sheets lay straight and within half a card of each other.
10. Importing only adds rows, all of a batch's or none, even if it's interrupted. Importing again adds
    nothing.
11. A folder that the collector made never changes which pictures are paired, never makes its card count
    as filed, and is only touched when its card is filed.

## Other rules

### Arranging a batch
- Scan numbers only give an order, and have up to three decimal places. A gap isn't taken for a skip.
- A sheet's cards use its first scan, unless a known pair or a filed card names a later one. The other
  scans are reported as repeated.
- Pairs that name two scans of the same side of one sheet don't fit, unless those can pass for two sheets.
- If a pair with no stock number could be naming a rescan, the batch may wait for a pair that has
  one. The report's guesses may then include another scan of that pair's card.
- Under `--strict`, a pair with no stock number whose scan is like another pair's only settles how the
  sheets were turned. If it turns out to name a second scan of a sheet, it has to be taken out.
- Arrangements that give every card the same two pictures count as one.
- If nothing fits without both a skip and a repeat on one side, the batch waits just when it would
  under `--strict`.
- A waiting batch doesn't hold up other batches.
- Where the preview lays out a batch's scans, a filed crop's pocket says "filed" and has no picture.

### Sheets on trust
- The report lists every sheet on trust.
- The refusal to file them prints nothing on standard output, names the batches, and calls for no new
  preview. If it names a batch that needs a skip and a repeat, it suggests more pairs for none of them.
- `--checked` doesn't excuse a missing preview or settle a waiting batch, and `preview` ignores it.
- `--checked` only covers sheets that the preview marked. If a change of pairs or options calls for
  another mark, `file` says that the cards haven't been previewed.

### Names and files
- Stock numbers, and crops' names, have to differ by more than case, from each other and from those
  in `filed.csv`. A stock number has to be usable as a folder's name, and can't start with a dot. A
  crop can't be called `none`.
- A mistake in a list, or a missing picture of a ready card, stops the whole command before any new card
  is filed.
- Links inside a job's folder aren't followed, and `crops/` has to be on the same disk as the job.

### Filing
- A ready card's picture counts as changed if its bytes have, whatever its date. `file` then says that
  the cards haven't been previewed, as it does for a preview in an earlier version's format.
- If a picture changes while `file` is running, or something gets in its way, the filing stops at that
  card, and counts as interrupted.
- If the cards in `filed.csv` change while `file` is preparing to save it, no new card is filed, and
  it says to run it again.
- Filing removes `preview.html` before it moves the first picture.
- "Filed N new cards" counts the listings that this run made, including an interrupted filing's.
- The collector's headings in `filed.csv` may be blank or the same as each other, but not one of the
  program's three. A row may leave off the collector's last cells, or have only those, as a row of
  totals does, and new rows go after it. A row with more cells than there are headings is refused.
- In a folder that the collector made, a file or a link is in the way if it's called `front` or `back`,
  in any case, with no ending or with one that isn't a document's: `.txt`, `.md`, `.rtf`, `.doc`, `.docx`,
  `.odt`, `.pages`, `.html`, `.csv`, `.json` or `.xmp`. That holds even if it has the crop's bytes. So is
  anything, even a subfolder, with the very name that a picture will get, in any case. What's inside a
  subfolder never is.

### Interrupted filings
- An interrupted filing is finished without `--checked`, and into any folder that has been made for a
  card since. One that stopped before it saved `filed.csv` counts as not begun.
- Cards that are previewed while a filing is interrupted can be filed by the run that finishes it.
- `file` moves nothing, says what to do, and exits with 2 in each of these cases:
  - A card that has no listing yet has a changed picture, or a changed row in `filed.csv`.
  - A card's row has left `filed.csv` while its folder in `.filing` isn't empty.
  - A folder waits in `.filing/.borrowed`, and its card's row has left `filed.csv`, or its name in
    `listings/` has been taken again.

### Filed cards and leftovers
- A filed card may only be taken out of the lists with both its crops, and those three names can't be
  used again while they're in `filed.csv`.
- A card whose crops are gone counts as filed, with or without a listing. While it has one, its listing's
  pictures have to be files, and not links, under the names that a filing gives them, and a crop that's a
  folder or a link matches none. Such a card stops the job before an interrupted filing is finished.
- A filing records the unused scans of every settled batch that has a filed card. Once a filing finds all
  of a batch's cards unfiled, its leftovers no longer stop the job, though they're still not imported.
- A leftover is known by its crops' names, in any case and any batch, so a new picture under such a
  name stops the job too. A damaged `leftovers.json` also stops it. `file` finishes an interrupted
  filing before it stops for either.
- A batch is known by its name, so cards that left the lists before a repeat was scanned count
  against it. A filing that leaves such a repeat succeeds, and the next `preview` or `file` stops
  until the repeat is taken out.
- Once a sheet's first scan has left the lists as a leftover, its rescan goes ahead of the sheets that a
  filing saw after it, whatever the scans' numbers or the batch's name are now, and even if the cards
  are unfiled. The preview lays the scans out in that order. Putting the leftovers back undoes this.

### Importing
- The usual width is the median among a batch's boxes of one side, or the lower of the middle two. A
  gap of half that or more between a scan's centres starts a new column. Rows go likewise, by heights.
- A box that isn't a guide's gets the column of the guides' boxes whose centres are less than half the
  usual width from its own, if there are some and they agree. Its row goes likewise.
- Boxes that aren't new count for the usual size, as guides, and for holding a batch by their size.
  They only take a pocket by their rows in `crops.csv`.
- In an image's name, the scan's number is digits with up to three decimal places, and a dot comes
  before the ending. If the name can be read in two ways, the batch is the longer one. Names that
  differ at all, even in case, are two images.
- A crop is twice in `boxes.csv` if two names differ only in case. As in the other lists, no heading
  may be there twice.
- A mistake stops an import even if its batch would be held. So does a missing `stock.csv`, a mistake
  in `filed.csv`, or a damaged `leftovers.json`. An import doesn't read the pairs, or check that the
  filed cards agree with the lists and the folders.
- New rows end as the first line of `crops.csv` does, and scan 002.50 is written as 2.5. With no row
  to add, the file isn't written or created. One that's blank counts as missing.
