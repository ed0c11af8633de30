# cardpair

cardpair is a command for collectors who scan trading cards in nine-pocket sheets, first the fronts and
then the backs. It matches each card's front with its back, shows you the pairs, and moves the two
pictures into a folder that's named after the card's stock number.

From the empty pockets and a few cards that you identify, it works out how you turned the sheets over,
whether you scanned the backs in reverse order, and which sheets you skipped or scanned twice. If it
can't tell, it waits, and says which card to look up.

## What you give it
A **scan** is an image of one side of one sheet. Your cropping program, the **cropper**, cuts it into
**crops**, which are the pictures of its filled pockets. A **batch** is a stack of sheets that you scanned
together and turned over in the same way, either left to right or top to bottom. A **known pair** is a
front and a back that you've seen to be of one card.

A **job** is a folder with the crops of one or more batches, and these **lists** of them.

| File | Columns | What it holds |
|-|-|-|
| `crops/` | | This folder has the crops, in any format that a browser shows. |
| `crops.csv` | `crop,batch,side,scan,row,column` | Each row gives a crop's name in `crops/`, its batch, `front` or `back`, and its scan's number. It ends with the pocket as that scan shows it, from 1,1 at the top left to 3,3. You can [import](#importing-the-croppers-boxes) these rows. |
| `stock.csv` | `stock,batch,title` | Each row gives a card's stock number, its batch and, if you like, its title. The cards go **in the order in which you first scanned their fronts**, and row by row within a sheet. |
| `pairs.csv` | `stock,front,back` | Each row is a known pair, and you can start with none. The stock number may be blank. Write `none` for a side that wasn't scanned. |

## Previewing and filing a job
Run these commands from the project's folder. They build the program as `tmp/main`, make a sample job
with two batches, and preview it.

```sh
stet build
sh example/make.sh tmp/demo
tmp/main preview tmp/demo
```

`preview` prints a report on each batch, and puts the pictures in `preview.html` in the job's folder. The
13 cards of the first batch are **ready**, which means that both pictures of each have been found. The
second batch has two full sheets, so no empty pocket shows how they were turned:

```text
Batch shoebox: waiting for a known pair
  It has 18 stock numbers, 18 fronts and 18 backs.
  Find S23 (Card 23), and add its front and back to pairs.csv.
```

Open `tmp/demo/preview.html` in a browser, and you'll see that card 23's crops are `45.svg` and `69.svg`.
Add that pair, and preview the job again.

```sh
echo S23,45.svg,69.svg >> tmp/demo/pairs.csv
tmp/main preview tmp/demo
```

Now every card is ready, but the report adds a warning:

```text
  Taken on trust: the sheets starting at S14.
  Check those in the preview. A repeat could hide a skipped sheet there.
```

A sheet is **on trust** when it fits, but the program can't be sure that its cards have the right stock
numbers. Nearly every real batch has some. The preview marks them, and `file` refuses to go ahead until
you've compared their pictures with their titles. Say that you have with `--checked`.

```sh
tmp/main file tmp/demo --checked
```

```text
Filed 31 new cards.
```

`file` moves each ready card's crops into a folder of its own, which is called a **listing**. So S1's are
now `listings/S1/front.svg` and `listings/S1/back.svg`. It records the cards in `filed.csv`. It only files
what the preview showed, so preview again if you've changed a picture, or changed which cards are ready.

The exit code is 0 if every card is ready or filed, 1 if a batch needs you, and 2 for an error or a
refusal.

## Sheets on trust
A **skip** is a side of a sheet that you missed, and a **repeat** is a second scan of one. Two scans are
**alike** if they're of the same side and have the same pockets filled. If you skip one sheet and repeat
a like one, the counts still add up, and the pockets can't show the mistake. So whenever two sheets use
like scans, each is on trust, unless a filed card or a known pair with a stock number names it.

While a batch with cards ready has a sheet on trust, `file` files no new card in any batch, and exits
with 2. You have three ways to go on.
- Check the marked sheets against their titles, and run `file --checked`.
- Add a known pair, with its stock number, for each marked sheet.
- Give `--strict` to both `preview` and `file`. The batch then asks for pairs until no repeat could be
  hiding a skip, which takes about one for each full sheet.

If a batch only fits with both a skip and a repeat on one side, a pair may be mistyped. The report says
to check the lists, and every sheet with a ready card is on trust, even if pairs name it, and even under
`--strict`. More pairs won't help. Correct the lists, or check those sheets and run `file --checked`.

## Correcting scans and removing cards
**To add a sheet that you skipped,** give its scan a number that puts it in order, such as 2.5, and
correct any pair that says `none` for it.

**To replace a blurred scan,** scan that sheet again at any later time. Name one crop of this **rescan**
in a known pair, with its stock number, and all of the sheet's cards will use the rescan.

**To remove filed cards,** as when you've sold them, take them and their crops out of the lists. A repeat
that a filing leaves unused is a **leftover**, and is recorded in `leftovers.json`. Take the batch's
leftovers out of `crops.csv` too, since they could otherwise pass for new sheets. `preview` and `file`
stop until you do, or until you put the cards back. A scan isn't a leftover while a known pair or a filed
card names one of its crops, but a pair that only names leftovers needs a stock number.

A sheet's **slot** is where it lies in its stack, and its first scan shows that. If the sheet uses a
rescan, its first scan becomes a leftover, so the filing records the stack's order, and the sheet keeps
its slot when you take that scan out. The record may leave it several possible slots, as when you add a
missed sheet next to it. The batch then waits, unless a filed card or a pair with a stock number names
the rescan.

**To unfile a card,** move its pictures back to `crops/`, under the names in its row of `filed.csv`, and
remove that row. Its folder may stay.

## Your own folders and columns
You can make a card's folder yourself, before or after the preview. If you keep a description and
close-ups in `listings/S1`, the two pictures are filed beside them. Don't call a picture of your own
`front` or `back`, since a listing has just one of each. `preview` and `file` stop and name it, as they do
for a plain file or a link in the place of a ready card's folder. Names such as `front-corner.jpg`,
`front.txt` and `close-ups/front.jpg` are fine.

You can also add columns to `filed.csv`, such as a price, and edit them between or during commands. A
filing keeps their headings and cells, puts them after its own three, and leaves them blank for new cards.

## Importing the cropper's boxes
A **box** is the rectangle that the cropper cut a crop from. If you put the boxes in the job's
`boxes.csv`, `tmp/main import FOLDER` works out their pockets for you. That file has the columns
`crop,image,x,y,width,height`. The numbers are whole pixels from 0 to a million, and `x,y` is the top left
corner. `image` names the batch, the side and the scan, as in `old-box-Back-002.5.png`.

The import adds a row to the end of `crops.csv` for each new crop, and makes that file if it's missing.
It leaves your own columns blank. A crop is new unless its name, in any case, is in `crops.csv` or
`filed.csv`, or a filing recorded it as a leftover. So a crop that you take out of `crops.csv` for any
other reason comes back, unless you take it out of `boxes.csv` too.

A scan whose boxes make three columns and three rows is a **guide**, and shows its own pockets. Any other
box gets its pocket from the guides of its batch and side.

A batch with a new crop is **held**, which means that it gets no rows, for the first of these reasons that
applies. The other batches go ahead.

| The report says | What to do |
|-|-|
| `f3 isn't the size of a card` | Its box is under half or over one and a half times the usual width or height, or has no area. Crop it again, or take it out of `boxes.csv`. |
| `f3 can't be placed` | The guides give it no column or row, or more than one. Type its row into `crops.csv`. |
| `f3's pocket is taken` | A listed crop or an earlier new one is there. Correct or remove the wrong one. |

A mistake in a list stops the import, with nothing written. So does an edit of `crops.csv` while it's
running, and then you only need to run it again.

## If a filing is interrupted
Run `file` again, and it finishes the filing. Keep the job's hidden `.filing` folder until then, since it
holds the pictures of the card that was being moved.

It may hold your folder for that card too. So that a folder of yours never has just one of its two
pictures, `file` moves it to `.filing/.borrowed` for a moment, adds both, and moves it back. If a folder
is missing after a crash, don't make it anew. Running `file` brings it back.

While a filed card still has a crop in `crops/`, its listing only counts if it's a folder with both
pictures, and that crop has the same bytes as its picture there. Otherwise, unless an interrupted filing
will finish it, `preview` and `file` stop and name the card. To file it again, take its row out of
`filed.csv`, and rename whatever is in the way. If the listing is right and the crop is a stray, move the
crop out of `crops/`.

## Limits

### Cards can be misfiled with no sheet on trust
- **A missed sheet is scanned last.** If that happens on both sides, the cards are no longer in the stock
  list's order. Give those scans numbers that put them in order, or reorder `stock.csv`.
- **The cropper misses a card on both sides.** That looks like an empty pocket, so the cards after it can
  each get the next one's pictures, and the report calls another card skipped. If it reports a skip that
  you don't expect, compare the crops with the sheets, and crop the missing card.
- **One sheet is turned differently from the rest,** or one scan is rotated. Its cards can get each
  other's backs, even under `--strict`. Look at a corner card of each sheet in the preview. Scan an odd
  sheet again in place of its old scan, or give it a batch of its own.
- **A mistyped pair happens to fit.** Pairs are believed, so look at each paired card in the preview.
- **A repeat was never recorded.** Once its cards are out of the lists, it can pass for a new sheet's
  scan. A `file` with no new card records no repeat, even one that it reports, and early versions recorded
  none. Take such a repeat out of `crops.csv` and `boxes.csv` yourself.
- **Rows are taken out of `filed.csv`.** That frees those cards' leftovers, which can then pass for new
  sheets too. Keep the rows of the cards that you've sold, or take their leftovers out first.
- **A pair with no stock number releases a leftover,** if its other crop isn't a recorded repeat. Both
  crops may be a sold card's, and a missed sheet can then get them. Give such a pair its stock number.
- **A rescan's slot was never recorded.** That's so if you took its first scan out before a filing saw the
  sheet use the rescan, or if only an earlier version saw that. The batch may also not fit at all. Put the
  first scan's rows back, or give the rescan that scan's number in `crops.csv`.

### Other things that go unnoticed
- **`--checked` takes your word.** Only your own eyes then catch a repeat that hides a skip. If you'd
  rather not rely on them, use `--strict`.
- **A cropper reuses names before you've filed.** The new crops replace the old ones, `import` says that
  they aren't new, and the earlier batch gets the later one's pictures. Crop each batch under names of its
  own, or into its own folder inside `crops/`.
- **A crop is an empty file.** It's filed like any other. Look for broken pictures in the preview, and
  crop those again.
- **Your folder's name is in another case,** such as `listings/s2` for S2. On a disk that tells those
  apart, the pictures go to a new `listings/S2`. Spell the folder just as `stock.csv` does.
- **An edit is saved in the instant when the program replaces the file.** A filing can lose that edit of
  `filed.csv`, and an import that edit of `crops.csv`. To be safe, save between commands.

### Interrupted filings
- **Ctrl-C doesn't call off a filing.** The next `file` finishes it as it was previewed, even if you've
  corrected a pair since. Let it finish, unfile the wrong cards, and preview again.
- **Losing `.filing` can lose a card's pictures, or your folder for it, unnoticed.** The card can still
  count as filed. Take `.filing` along when you copy or move a job. If it's lost, `preview` and `file` stop
  until you take the rows of the cards that are still in `crops/` out of `filed.csv`. Then check the
  listing of the last card that's left there, and crop or restore whatever it lacks.
- **A stray file in one of `.filing`'s folders can stop a filing,** and leave your folder hidden there. A
  file browser may put a `.DS_Store` in one, for example. Remove it, and run `file` again.
- **An earlier version's interrupted filing may have no record of what was previewed.** If `preview.html`
  doesn't have a card either, its pictures are filed as they are. Look at those listings afterward.

### Spreadsheets
- **A filing moves the columns of `filed.csv` and drops blank rows.** A formula such as `=B5*0.9` keeps
  its text, and may then point at another cell. Put your columns after the first three and leave no blank
  rows, or keep formulas in another file.
- **Saving a copy of `filed.csv` that you opened before a filing drops the new rows.** Open it afresh
  after each filing.

### Speed
A batch of 1,000 sheets usually takes under a second to preview, and up to about 4 seconds with hundreds
of repeats on both sides. With 700 first scans taken out and 300 late scans among them, `--strict` took 16
seconds. With every sheet scanned twice and a wrong pair, a preview took 32. Smaller batches are quicker.

Filing 1,000 sheets takes 5 to 45 seconds, depending on the disk, and a card whose folder you made takes
about twice as long. `preview` reads every ready picture once, and `file` three or four times. For 1.8 GB
of pictures, that added up to 4 seconds to a preview, and about 10 to a filing. Importing 2,000 sheets
takes about 0.3 seconds.

## What's proved, and what's tested
The compiler checks what's proved for every possible input. What's only tested has been tried on examples
and in simulations.

The proofs start from the lists and records as the program has read them. Reading them is only tested.
That includes putting the scans in order, counting filed cards as known pairs, and refusing lists that
have a crop twice.

### Arranging a batch
An **arrangement** says which crops belong to each stock number. The program searches for those that fit
a batch, and the batch is **settled** once one has been chosen.

These rules are checked on every run, by checks that are proved to be exact and that no path can skip.
Only a bug could fail one, and the command then stops with exit code 101 before it files any new card.
- A settled arrangement keeps every known pair. Each card's back is from the pocket behind its
  front's, **assuming that all the batch's sheets were turned the same way.**
- A sheet's cards are in reading order. The sheets are in the order of their first scans, which may be
  reversed for the backs. No scan serves two sheets, and only a scan that has a like one is left out.
- A rescan whose first scan was taken out is in the slot that the record gives it. If that gives it
  several, its sheet lies in one of them, or a pair with a stock number names it. Working out those slots
  is only tested, and so is that a sheet with such a pair lies in one too.
- The cards about to be filed share no crop or stock number with each other or with filed ones.

These rules are proved.
- Turning a sheet over mirrors its pockets, and never puts one back behind two fronts.
- An arrangement that passes those checks uses no crop twice.
- A batch is only settled if all the arrangements that the search found agree on every card. That
  it overlooks none is only tested.
- A batch that isn't settled has no card ready. In one that is, every unfiled card with both pictures
  is ready, and a ready card has the crops that the arrangement gives its stock number.
- If two sheets use like scans, each is on trust unless a pair with a stock number names its scan.
  Under `--strict`, or if nothing else fits, the search is told to allow for any mix of skips and repeats
  instead. That it then waits if a pair with no stock number could be naming a repeat is only tested.
- If the report says that a batch only fits with a skip and a repeat, each of its ready cards is on a
  sheet on trust. When it says so is only tested.
- Without `--checked`, no new filing starts while a batch with cards ready has a sheet on trust.

### Previewing and filing
These rules are proved.
- The preview shows every ready card, and marks a sheet that it shows exactly when that's on trust.
  That it also shows the sheets with a side missing, and the HTML itself, are only tested.
- A new filing only starts if `preview.html` records exactly its cards, with the contents that `file`
  has just read from their pictures, and a mark for each sheet on trust in their batches. Contents are
  compared by SHA-256 digest. The record that's put in a page reads back unchanged.
- The record of filed cards never has a crop or a stock number twice. A filing adds just the ready
  cards to it, saves it before it moves anything, and only moves the crops of cards that it lists.
- A filing keeps every row and heading that it has just read from `filed.csv`. Writing them back as
  text is only tested.
- A filing saves `leftovers.json` before `filed.csv`. What it puts there is only tested.
- A card's folder only moves from `.filing` to `listings/` once its front and its back have been read
  there, and match what was recorded for its stock number. Nothing notices a write into that folder
  after this last reading.
- A folder of yours is only moved for a card that's being filed, once its pictures are in `.filing` and
  have been checked. It only goes back after it has been seen to have no other front or back. Which
  names count as one is only tested.
- A preview moves and removes nothing, and makes no folder.
- Files are only moved by a rename that refuses to replace another. `preview` and `file` only ever save
  the preview, `filed.csv`, `leftovers.json` and a filing's own record. A file in `crops/` is only
  deleted if the filing has a copy with the same bytes.

The proofs let a filing delete anything in `.filing`. So it's only tested that the pictures, and the
things in your folder, are kept while they're there. Recovery from a crash is only tested too.

### Importing
These rules are proved.
- A box gets its own pocket or none, if the pockets are at least a card apart, and the centres in each
  column and each row vary by less than half a card across that side of the batch. That it gets one
  when the guides allow, grouping the boxes by batch and side, and turning a pocket into a row of
  `crops.csv` are only tested.
- Each new crop of a batch that isn't held gets a row with its batch, side and scan, and no other crop
  does. Which batches are held, and that every crop you haven't listed or filed is new unless it's a
  recorded repeat, are only tested.
- No row is added for a crop that's in the record of filed cards or of leftovers, in any case.
- An import moves and removes nothing, and saves only `crops.csv`, at most once. What it saves starts
  with all the text that it has just read from there, unless that was blank. The text of the new rows
  is only tested.

### Only tested
- Boxes are placed just as a plain version of the rules places them, and sheets that lay exactly half
  a card apart get no wrong pocket either.
- After a kill, a power cut or a failing disk, `crops.csv` has all of an import's rows or none.
  Importing again adds nothing.
- The search finds no arrangement, one or several just when brute force does, on small batches,
  except that it may wait when a pair with no stock number could be naming a rescan.
- A simulated collector skips and repeats sheets, in batches of up to 40, and gives true pairs that
  never name two scans of one side of a sheet. Those pairs are never refused, and `--strict` always
  ends with the right cards. The default does too once nothing is on trust.
- On that collector's small batches, the default is only wrong if a repeat hides a skip. The repeat is
  then marked, a marked sheet shows a wrong picture if a ready card has one, and without `--checked` no
  wrong picture is filed.
- Whichever scans that collector's true pairs with no stock number name, `--strict` never settles on a
  wrong picture, and the default only does with a wrong sheet on trust.
- Whichever filed cards are taken out of a batch, the job stops until its last leftover is out too.
- Under `--strict`, however cards are sold, leftovers taken out, missed sides added and scans numbered
  afresh between filings, true lists fit, and every card is filed with its own pictures.
- The job stops just if a filed card has a crop in `crops/`, no listing that matches, and no filing to
  finish it.
- After a kill, a power cut or a failing disk, filing again finishes the job. After a power cut at
  any point, each new folder has both pictures, none is lost, and no preview is left with its pictures
  gone. Two commands can run at once. A filing is finished even if `listings/` was moved away.
- Folders that you made change neither the reports nor the preview, and don't make a card count as
  filed. After a power cut at any point, each has both pictures or neither, and filing again leaves
  them beside your things. Nothing that you save in one during a filing is lost.
- An interrupted filing moves nothing while a card that it has yet to publish has changed, wherever
  earlier runs stopped and whichever rows were out of `filed.csv` then. That rests on the record in
  `.filing/.previewed`. If an earlier version left none, and `preview.html` doesn't have the card either,
  its pictures are taken as they are.
- Your own columns in `filed.csv` survive a filing, whatever text they hold.
- The reports are worded as expected.

## Finding your way in the code
The program is written in Stet. Before you commit a change, run `stet prove --thorough` and then
`stet test --thorough --scripts`. NOTES.md has the rules that a change has to keep.

| Modules in `src/` | What they do |
|-|-|
| `main` | It runs the three commands. |
| `folders`, `tables`, `lists`, `names`, `jobs` | They read a job's files, and turn its lists into batches. |
| `sheets`, `batches` | They define scans and batches. |
| `stacks`, `clues`, `search`, `deduction` | They find a batch's arrangements, and settle it or ask a question. |
| `audit` | It checks a settled arrangement, with none of the search's logic. |
| `like_sheets`, `trust`, `plans` | They decide which sheets are on trust, and which cards are ready. |
| `reports`, `previews`, `sightings` | They write the report and the page, and record what the page showed. |
| `filing`, `staging`, `interruptions` | They move the pictures, look into `.filing`, and diagnose an interrupted filing. |
| `listings`, `ledger_files`, `filed_cards` | They keep `filed.csv`, which the code calls the ledger, and check its cards. |
| `leftovers`, `rescans` | They remember unused scans, and keep each rescan in its slot. |
| `boxes`, `layouts`, `import_plans`, `import_rows`, `import_command` | They read the boxes, find their pockets, choose the new rows, write them as text and save them. |

A module's tests are beside it. `src/main.tests` runs whole commands on an ordinary job, and
`src/end_to_end/` has a file for each other subject. The scripts in `test/` run the built program.
