import ./jobs { Job }
import ./leftovers { FiledBatch }
import ./reports

// A guide for the fronts of the batch "box".
const guide =
  "f1,box-front-1.png,0,0,10,14 f2,box-front-1.png,10,14,10,14 f3,box-front-1.png,20,28,10,14"

fn table_of(heading: Str, rows: Str) -> Text { "{heading}\n{rows.words().list().join("\n")}\n" }

// Returns the report, and then the rows. In each list, a space comes between rows.
fn outcome(cuts: Str, crops: Str = "", filed: Str = "", repeat: List<Text> = []) -> List<Text> {
  listed = lists.parse(
    "stock,batch\nS1,box\nS2,tin\n",
    table_of("crop,batch,side,scan,row,column", crops),
    pairs: "",
  )
  job = Job(listed, Ledger(), [])
  ledger = listings.read_ledger(table_of("stock,front,back", filed))
  left = Leftovers { batches: Map.of_pairs([("gone", FiledBatch { repeats: Set.of([repeat]) })]) }
  all = boxes.read(table_of("crop,image,x,y,width,height", cuts))
  planned = plan(all, job.batches, KnownCrops(job.batches, ledger, left))
  reports.for_import(planned.tallies).lines().map(line => Text(line))
    + planned.rows.map(row => "{row.crop} {row.batch} {row.side.name} {row.row},{row.column}")
}

test "the batches and the rows are in the boxes' order" {
  tin = "t2,tin-back-1.png,10,28,10,14 t3,tin-back-1.png,20,14,10,14"
  expect outcome("t1,tin-back-1.png,0,0,10,14 {guide} {tin}") == [
    "Batch tin: 3 added, 0 not new",
    "Batch box: 3 added, 0 not new",
    "t1 tin back 1,1",
    "f1 box front 1,1",
    "f2 box front 2,2",
    "f3 box front 3,3",
    "t2 tin back 3,2",
    "t3 tin back 2,3",
  ]
}

test "a crop that's listed, filed or left over isn't new, in any case, but still guides" {
  name = each("f1", "F1")
  expected: List<Text> = ["Batch box: 2 added, 1 not new", "f2 box front 2,2", "f3 box front 3,3"]
  expect outcome(guide, crops: "{name},tin,back,7,2,2") == expected
  expect outcome(guide, filed: each("S9,{name},b", "S9,a,{name}")) == expected
  expect outcome(guide, repeat: ["other", name]) == expected
}

test "a batch is held for the first reason that applies, and names the first such crop" {
  taken = "t1,box-front-1.png,1,0,10,14 t2,box-front-1.png,0,1,10,14"
  unplaced = "u1,box-back-1.png,0,0,10,14 u2,box-front-2.png,5,0,10,14"
  sized = "s1,box-front-3.png,0,0,10,22 s2,box-front-4.png,0,0,0,14"
  expect outcome("{guide} {taken}") == ["Batch box: held, because t1's pocket is taken"]
  expect outcome("{guide} {taken} {unplaced}") == ["Batch box: held, because u1 can't be placed"]
  expect outcome("{guide} {taken} {unplaced} {sized}")
    == ["Batch box: held, because s1 isn't the size of a card"]
}

test "a box that isn't new only holds a batch by its size, and only one with a new crop" {
  wide = "{guide} old,box-front-2.png,0,0,16,14"
  expect outcome(wide, repeat: ["old"]) == ["Batch box: held, because old isn't the size of a card"]
  expect outcome(wide, repeat: ["old", "f1", "f2", "f3"]) == ["Batch box: 0 added, 4 not new"]
  other = each("old,box-back-1.png,0,0,10,14", "old,box-front-1.png,0,0,10,14")
  expect outcome("{other} {guide}", repeat: ["old"])[0] == "Batch box: 3 added, 1 not new"
}

test "a listed crop only takes the pocket that its row gives" {
  expect outcome(guide, crops: each("mine,box,front,1.0,2,2", "f1,box,front,1,2,2"))
    == ["Batch box: held, because f2's pocket is taken"]
  elsewhere = each("tin,front,1,2,2", "box,back,1,2,2", "box,front,2,2,2", "box,front,1,2,1")
  expect outcome(guide, crops: "mine,{elsewhere}")[0] == "Batch box: 3 added, 0 not new"
}

test "each side of each batch has its own usual size and its own guides" {
  backs = "b1,box-back-1.png,0,0,40,56 b2,box-back-1.png,40,56,40,56 b3,box-back-1.png,80,112,40,56"
  expect outcome("{guide} {backs} t1,tin-front-1.png,0,0,10,14")[..2]
    == ["Batch box: 6 added, 0 not new", "Batch tin: held, because t1 can't be placed"]
}

test "the report has no control characters" {
  expect not outcome("f\u{1b},b\u{1b}-front-1.png,0,0,10,14")[0].contains("\u{1b}")
}

test "the leftovers that an earlier version recorded aren't new" {
  left = leftovers.from_json(`{"batches": {"box": {"fronts": ["f1"], "repeats": [["a", "b"]]}}}`)
  known = KnownCrops([], Ledger(), left)
  expect not known.is_new("a") and not known.is_new("b") and known.is_new("c")
}
