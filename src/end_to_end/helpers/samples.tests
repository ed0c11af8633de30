// The jobs that the tests of several subjects start from.
import server/scenarios
import /src/batches { Batch, StockItem }
import /src/main
import /src/sheets { Scan, ScanNumber }
import ./disks { append }
import ./job_lists { add_crops, write_job, write_pairs }

// Runs the scene on a simulated machine that has the real main, and no files.
pub fn with_machine(scene: fn()) { scenarios.run(main.main, autostart: false, scene) }

// Makes a job of one batch, called box, with no pairs.csv.
fn with_batch(stock: [StockItem], fronts: Str, backs: Str, scene: fn()) {
  with_machine(() => {
    write_job(Batch { name: "box", stock, fronts: scans(fronts), backs: scans(backs) })
    scene()
  })
}

// Each scan lists its pockets in reading order, with a dot for an empty one, and a bar comes
// between scans.
fn scans(drawing: Str) -> List<Scan> {
  var drawn = List<Scan>()
  for at, words in drawing.split('|').list() {
    var scan = Scan { number: ScanNumber.units(1000 * (at + 1)), pockets: [none; 9] }
    for pocket, crop in words.words().list() {
      if crop != "." { scan.pockets[pocket] = crop }
    }

    drawn.push(scan)
  }

  drawn
}

fn stock_from_s1(size: Size) -> List<StockItem> {
  List.filled_by(size, at => StockItem { number: "S{at + 1}" })
}

// Two sheets, turned left to right, whose backs were scanned in reverse order.
pub fn with_job(scene: fn()) {
  stock = [
    StockItem { number: "A1", title: "Ace" },
    StockItem { number: "A2", title: "<Two>" },
    StockItem { number: "A3" },
  ]
  with_batch(stock, "1.jpg 2.jpg | . . . 3.jpg", ". . . . . 4.png | . 5.png 6.png", scene)
}

pub const box_listings: List<Text> = [
  "A1/back.png=6.png", "A1/front.jpg=1.jpg", "A2/back.png=5.png", "A2/front.jpg=2.jpg",
  "A3/back.png=4.png", "A3/front.jpg=3.jpg",
]

// Adds a batch of two cards that could have been turned either way.
pub fn add_unclear_batch() {
  append("job/stock.csv", "B1,tin,\nB2,tin,\n")
  add_crops("7.jpg,tin,front,1,1,2 8.jpg,tin,front,1,3,2")
  add_crops("9.jpg,tin,back,1,1,2 10.jpg,tin,back,1,3,2")
}

// Makes a job of one batch, whose cards are numbered from S1. The sides are drawn as for `scans`.
pub fn with_box(stock_size: Size, fronts: Str, backs: Str, pairs: Str, scene: fn()) {
  with_batch(stock_from_s1(stock_size), fronts, backs, () => {
    write_pairs(pairs)
    scene()
  })
}

// The first sheet's back was scanned again at the end.
pub fn with_late_rescan(scene: fn()) {
  backs = ". b2 b1 | . b4 b3 | . . b5 | . r2 r1"
  with_box(5, "f1 f2 | f3 f4 | f5", backs, "S1,f1,r1", scene)
}

// Gives `with_box` this many full scans, whose crops are numbered from 1, as in f1.jpg.
pub fn full_scans(letter: Str, count: Size) -> Text {
  List
    .filled_by(9 * count, at => "{letter}{at + 1}.jpg")
    .chunks(9)
    .map(scan => scan.join(" "))
    .join("|")
}

// The report's lines for full sheets that were turned left to right, from this stock number on.
pub fn full_sheet_pairs(count: Size, first_stock: Size = 1) -> Text {
  lines = List.filled_by(9 * count, at => {
    "    S{first_stock + at}: f{at + 1}.jpg + b{at / 3 * 3 + 3 - at % 3}.jpg\n"
  })

  "{lines.join("")}The pictures are in job/preview.html\n"
}

// Three cards on a sheet, with nothing in listings/ yet.
pub fn with_three_cards(scene: fn()) {
  with_batch(stock_from_s1(3), "f1.jpg f2.jpg . f3.jpg", ". b2.jpg b1.jpg . . b3.jpg", scene)
}

pub const three_listings: List<Text> = [
  "S1/back.jpg=b1.jpg", "S1/front.jpg=f1.jpg", "S2/back.jpg=b2.jpg", "S2/front.jpg=f2.jpg",
  "S3/back.jpg=b3.jpg", "S3/front.jpg=f3.jpg",
]
