// The jobs that the tests of several subjects start from.
import server/scenarios { write_file }
import /src/main
import ./job_lists { add_crops, add_scans, write_pairs }

// Two sheets, turned left to right, whose backs were scanned in reverse order.
pub const box_stock = "stock,batch,title\nA1,box,Ace\nA2,box,<Two>\nA3,box,\n"

pub const box_crops = """
  crop,batch,side,scan,row,column
  1.jpg,box,front,1,1,1
  2.jpg,box,front,1,1,2
  3.jpg,box,front,2,2,1
  4.png,box,back,1,2,3
  5.png,box,back,2,1,2
  6.png,box,back,2,1,3

  """

// Each picture holds its own name, so that it can be followed.
pub fn with_job(scene: fn()) {
  var files: List<(Text, Text)> = [("job/stock.csv", box_stock), ("job/crops.csv", box_crops)]
  for crop in ["1.jpg", "2.jpg", "3.jpg", "4.png", "5.png", "6.png"] {
    files.push(("job/crops/{crop}", crop))
  }

  scenarios.run(
    main.main,
    autostart: false,
    files: files.map(file => (file.0[..], file.1.bytes)),
    scene,
  )
}

pub const box_listings: List<Text> = [
  "A1/back.png=6.png", "A1/front.jpg=1.jpg", "A2/back.png=5.png", "A2/front.jpg=2.jpg",
  "A3/back.png=4.png", "A3/front.jpg=3.jpg",
]

// Adds a batch of two cards that could have been turned either way.
pub fn add_unclear_batch() {
  write_file("job/stock.csv", box_stock + "B1,tin,\nB2,tin,\n")
  write_file(
    "job/crops.csv",
    box_crops
      + "7.jpg,tin,front,1,1,2\n8.jpg,tin,front,1,3,2\n9.jpg,tin,back,1,1,2\n10.jpg,tin,back,1,3,2\n",
  )
  for number in 7..=10 { write_file("job/crops/{number}.jpg", "{number}.jpg") }
}

// Makes a job of one batch, whose cards are numbered from S1. Each scan lists its pockets in
// reading order, with a dot for an empty one, and a bar comes between scans.
pub fn with_box(stock_size: Size, fronts: Str, backs: Str, pairs: Str, scene: fn()) {
  scenarios.run(main.main, autostart: false, () => {
    numbers = List.filled_by(stock_size, at => "S{at + 1},box\n")
    write_file("job/stock.csv", "stock,batch\n{numbers.join("")}")
    write_file(
      "job/crops.csv",
      "crop,batch,side,scan,row,column\n{add_scans("front", fronts)}{add_scans("back", backs)}",
    )
    write_pairs(pairs)
    scene()
  })
}

// The first sheet's back was scanned again at the end.
pub fn with_late_rescan(scene: fn()) {
  backs = ". b2 b1 | . b4 b3 | . . b5 | . r2 r1"
  with_box(5, "f1 f2 | f3 f4 | f5", backs, "S1,f1,r1", scene)
}

// Gives `with_box` this many full scans, whose crops are numbered from 1, as in f1.jpg.
pub fn full_scans(letter: Str, count: Size) -> Text {
  List
    .filled_by(9 * count, at => "{letter}{at + 1}.jpg")
    .chunks(9)
    .map(scan => scan.join(" "))
    .join("|")
}

// The report's lines for full sheets that were turned left to right, from this stock number on.
pub fn full_sheet_pairs(count: Size, first_stock: Size = 1) -> Text {
  lines = List.filled_by(9 * count, at => {
    "    S{first_stock + at}: f{at + 1}.jpg + b{at / 3 * 3 + 3 - at % 3}.jpg\n"
  })

  "{lines.join("")}The pictures are in job/preview.html\n"
}

// Three cards on a sheet, with nothing in listings/ yet.
pub fn with_three_cards(scene: fn()) {
  scenarios.run(main.main, autostart: false, () => {
    write_file("job/stock.csv", "stock,batch\nS1,box\nS2,box\nS3,box\n")
    write_file("job/crops.csv", "crop,batch,side,scan,row,column\n")
    add_crops("f1.jpg,box,front,1,1,1 f2.jpg,box,front,1,1,2 f3.jpg,box,front,1,2,1")
    add_crops("b1.jpg,box,back,1,1,3 b2.jpg,box,back,1,1,2 b3.jpg,box,back,1,2,3")
    scene()
  })
}

pub const three_listings: List<Text> = [
  "S1/back.jpg=b1.jpg", "S1/front.jpg=f1.jpg", "S2/back.jpg=b2.jpg", "S2/front.jpg=f2.jpg",
  "S3/back.jpg=b3.jpg", "S3/front.jpg=f3.jpg",
]
