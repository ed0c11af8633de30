// Writes and edits a job's lists.
import server/scenarios { read_file, write_file }
import /src/batches { Batch, KnownPair }
import /src/sheets { Side }
import ./disks { append }

// Writes stock.csv and crops.csv, and pairs.csv if the batch has pairs or that file is there.
pub fn write_lists(batch: Batch, folder: Str = "job") {
  write_file("{folder}/stock.csv", stock_list(batch))
  write_file("{folder}/crops.csv", crop_list(batch))
  if not batch.known.is_empty() or read_file("{folder}/pairs.csv") is not none {
    write_pairs(batch.known.map(pair => pair_row(pair)).join(" "), folder)
  }
}

fn stock_list(batch: Batch) -> Text {
  has_titles = batch.stock.any(item => not item.title.is_empty())
  var rows = "stock,batch{if has_titles { ",title" } else { "" }}\n"
  for item in batch.stock {
    rows.add("{item.number},{batch.name}{if has_titles { ",{item.title}" } else { "" }}\n")
  }

  rows
}

fn crop_list(batch: Batch) -> Text {
  var rows = "crop,batch,side,scan,row,column\n"
  for side in Side.all {
    for scan in batch.scans(side) {
      for at in 0..9 {
        crop = scan.pockets[at] else continue
        rows.add("{crop},{batch.name},{side.name},{scan.label()},{at / 3 + 1},{at % 3 + 1}\n")
      }
    }
  }

  rows
}

// The simulated collector names each card after its place, which it keeps when others are sold.
fn pair_row(pair: KnownPair) -> Text {
  number = pair.place.map(place => "S{place}") else ""
  "{number},{pair.card.front else "none"},{pair.card.back else "none"}"
}

// A space comes between rows.
pub fn write_pairs(rows: Str, folder: Str = "job") {
  write_file("{folder}/pairs.csv", "stock,front,back\n{rows.replace(" ", "\n")}\n")
}

// Each picture holds its own name, so that it can be followed.
pub fn write_pictures(batch: Batch, folder: Str = "job") {
  for scan in batch.fronts + batch.backs {
    for crop in scan.crops() { write_file("{folder}/crops/{crop}", crop) }
  }
}

pub fn write_job(batch: Batch, folder: Str = "job") {
  write_lists(batch, folder)
  write_pictures(batch, folder)
}

// Adds rows to crops.csv, and writes their pictures.
pub fn add_crops(rows: Str) {
  for row in rows.words() {
    append("job/crops.csv", "{row}\n")
    write_file("job/crops/{row.cut(',').0}", row.cut(',').0)
  }
}

// Removes the rows of a list that have any of these words as a cell.
pub fn take_out(list: Str, words: Str) {
  rows = (read_file(list) else panic("the list is there")).lines().map(row => Text(row))
  kept = rows.filter(row => not row.split(',').any(cell => words.words().has(cell)))
  write_file(list, kept.map(row => "{row}\n").join(""))
}

// Takes whatever these words name out of all three lists.
pub fn take_out_of_lists(words: Str, folder: Str = "job") {
  for list in ["stock.csv", "crops.csv", "pairs.csv"] { take_out("{folder}/{list}", words) }
}
