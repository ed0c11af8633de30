// Writes and edits a job's lists.
import server/scenarios { read_file, write_file }
import /src/collector { Session }
import /src/sheets { Side }
import ./disks { append }

pub fn write_pairs(pairs: Str) {
  write_file("job/pairs.csv", "stock,front,back\n{pairs.replace(" ", "\n")}\n")
}

// Adds rows to crops.csv, and writes their pictures.
pub fn add_crops(rows: Str) {
  for row in rows.words() {
    append("job/crops.csv", "{row}\n")
    write_file("job/crops/{row.cut(',').0}", row.cut(',').0)
  }
}

// Writes the pictures, and returns their rows of crops.csv.
pub fn add_scans(side: Str, scans: Str) -> Text {
  var rows = ""
  for at, scan in scans.split('|').list() {
    for pocket, crop in scan.words().list() {
      if crop == "." { continue }
      write_file("job/crops/{crop}", crop)
      rows.add("{crop},box,{side},{at + 1},{pocket / 3 + 1},{pocket % 3 + 1}\n")
    }
  }

  rows
}

// Writes a simulated collector's lists and pictures.
pub fn write_session(folder: Str, session: Session) {
  numbers = session.batch.stock.map(item => "{item.number},box\n")
  write_file("{folder}/stock.csv", "stock,batch\n{numbers.join("")}")

  var rows = "crop,batch,side,scan,row,column\n"
  for side in Side.all {
    for at, scan in session.batch.scans(side) {
      for pocket in 0..9 {
        crop = scan.pockets[pocket] else continue
        write_file("{folder}/crops/{crop}", crop)
        rows.add("{crop},box,{side.name},{at},{pocket / 3 + 1},{pocket % 3 + 1}\n")
      }
    }
  }

  write_file("{folder}/crops.csv", rows)
  pairs = session.batch.known.map(pair => {
    number = pair.place.map(place => "S{place}") else ""
    "{number},{pair.card.front else "none"},{pair.card.back else "none"}\n"
  })

  write_file("{folder}/pairs.csv", "stock,front,back\n{pairs.join("")}")
}

// Removes the rows of a list that have any of these words as a cell.
pub fn take_out(list: Str, words: Str) {
  rows = (read_file(list) else panic("the list is there")).lines().map(row => Text(row))
  kept = rows.filter(row => not row.split(',').any(cell => words.words().has(cell)))
  write_file(list, kept.map(row => "{row}\n").join(""))
}

// Takes whatever these words name out of all three lists.
pub fn take_out_of_lists(words: Str, folder: Str = "job") {
  for list in ["stock.csv", "crops.csv", "pairs.csv"] { take_out("{folder}/{list}", words) }
}
