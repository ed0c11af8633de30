const stock = "stock,batch,title\nS1,a,Ace\nT1,b,\nS2,a,Two\n"
const crops = """
  crop,batch,side,scan,row,column
  1.jpg,a,front,10,1,1
  2.jpg,a,front,9.5,2,3
  3.jpg,a,back,1,3,2
  4.jpg,b,back,1,1,1

  """

fn read(stock_text: Str, crops_text: Str, pairs_text: Str = "", filed_rows: Str = "") -> Job {
  filed = listings.read_ledger("stock,front,back\n{filed_rows}")
  Job(lists.parse(stock_text, crops_text, pairs_text), filed, [])
}

// Returns the complaint about the lists above with these rows added.
fn complaint(more_stock: Str = "", more_crops: Str = "", pairs: Str = "") -> Text {
  _ = read(stock + more_stock, crops + more_crops, "stock,front,back\n{pairs}") catch mistake {
    return "{mistake}"
  }

  "accepted"
}

test "rows are gathered into batches, and scans are sorted by number" {
  job = read(stock, crops, "stock,front,back\nS2,1.jpg,none\n,2.jpg,3.jpg\n")
  expect job.batches.map(batch => batch.name) == ["a", "b"]
  batch = job.batches[0]
  expect batch.stock.map(item => "{item.number} {item.title}") == ["S1 Ace", "S2 Two"]
  expect batch.fronts.map(scan => scan.label()) == ["9.5", "10"]
  expect batch.fronts[0].pockets[5] == "2.jpg" and batch.backs[0].pockets[7] == "3.jpg"
  expect batch.known == [
    KnownPair { place: 1, card: Card { front: "1.jpg", back: none }, origin: "pairs.csv line 2" },
    KnownPair {
      place: none,
      card: Card { front: "2.jpg", back: "3.jpg" },
      origin: "pairs.csv line 3",
    },
  ]
}

test "titles, and the pairs' stock numbers, may be left out" {
  job = read("stock,batch\nS1,a\nT1,b\n", crops, "stock,front,back\n,1.jpg,3.jpg\n")
  expect job.batches[0].known.size == 1
  expect read(stock, crops, "").batches[0].known == []
}

test "a bad stock list is refused" {
  expect complaint(more_stock: "s1,b,") == "stock.csv line 5: s1 is also on stock.csv line 2"
  expect complaint(more_stock: "../x,a,")
    == `stock.csv line 5: "../x" can't be the name of a folder`
  expect complaint(more_stock: "S3,,") == "stock.csv line 5: it has no batch"
}

test "a bad crop is refused" {
  expect complaint(more_crops: "1.JPG,b,back,1,2,2")
    == "crops.csv line 6: 1.JPG is also on crops.csv line 2"
  expect complaint(more_crops: "5.jpg,b,back,1,1,1")
    == "crops.csv line 6: 4.jpg is already in that pocket"
  expect complaint(more_crops: "5.jpg,c,back,1,1,1")
    == `crops.csv line 6: stock.csv has no batch "c"`
  expect complaint(more_crops: "../5,b,back,1,2,2")
    == `crops.csv line 6: "../5" can't be the name of a crop`
  expect complaint(more_crops: "5.jpg,b,back,1,4,1").contains("has to be 1, 2 or 3")
  expect complaint(more_crops: "5.jpg,b,edge,1,2,2").contains("side")
}

test "a bad pair is refused" {
  expect complaint(pairs: "S9,1.jpg,3.jpg") == "pairs.csv line 2: stock.csv has no S9"
  expect complaint(pairs: "S1,9.jpg,3.jpg") == "pairs.csv line 2: crops.csv has no 9.jpg"
  expect complaint(pairs: "S1,3.jpg,1.jpg") == "pairs.csv line 2: 3.jpg isn't a front"
  expect complaint(pairs: "S1,1.jpg,4.jpg") == "pairs.csv line 2: it names more than one batch"
  expect complaint(pairs: ",none,none") == "pairs.csv line 2: it names no stock number and no crop"
  expect complaint(pairs: "S1,1.jpg,").contains("it needs a front and a back")
}

test "a mistake in an earlier list is reported before a later list that can't be read" {
  expect complaint("S3,,", "5.jpg,b,edge,1,2,2", "\"").starts_with("stock.csv")
  expect complaint("", "5.jpg,c,back,1,1,1", "\"").starts_with("crops.csv")
  expect complaint("", "", "\"").starts_with("pairs.csv")
}

test "damaged lists are refused or read, and never crash" (position: u16, new_byte: u8?) {
  var damaged = copy crops.bytes
  index = Int(position) % damaged.size
  if new_byte is some(byte) { damaged[index] = byte } else { damaged.truncate(index) }
  _ = read(stock, damaged.utf8_lossy()) catch _ { return }
}

test "filed cards are known pairs for as long as they're in the lists" {
  job = read(stock, crops, filed_rows: "OLD,8.jpg,9.jpg\nS1,2.jpg,3.jpg\n")
  expect job.batches[0].known.map(pair => pair.origin) == ["filed.csv's S1 (2.jpg and 3.jpg)"]
}

test "a filed crop's name can't be given to another card" {
  expect read(stock, crops, filed_rows: "OLD,1.jpg,9.jpg\n") fails Mistake {
    message: "stock.csv has no OLD",
    ..,
  }
}

test "a filed stock number can't be used again in another case" {
  expect read(stock, crops, filed_rows: "s1,8.jpg,9.jpg\n") fails Mistake {
    origin: "filed.csv's s1 (8.jpg and 9.jpg)",
    message: "stock.csv has S1, which has to differ from it by more than case",
  }
}

fn spellings(name: Str) -> List<Text> {
  [name, name.lower_ascii(), name.upper_ascii(), name.replace("é", "e\u{301}")]
}

fn is_accepted(stock_number: Str, front: Str, back: Str, filed_rows: Str) -> Bool {
  stock_text = "stock,batch\n{stock_number},a\n"
  crops_text = "crop,batch,side,scan,row,column\n{front},a,front,1,1,1\n{back},a,back,1,1,1\n"
  expect read(stock_text, crops_text) succeeds
  _ = read(stock_text, crops_text, filed_rows: filed_rows) catch _ { return false }
  true
}

test "however it's spelled, no name of a filed card can be given to another" {
  filed = "Sé,Fé,Bé\n"
  expect is_accepted("Sé", "Fé", "Bé", filed) and is_accepted("Se", "Fe", "Be", filed)
  expect not spellings("Sé").any(number => is_accepted(number, "f", "b", filed))
  for crop in spellings("Fé") + spellings("Bé") {
    expect not is_accepted("T", crop, "b", filed) and not is_accepted("T", "f", crop, filed)
  }
}

test "a job that has already filed both spellings can carry on" {
  expect is_accepted("s1", "f", "b", "S1,F,B\ns1,f,b\n")
}
