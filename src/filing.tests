import csv
import system { FakeDisk }
import ./drawings { batch }
import ./filed_cards

const crops: List<Text> = ["a", "b", "A", "B"]

// Each picture holds its own name.
pub fn disk_with_crops() -> FakeDisk {
  var disk = FakeDisk.new()
  for crop in crops { disk.files["job/crops/{crop}"] = copy crop.bytes }
  disk.files["job/preview.html"] = copy "the preview".bytes
  disk
}

with Fs, Disk, FileInfo, FileControl = disk_with_crops()

pub fn file_both_cards() {
  folder = io.Folder.open_to_edit("job")
  ledger = folders.read_ledger(folder)
  _ = resume(folder, ledger)
  plan = plans.make([batch(2, "ab./.../...", ".BA/.../...")], ledger, :trust_counts)
  file(folder, plan, sightings.read(folder, plan.ready()))
}

// Lists a listing's files with what they hold.
fn contents(stock: Str) -> List<Text> {
  io.list_names("job/listings/{stock}")
    .map(name => "{name}={io.read_text("job/listings/{stock}/{name}")}")
}

fn expect_listings_whole() {
  if io.exists("job/listings/S0") { expect contents("S0") == ["back=A", "front=a"] }
  if io.exists("job/listings/S1") { expect contents("S1") == ["back=B", "front=b"] }
}

fn copies_of(crop: Str) -> Int { Fs.files.count((_, bytes) => bytes == crop.bytes) }

test "after a power cut at any point, each listing is whole and no picture is lost" {
  cut_after = each(0..60)
  Disk.power_loss_after = cut_after
  var is_cut = false
  file_both_cards() catch _ { is_cut = true }
  expect cut_after < 59 or not is_cut  // The cuts cover the whole filing.
  Disk.restart(each(0..10))
  expect_listings_whole()
  expect crops.all(crop => copies_of(crop) >= 1)  // A rename that was cut may leave both names.
  if io.exists("job/preview.html") { expect crops.all(crop => io.exists("job/crops/{crop}")) }

  file_both_cards()
  expect_listings_whole()
  expect crops.all(crop => copies_of(crop) == 1)
  expect io.list_names("job/listings") == ["S0", "S1"] and not io.exists("job/.filing")
  expect not io.exists("job/preview.html")
}

// Stops a filing at the first card, and leaves it as if just that card's front had been moved.
fn interrupt_filing() {
  folder = io.Folder.open_to_edit("job")
  plan = plans.make([batch(2, "ab./.../...", ".BA/.../...")], Ledger(), :trust_counts)
  seen = sightings.read(folder, plan.ready())
  io.rename("job/crops/A", "aside")
  expect file(folder, plan, seen) fails io.Error { reason: :missing, .. }
  io.rename("aside", "job/crops/A")
  io.rename("job/crops/a", "job/.filing/S0/front")
}

test "a picture that changes while a filing is interrupted isn't filed" {
  interrupt_filing()
  crop = each("A", "b", "B")
  io.save("job/crops/{crop}", "another")
  expect file_both_cards() fails error.Error { .. }
  expect io.list_names("job/listings") == [] and io.list_names("job/crops").size == 3

  io.save("job/crops/{crop}", crop)
  file_both_cards()
  expect contents("S0") == ["back=A", "front=a"] and contents("S1") == ["back=B", "front=b"]
}

test "a card whose picture changed can be taken out of an interrupted filing" {
  interrupt_filing()
  io.save("job/crops/b", "another")
  folder = io.Folder.open_to_edit("job")
  expect resume(folder, listings.read_ledger("stock,front,back\nS0,a,A\n")) == 1
  expect io.list_names("job/listings") == ["S0"] and io.list_names("job/crops") == ["B", "b"]
}

test "the advice for a changed picture says to move back the one that's already staged" {
  interrupt_filing()
  io.save("job/crops/A", "another")
  expect complaint().ends_with(
    "crops/A has changed since the preview: put it back, or move .filing/S0/front to crops/a and take S0 out of filed.csv"
  )
}

fn complaint() -> Text {
  file_both_cards() catch e { return "{e}" }
  "filed"
}

// Makes each move that the complaint asks for, and takes out the row that it names.
fn follow_advice(complaint: Str) {
  words = complaint.words().list()
  for at, word in words {
    if word == "move" { io.rename_new(in_job(words[at + 1]), in_job(words[at + 3])) }
    if word == "take" {
      rows = io.read_text("job/filed.csv").lines().map(row => "{row}\n")
      io.save("job/filed.csv", rows.filter(row => row.cut(',').0 != words[at + 1]).join(""))
    }
  }
}

pub fn in_job(name: Str) -> Path {
  job: Path = "job"
  job.inside(name) else panic("the advice stays in the job's folder")
}

test "whatever was staged and whatever changed, following the advice lets the job be finished" {
  interrupt_filing()
  var paths: List<Text> = [".filing/S0/front", "crops/A", "crops/b", "crops/B"]
  for at, staged in [".filing/S0/back", ".filing/S1/front", ".filing/S1/back"] {
    if each(false, true) {
      io.rename(in_job(paths[at + 1]), in_job(staged))
      paths[at + 1] = staged
    }
  }

  var held: List<Text> = ["a", "A", "b", "B"]
  changed_at = each(0..4)
  held[changed_at] = "another"
  io.save(in_job(paths[changed_at]), "another")

  follow_advice(complaint())
  file_both_cards()
  expect contents("S0") == ["back={held[1]}", "front={held[0]}"]
  expect contents("S1") == ["back={held[3]}", "front={held[2]}"]
}

test "a run that fails for a half-moved card's missing row doesn't let a changed picture be filed" {
  interrupt_filing()
  rows = io.read_text("job/filed.csv")
  io.save("job/filed.csv", rows.replace("S0,a,A\n", ""))
  for _ in 0..each(1, 2) { expect complaint() != "filed" }

  io.save("job/filed.csv", rows)
  io.save("job/crops/A", "another")
  expect complaint().contains("crops/A has changed since the preview")
  expect listed_files() == [] and io.list_names("job/crops") == ["A", "B", "b"]
}

test "if a half-moved card's row is taken out, the filing names it and says what to do" {
  interrupt_filing()
  io.save("job/filed.csv", "stock,front,back\nS1,b,B\n")
  expect complaint().ends_with(
    "S0 is out of filed.csv, but .filing/S0 isn't empty: put its row back, or move .filing/S0/front to crops/a"
  )

  follow_advice(complaint())
  file_both_cards()
  expect contents("S0") == ["back=A", "front=a"] and contents("S1") == ["back=B", "front=b"]
}

// Unlike `file_both_cards`, this takes no fresh look at the pictures.
fn try_to_resume(rows: Str) {
  folder = io.Folder.open_to_edit("job") catch _ { return }
  ledger = listings.read_ledger("stock,front,back\n{rows}")
  _ = resume(folder, ledger) catch _ {}
}

test "wherever two runs stop, and whichever rows are out meanwhile, no changed picture is filed" {
  set_time_limit(120s)
  Disk.power_loss_after = each(0..60)
  file_both_cards() catch _ {}
  Disk.restart(0)

  Disk.power_loss_after = each(0..40)
  try_to_resume("{each("", "S0,a,A\n")}{each("", "S1,b,B\n")}")
  Disk.restart(0)

  for path in Fs.files.keys() {
    is_picture = crops.any(crop => Fs.files[path] == crop.bytes)
    if is_picture and not path.starts_with("job/listings/") {
      Fs.files[path] = copy "another".bytes
    }
  }

  try_to_resume("S0,a,A\nS1,b,B\n")
  expect_listings_whole()
}

test "a damaged record stops an interrupted filing" {
  interrupt_filing()
  io.save("job/.filing/.previewed", "junk")
  expect file_both_cards() fails io.Error { reason: :invalid, .. }
}

test "a new picture under the name of one that was already moved is kept" {
  interrupt_filing()
  io.save("job/crops/a", "another")
  file_both_cards()
  expect contents("S0") == ["back=A", "front=a"] and io.read_text("job/crops/a") == "another"
}

test "a picture in a staging folder that the ledger doesn't know is kept" {
  Fs.files["job/.filing/S9/front"] = [1]
  expect complaint().ends_with(
    "S9 is out of filed.csv, but .filing/S9 isn't empty: put its row back, or move what's in it back to where it came from"
  )

  expect Fs.files.has("job/.filing/S9/front")
}

test "a picture that changes once a filing has begun isn't filed" {
  folder = io.Folder.open_to_edit("job")
  plan = plans.make([batch(2, "ab./.../...", ".BA/.../...")], Ledger(), :trust_counts)
  seen = sightings.read(folder, plan.ready())
  io.save("job/crops/B", "another")
  expect file(folder, plan, seen) fails error.Error { .. }
  expect io.list_names("job/listings") == ["S0"] and io.list_names("job/crops") == ["B", "b"]
}

test "a picture that changes in the staging folder isn't filed" {
  interrupt_filing()
  io.save("job/.filing/S0/front", "another")
  expect file_both_cards() fails error.Error { .. }
  expect io.list_names("job/listings") == [] and io.list_names("job/crops").size == 3
}

test "an interrupted filing doesn't move a crop that was written into the ledger since" {
  interrupt_filing()
  io.save("job/crops/X", "another")
  folder = io.Folder.open_to_edit("job")
  edited = listings.read_ledger("stock,front,back\nS0,a,A\nS1,b,X\n")
  expect resume(folder, edited) fails error.Error { .. }
  expect io.list_names("job/listings") == [] and io.list_names("job/crops").size == 4
}

test "the advice for a changed row gives a staged picture the name that it had" {
  interrupt_filing()
  io.save("job/filed.csv", "stock,front,back\nS0,X.png,A\nS1,b,B\n")
  follow_advice(complaint())
  file_both_cards()
  expect contents("S0") == ["back=A", "front=a"]
}

type Position = Int where 0 <= it <= 3

// A column of the collector's: its heading, S0's cell, and the cell of a row that has no card.
data Column { position: Position, heading: Text, cell: Text, total: Text }

fn csv_text(rows: [List<Text>]) -> Text {
  var writer = csv.Writer.for_programs(',')
  for row in rows { writer.write_row(row) }
  writer.take_text()
}

test "whatever columns the collector adds, a filing keeps their headings and cells" (
  drawn: List<Column>,
  has_totals: Bool,
) {
  own: List<Text> = ["stock", "front", "back"]
  columns = drawn
    .filter(column => not own.has(column.heading.trim().lower_ascii()))
    .sorted_by(column => column.position)
  var typed: List<List<Text>> = [own, ["S0", "a", "A"], ["", "", ""]]
  var expected = copy typed
  for at, column in columns {
    for row, cell in [column.heading, column.cell, column.total] {
      typed[row].insert(column.position + at, cell)
      expected[row].push(cell)
    }
  }

  if not has_totals or columns.all(column => column.total.is_empty()) {
    typed.truncate(2)
    expected.truncate(2)
  }

  io.save("job/filed.csv", "\u{feff}{csv_text(typed)}")
  file_both_cards()
  new_row: List<Text> = ["S1", "b", "B"]
  expected.push(new_row + List.filled(columns.size, Text("")))
  expect csv.rows(io.read_text("job/filed.csv"), ',') == expected
}

test "a column that's added while a filing is interrupted doesn't stop it, and stays as it is" {
  interrupt_filing()
  typed = "Price,stock,front,back\n2,S1,b,B\n1,S0,a,A\n3,,,\n"
  io.save("job/filed.csv", typed)
  folder = io.Folder.open_to_edit("job")
  expect resume(folder, folders.read_ledger(folder)) == 2 and io.read_text("job/filed.csv") == typed
}

test "a card that's typed into the ledger as a filing begins isn't lost" {
  folder = io.Folder.open_to_edit("job")
  plan = plans.make([batch(2, "ab./.../...", ".BA/.../...")], Ledger(), :trust_counts)
  io.save("job/filed.csv", "stock,front,back\nOLD,x,y\n")
  expect file(folder, plan, sightings.read(folder, plan.ready())) fails Mistake { .. }
  file_both_cards()
  expect io.read_text("job/filed.csv") == "stock,front,back\nOLD,x,y\nS0,a,A\nS1,b,B\n"
}

test "wherever a filing stops, it's finished after listings/ and an emptied crops/ are moved away" {
  Disk.power_loss_after = each(0..60)
  file_both_cards() catch _ {}
  Disk.restart(each(0..4))
  if io.exists("job/listings") { io.rename("job/listings", "sold") }
  _ = io.remove_folder_if_empty("job/crops")

  file_both_cards()
  io.make_folders("sold")
  for stock in io.list_names("sold") { io.rename_new("sold/{stock}", "job/listings/{stock}") }
  expect contents("S0") == ["back=A", "front=a"] and contents("S1") == ["back=B", "front=b"]
  expect crops.all(crop => copies_of(crop) == 1) and not io.exists("job/.filing")
}

// S0's folder has a description and a close-up, and S1's is empty.
fn make_folders_first() {
  io.make_folders("job/listings/S0/more")
  io.make_folders("job/listings/S1")
  io.save("job/listings/S0/notes", "my notes")
  io.save("job/listings/S0/more/front", "my close-up")
}

// Lists the files in the listings, with what they hold.
fn listed_files() -> List<Text> {
  io
    .walk("job/listings", _ => true)
    .filter(entry => entry.stat.kind is not :folder)
    .map(entry => "{entry.name}={io.read_text(in_job("listings/{entry.name}"))}")
    .sorted()
}

fn expect_filed_beside_my_things() {
  expect listed_files() == [
    "S0/back=A",
    "S0/front=a",
    "S0/more/front=my close-up",
    "S0/notes=my notes",
    "S1/back=B",
    "S1/front=b",
  ]

  expect crops.all(crop => copies_of(crop) == 1) and not io.exists("job/.filing")
}

test "the pictures end up in the very folder that the collector made" {
  make_folders_first()
  made = io.stat("job/listings/S0") else panic("it was just made")
  file_both_cards()
  expect_filed_beside_my_things()
  expect io.stat("job/listings/S0") is some(now) and now.is_same_file(made)
}

test "after a power cut at any point, a folder that was made first has both pictures or neither" {
  make_folders_first()
  cut_after = each(0..100)
  Disk.power_loss_after = cut_after
  var is_cut = false
  file_both_cards() catch _ { is_cut = true }
  expect cut_after < 99 or not is_cut  // The cuts cover the whole filing.
  Disk.restart(each(0..10))
  for path in ["listings/S0", "listings/S1"] {
    expect io.exists(in_job("{path}/front")) == io.exists(in_job("{path}/back"))
  }

  expect crops.all(crop => copies_of(crop) >= 1)
  expect copies_of("my notes") == 1 and copies_of("my close-up") == 1
  folder = io.Folder.open_to_edit("job")
  filed_cards.check_none_stuck(folder, folders.read_ledger(folder))

  file_both_cards()
  expect_filed_beside_my_things()
}

test "wherever a filing stops, folders that are made before it's finished are filed into" {
  Disk.power_loss_after = each(0..60)
  file_both_cards() catch _ {}
  Disk.restart(each(0..4))
  make_folders_first()
  file_both_cards()
  expect_filed_beside_my_things()
}

test "an interrupted filing moves nothing while something is in a later card's way" {
  interrupt_filing()
  io.make_folders("job/listings/S1")
  name = each("front", "back.png")
  io.save("job/listings/S1/{name}", "mine")
  expect complaint().contains("S1/{name}\": it already exists")
  expect listed_files() == ["S1/{name}=mine"] and io.list_names("job/crops").size == 3
}

// Leaves a filing as if it had just borrowed S0's folder, and moved this many pictures into it.
fn interrupt_while_borrowing(moved_count: Size) {
  make_folders_first()
  interrupt_filing()
  io.rename("job/crops/A", "job/.filing/S0/back")
  io.make_folders("job/.filing/.borrowed")
  io.rename("job/listings/S0", "job/.filing/.borrowed/S0")
  for side in Side.all[..moved_count] {
    io.rename("job/.filing/S0/{side.name}", "job/.filing/.borrowed/S0/{side.name}")
  }
}

test "if a picture changes while a folder is borrowed, following the advice gives the folder back" {
  interrupt_while_borrowing(each(0, 1, 2))
  io.save(in_job(staging.locate(io.Folder.open_to_edit("job"), "S0", "a", :front)), "another")
  follow_advice(complaint())
  expect listed_files() == ["S0/more/front=my close-up", "S0/notes=my notes"]

  io.save("job/crops/a", "a")
  file_both_cards()
  expect_filed_beside_my_things()
}

test "a borrowed folder isn't forgotten if its card is taken out of the ledger" {
  interrupt_while_borrowing(0)
  io.rename("job/.filing/S0/front", "job/crops/a")
  io.rename("job/.filing/S0/back", "job/crops/A")
  io.save("job/filed.csv", "stock,front,back\nS1,b,B\n")
  expect complaint().ends_with(
    "S0 is out of filed.csv, but its folder isn't back: move .filing/.borrowed/S0 to listings/S0"
  )

  expect listed_files() == []
  follow_advice(complaint())
  file_both_cards()
  expect_filed_beside_my_things()
}

test "a folder that's made again while the first is borrowed stops the filing, and both are kept" {
  interrupt_while_borrowing(each(0, 1, 2))
  io.make_folders("job/listings/S0")
  io.save("job/listings/S0/notes", "more notes")
  expect complaint().ends_with(
    "listings/S0 was made again while your folder was in .filing/.borrowed/S0: put your things there, and remove listings/S0"
  )

  expect listed_files() == ["S0/notes=more notes"]
  io.remove_tree("job/listings/S0")
  file_both_cards()
  expect_filed_beside_my_things()
}

test "a second front that's put in a borrowed folder keeps it from becoming a listing" {
  interrupt_while_borrowing(each(0, 1, 2))
  io.save("job/.filing/.borrowed/S0/front.png", "mine")
  expect complaint().contains("S0/front.png\": it already exists") and listed_files() == []
  io.rename("job/.filing/.borrowed/S0/front.png", "aside")
  file_both_cards()
  expect_filed_beside_my_things()
}

test "a borrowed folder gets pictures that were moved back by hand" {
  interrupt_while_borrowing(1)
  io.rename("job/.filing/.borrowed/S0/front", "job/crops/a")
  io.rename("job/.filing/S0/back", "job/crops/A")
  file_both_cards()
  expect_filed_beside_my_things()
}

test "wherever a filing stops, moving listings/ away doesn't part a card's pictures" {
  make_folders_first()
  Disk.power_loss_after = each(0..100)
  file_both_cards() catch _ {}
  Disk.restart(each(0..4))
  io.rename("job/listings", "sold")
  file_both_cards()
  for stock in ["S0", "S1"] {
    is_sold = io.exists("sold/{stock}/front")
    expect io.exists("sold/{stock}/back") == is_sold
    expect Side.all.all(side => io.exists("job/listings/{stock}/{side.name}") == not is_sold)
  }

  expect copies_of("my notes") == 1 and not io.exists("job/.filing")
}
