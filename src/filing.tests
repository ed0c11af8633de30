import csv
import error
import system { FakeDisk }
import ./drawings { batch }
import ./filed_cards

const crops: List<Text> = ["a", "b", "A", "B"]

// Each picture holds its own name.
pub fn disk_with_crops() -> FakeDisk {
  var disk = FakeDisk.new()
  for crop in crops { disk.files["job/crops/{crop}"] = copy crop.bytes }
  disk.files["job/preview.html"] = copy "the preview".bytes
  disk
}

with Fs, Disk, FileInfo, FileControl = disk_with_crops()

pub fn file_both_cards() {
  folder = io.Folder.open_to_edit("job")
  ledger = folders.read_ledger(folder)
  _ = resume(folder, ledger)
  plan = plans.make([batch(2, "ab./.../...", ".BA/.../...")], ledger, :trust_counts)
  file(folder, plan, sightings.read(folder, plan.ready()))
}

// Lists a listing's files with what they hold.
pub fn contents(stock: Str) -> List<Text> {
  io.list_names("job/listings/{stock}")
    .map(name => "{name}={io.read_text("job/listings/{stock}/{name}")}")
}

fn expect_listings_whole() {
  if io.exists("job/listings/S0") { expect contents("S0") == ["back=A", "front=a"] }
  if io.exists("job/listings/S1") { expect contents("S1") == ["back=B", "front=b"] }
}

fn copies_of(crop: Str) -> Int { Fs.files.count((_, bytes) => bytes == crop.bytes) }

test "after a power cut at any point, each listing is whole and no picture is lost" {
  cut_after = each(0..60)
  Disk.power_loss_after = cut_after
  var is_cut = false
  file_both_cards() catch _ { is_cut = true }
  expect cut_after < 59 or not is_cut  // The cuts cover the whole filing.
  Disk.restart(each(0..10))
  expect_listings_whole()
  expect crops.all(crop => copies_of(crop) >= 1)  // A rename that was cut may leave both names.
  if io.exists("job/preview.html") { expect crops.all(crop => io.exists("job/crops/{crop}")) }

  file_both_cards()
  expect_listings_whole()
  expect crops.all(crop => copies_of(crop) == 1)
  expect io.list_names("job/listings") == ["S0", "S1"] and not io.exists("job/.filing")
  expect not io.exists("job/preview.html")
}

// Stops a filing at the first card, and leaves it as if just that card's front had been moved.
pub fn interrupt_filing() {
  folder = io.Folder.open_to_edit("job")
  plan = plans.make([batch(2, "ab./.../...", ".BA/.../...")], Ledger(), :trust_counts)
  seen = sightings.read(folder, plan.ready())
  io.rename("job/crops/A", "aside")
  expect file(folder, plan, seen) fails io.Error { reason: :missing, .. }
  io.rename("aside", "job/crops/A")
  io.rename("job/crops/a", "job/.filing/S0/front")
}

pub fn complaint() -> Text {
  file_both_cards() catch e { return "{e}" }
  "filed"
}

pub fn in_job(name: Str) -> Path {
  job: Path = "job"
  job.inside(name) else panic("the advice stays in the job's folder")
}

// Unlike `file_both_cards`, this takes no fresh look at the pictures.
fn try_to_resume(rows: Str) {
  folder = io.Folder.open_to_edit("job") catch _ { return }
  ledger = listings.read_ledger("stock,front,back\n{rows}")
  _ = resume(folder, ledger) catch _ {}
}

test "wherever two runs stop, and whichever rows are out meanwhile, no changed picture is filed" {
  set_time_limit(120s)
  Disk.power_loss_after = each(0..60)
  file_both_cards() catch _ {}
  Disk.restart(0)

  Disk.power_loss_after = each(0..40)
  try_to_resume("{each("", "S0,a,A\n")}{each("", "S1,b,B\n")}")
  Disk.restart(0)

  for path in Fs.files.keys() {
    is_picture = crops.any(crop => Fs.files[path] == crop.bytes)
    if is_picture and not path.starts_with("job/listings/") {
      Fs.files[path] = copy "another".bytes
    }
  }

  try_to_resume("S0,a,A\nS1,b,B\n")
  expect_listings_whole()
}

test "a new picture under the name of one that was already moved is kept" {
  interrupt_filing()
  io.save("job/crops/a", "another")
  file_both_cards()
  expect contents("S0") == ["back=A", "front=a"] and io.read_text("job/crops/a") == "another"
}

test "a picture that changes once a filing has begun isn't filed" {
  folder = io.Folder.open_to_edit("job")
  plan = plans.make([batch(2, "ab./.../...", ".BA/.../...")], Ledger(), :trust_counts)
  seen = sightings.read(folder, plan.ready())
  io.save("job/crops/B", "another")
  expect file(folder, plan, seen) fails error.Error { .. }
  expect io.list_names("job/listings") == ["S0"] and io.list_names("job/crops") == ["B", "b"]
}

type Position = Int where 0 <= it <= 3

// A column of the collector's: its heading, S0's cell, and the cell of a row that has no card.
data Column { position: Position, heading: Text, cell: Text, total: Text }

fn csv_text(rows: [List<Text>]) -> Text {
  var writer = csv.Writer.for_programs(',')
  for row in rows { writer.write_row(row) }
  writer.take_text()
}

test "whatever columns the collector adds, a filing keeps their headings and cells" (
  drawn: List<Column>,
  has_totals: Bool,
) {
  own: List<Text> = ["stock", "front", "back"]
  columns = drawn
    .filter(column => not own.has(column.heading.trim().lower_ascii()))
    .sorted_by(column => column.position)
  var typed: List<List<Text>> = [own, ["S0", "a", "A"], ["", "", ""]]
  var expected = copy typed
  for at, column in columns {
    for row, cell in [column.heading, column.cell, column.total] {
      typed[row].insert(column.position + at, cell)
      expected[row].push(cell)
    }
  }

  if not has_totals or columns.all(column => column.total.is_empty()) {
    typed.truncate(2)
    expected.truncate(2)
  }

  io.save("job/filed.csv", "\u{feff}{csv_text(typed)}")
  file_both_cards()
  new_row: List<Text> = ["S1", "b", "B"]
  expected.push(new_row + List.filled(columns.size, Text("")))
  expect csv.rows(io.read_text("job/filed.csv"), ',') == expected
}

test "a column that's added while a filing is interrupted doesn't stop it, and stays as it is" {
  interrupt_filing()
  typed = "Price,stock,front,back\n2,S1,b,B\n1,S0,a,A\n3,,,\n"
  io.save("job/filed.csv", typed)
  folder = io.Folder.open_to_edit("job")
  expect resume(folder, folders.read_ledger(folder)) == 2 and io.read_text("job/filed.csv") == typed
}

test "a card that's typed into the ledger as a filing begins isn't lost" {
  folder = io.Folder.open_to_edit("job")
  plan = plans.make([batch(2, "ab./.../...", ".BA/.../...")], Ledger(), :trust_counts)
  io.save("job/filed.csv", "stock,front,back\nOLD,x,y\n")
  expect file(folder, plan, sightings.read(folder, plan.ready())) fails Mistake { .. }
  file_both_cards()
  expect io.read_text("job/filed.csv") == "stock,front,back\nOLD,x,y\nS0,a,A\nS1,b,B\n"
}

test "wherever a filing stops, it's finished after listings/ and an emptied crops/ are moved away" {
  Disk.power_loss_after = each(0..60)
  file_both_cards() catch _ {}
  Disk.restart(each(0..4))
  if io.exists("job/listings") { io.rename("job/listings", "sold") }
  _ = io.remove_folder_if_empty("job/crops")

  file_both_cards()
  io.make_folders("sold")
  for stock in io.list_names("sold") { io.rename_new("sold/{stock}", "job/listings/{stock}") }
  expect contents("S0") == ["back=A", "front=a"] and contents("S1") == ["back=B", "front=b"]
  expect crops.all(crop => copies_of(crop) == 1) and not io.exists("job/.filing")
}

// S0's folder has a description and a close-up, and S1's is empty.
fn make_folders_first() {
  io.make_folders("job/listings/S0/more")
  io.make_folders("job/listings/S1")
  io.save("job/listings/S0/notes", "my notes")
  io.save("job/listings/S0/more/front", "my close-up")
}

// Lists the files in the listings, with what they hold.
pub fn listed_files() -> List<Text> {
  io
    .walk("job/listings", _ => true)
    .filter(entry => entry.stat.kind is not :folder)
    .map(entry => "{entry.name}={io.read_text(in_job("listings/{entry.name}"))}")
    .sorted()
}

pub fn expect_filed_beside_my_things() {
  expect listed_files() == [
    "S0/back=A",
    "S0/front=a",
    "S0/more/front=my close-up",
    "S0/notes=my notes",
    "S1/back=B",
    "S1/front=b",
  ]

  expect crops.all(crop => copies_of(crop) == 1) and not io.exists("job/.filing")
}

test "the pictures end up in the very folder that the collector made" {
  make_folders_first()
  made = io.stat("job/listings/S0") else panic("it was just made")
  file_both_cards()
  expect_filed_beside_my_things()
  expect io.stat("job/listings/S0") is some(now) and now.is_same_file(made)
}

test "after a power cut at any point, a folder that was made first has both pictures or neither" {
  make_folders_first()
  cut_after = each(0..100)
  Disk.power_loss_after = cut_after
  var is_cut = false
  file_both_cards() catch _ { is_cut = true }
  expect cut_after < 99 or not is_cut  // The cuts cover the whole filing.
  Disk.restart(each(0..10))
  for path in ["listings/S0", "listings/S1"] {
    expect io.exists(in_job("{path}/front")) == io.exists(in_job("{path}/back"))
  }

  expect crops.all(crop => copies_of(crop) >= 1)
  expect copies_of("my notes") == 1 and copies_of("my close-up") == 1
  folder = io.Folder.open_to_edit("job")
  filed_cards.check_none_stuck(folder, folders.read_ledger(folder))

  file_both_cards()
  expect_filed_beside_my_things()
}

test "wherever a filing stops, folders that are made before it's finished are filed into" {
  Disk.power_loss_after = each(0..60)
  file_both_cards() catch _ {}
  Disk.restart(each(0..4))
  make_folders_first()
  file_both_cards()
  expect_filed_beside_my_things()
}

// Leaves a filing as if it had just borrowed S0's folder, and moved this many pictures into it.
pub fn interrupt_while_borrowing(moved_count: Size) {
  make_folders_first()
  interrupt_filing()
  io.rename("job/crops/A", "job/.filing/S0/back")
  io.make_folders("job/.filing/.borrowed")
  io.rename("job/listings/S0", "job/.filing/.borrowed/S0")
  for side in Side.all[..moved_count] {
    io.rename("job/.filing/S0/{side.name}", "job/.filing/.borrowed/S0/{side.name}")
  }
}

test "a second front that's put in a borrowed folder keeps it from becoming a listing" {
  interrupt_while_borrowing(each(0, 1, 2))
  io.save("job/.filing/.borrowed/S0/front.png", "mine")
  expect complaint().contains("S0/front.png\": it already exists") and listed_files() == []
  io.rename("job/.filing/.borrowed/S0/front.png", "aside")
  file_both_cards()
  expect_filed_beside_my_things()
}

test "a borrowed folder gets pictures that were moved back by hand" {
  interrupt_while_borrowing(1)
  io.rename("job/.filing/.borrowed/S0/front", "job/crops/a")
  io.rename("job/.filing/S0/back", "job/crops/A")
  file_both_cards()
  expect_filed_beside_my_things()
}

test "wherever a filing stops, moving listings/ away doesn't part a card's pictures" {
  make_folders_first()
  Disk.power_loss_after = each(0..100)
  file_both_cards() catch _ {}
  Disk.restart(each(0..4))
  io.rename("job/listings", "sold")
  file_both_cards()
  for stock in ["S0", "S1"] {
    is_sold = io.exists("sold/{stock}/front")
    expect io.exists("sold/{stock}/back") == is_sold
    expect Side.all.all(side => io.exists("job/listings/{stock}/{side.name}") == not is_sold)
  }

  expect copies_of("my notes") == 1 and not io.exists("job/.filing")
}
