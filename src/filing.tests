import system { FakeDisk }
import ./drawings { batch }

const crops: List<Text> = ["a", "b", "A", "B"]

// Each picture holds its own name.
fn disk_with_crops() -> FakeDisk {
  var disk = FakeDisk.new()
  for crop in crops { disk.files["job/crops/{crop}"] = copy crop.bytes }
  disk.files["job/preview.html"] = copy "the preview".bytes
  disk
}

with Fs, Disk, FileInfo, FileControl = disk_with_crops()

fn file_both_cards() {
  folder = io.Folder.open_to_edit("job")
  ledger = folders.read_ledger(folder)
  _ = finish(folder, ledger)
  file(folder, plans.make([batch(2, "ab./.../...", ".BA/.../...")], ledger, :trust_counts))
}

// Lists a listing's files with what they hold.
fn contents(stock: Str) -> List<Text> {
  io.list_names("job/listings/{stock}")
    .map(name => "{name}={io.read_text("job/listings/{stock}/{name}")}")
}

fn expect_listings_whole() {
  if io.exists("job/listings/S0") { expect contents("S0") == ["back=A", "front=a"] }
  if io.exists("job/listings/S1") { expect contents("S1") == ["back=B", "front=b"] }
}

fn copies_of(crop: Str) -> Int { Fs.files.count((_, bytes) => bytes == crop.bytes) }

test "after a power cut at any point, each listing is whole and no picture is lost" {
  cut_after = each(0..50)
  Disk.power_loss_after = cut_after
  var is_cut = false
  file_both_cards() catch _ { is_cut = true }
  expect cut_after < 49 or not is_cut  // The cuts cover the whole filing.
  Disk.restart(each(0..10))
  expect_listings_whole()
  expect crops.all(crop => copies_of(crop) >= 1)  // A rename that was cut may leave both names.
  if io.exists("job/preview.html") { expect crops.all(crop => io.exists("job/crops/{crop}")) }

  file_both_cards()
  expect_listings_whole()
  expect crops.all(crop => copies_of(crop) == 1)
  expect io.list_names("job/listings") == ["S0", "S1"] and not io.exists("job/.filing")
  expect not io.exists("job/preview.html")
}

test "a picture in a staging folder that the ledger doesn't know is kept" {
  Fs.files["job/.filing/S9/front"] = [1]
  expect file_both_cards() fails io.Error { reason: :not_empty, .. }
  expect Fs.files.has("job/.filing/S9/front")
}
