import file_details
import ./filing { disk_with_crops, file_both_cards, in_job }

with Fs, Disk, FileInfo, FileControl = disk_with_crops()

test "a filed card isn't stuck if its crops' folder has become a link or a file" {
  if each(false, true) {
    file_details.make_symlink("elsewhere", "job/crops/old")
  } else {
    io.save("job/crops/old", "a picture")
  }

  listing = Listing { stock: "S9", front: "old/a", back: "old/A" }
  expect not is_stuck(io.Folder.open_to_edit("job"), listing)
}

test "a filed card whose crop's name is used again is stuck, until the stray is moved away" {
  file_both_cards()
  io.save("job/crops/a", "another")
  if each(false, true) {
    io.rename("job/listings/S0", "sold")
    file_details.make_symlink("../../sold", "job/listings/S0")
  }

  listing = Listing { stock: "S0", front: "a", back: "A" }
  expect is_stuck(io.Folder.open_to_edit("job"), listing)
  io.rename("job/crops/a", "aside")
  expect not is_stuck(io.Folder.open_to_edit("job"), listing)
}

type Thing = nothing | picture | other_picture | folder | link

// `picture` is what the right picture holds.
fn put(thing: Thing, name: Str, picture: Str) {
  match thing {
    :nothing => {}
    :picture => io.save(in_job(name), picture)
    :other_picture => io.save(in_job(name), "another")
    :folder => io.make_folders(in_job(name))
    :link => file_details.make_symlink("elsewhere", in_job(name))
  }
}

test "whatever is in the place of a card's crops and listing, it's only filed if no picture is left out" {
  set_time_limit(120s)
  io.make_folders("job/listings")
  listing = each(Thing.all)
  put(listing, "listings/S9", "S9")
  var has_crops = false, is_listed = true
  for side in Side.all {
    crop = each(Thing.all)
    picture = if listing is :folder { each(Thing.all) } else { Thing.nothing }
    put(crop, "crops/{side.name}9", side.name)
    put(picture, "listings/S9/{side.name}", side.name)
    if crop is not :nothing { has_crops = true }
    if picture is :nothing | :folder | :link or (crop is not :nothing and crop != picture) {
      is_listed = false
    }
  }

  staged = each(Thing.nothing, Thing.picture, Thing.folder)
  io.make_folders("job/.filing")
  put(staged, ".filing/S9", "S9")

  var complained = ""
  ledger = listings.read_ledger("stock,front,back\nS9,front9,back9\n")
  check_none_stuck(io.Folder.open_to_edit("job"), ledger) catch e { complained = "{e}" }
  expect if not has_crops or is_listed or staged is :folder {
    complained == ""
  } else {
    complained.starts_with("filed.csv: S9 ")
  }
}
