import ./filing {
  complaint, contents, disk_with_crops, expect_filed_beside_my_things, file_both_cards, in_job,
  interrupt_filing, interrupt_while_borrowing, listed_files,
}

with Fs, Disk, FileInfo, FileControl = disk_with_crops()

// Makes each move that the complaint asks for, and takes out the row that it names.
fn follow_advice(complaint: Str) {
  words = complaint.words().list()
  for at, word in words {
    if word == "move" { io.rename_new(in_job(words[at + 1]), in_job(words[at + 3])) }
    if word == "take" {
      rows = io.read_text("job/filed.csv").lines().map(row => "{row}\n")
      io.save("job/filed.csv", rows.filter(row => row.cut(',').0 != words[at + 1]).join(""))
    }
  }
}

test "a picture that changes while a filing is interrupted isn't filed" {
  interrupt_filing()
  crop = each("A", "b", "B")
  io.save("job/crops/{crop}", "another")
  expect file_both_cards() fails error.Error { .. }
  expect io.list_names("job/listings") == [] and io.list_names("job/crops").size == 3

  io.save("job/crops/{crop}", crop)
  file_both_cards()
  expect contents("S0") == ["back=A", "front=a"] and contents("S1") == ["back=B", "front=b"]
}

test "a picture that changes in the staging folder isn't filed" {
  interrupt_filing()
  io.save("job/.filing/S0/front", "another")
  expect file_both_cards() fails error.Error { .. }
  expect io.list_names("job/listings") == [] and io.list_names("job/crops").size == 3
}

test "a card whose picture changed can be taken out of an interrupted filing" {
  interrupt_filing()
  io.save("job/crops/b", "another")
  folder = io.Folder.open_to_edit("job")
  expect filing.resume(folder, listings.read_ledger("stock,front,back\nS0,a,A\n")) == 1
  expect io.list_names("job/listings") == ["S0"] and io.list_names("job/crops") == ["B", "b"]
}

test "the advice for a changed picture says to move back the one that's already staged" {
  interrupt_filing()
  io.save("job/crops/A", "another")
  expect complaint().ends_with(
    "crops/A has changed since the preview: put it back, or move .filing/S0/front to crops/a and take S0 out of filed.csv"
  )
}

test "whatever was staged and whatever changed, following the advice lets the job be finished" {
  interrupt_filing()
  var paths: List<Text> = [".filing/S0/front", "crops/A", "crops/b", "crops/B"]
  for at, staged in [".filing/S0/back", ".filing/S1/front", ".filing/S1/back"] {
    if each(false, true) {
      io.rename(in_job(paths[at + 1]), in_job(staged))
      paths[at + 1] = staged
    }
  }

  var held: List<Text> = ["a", "A", "b", "B"]
  changed_at = each(0..4)
  held[changed_at] = "another"
  io.save(in_job(paths[changed_at]), "another")

  follow_advice(complaint())
  file_both_cards()
  expect contents("S0") == ["back={held[1]}", "front={held[0]}"]
  expect contents("S1") == ["back={held[3]}", "front={held[2]}"]
}

test "an interrupted filing doesn't move a crop that was written into the ledger since" {
  interrupt_filing()
  io.save("job/crops/X", "another")
  folder = io.Folder.open_to_edit("job")
  edited = listings.read_ledger("stock,front,back\nS0,a,A\nS1,b,X\n")
  expect filing.resume(folder, edited) fails error.Error { .. }
  expect io.list_names("job/listings") == [] and io.list_names("job/crops").size == 4
}

test "the advice for a changed row gives a staged picture the name that it had" {
  interrupt_filing()
  io.save("job/filed.csv", "stock,front,back\nS0,X.png,A\nS1,b,B\n")
  follow_advice(complaint())
  file_both_cards()
  expect contents("S0") == ["back=A", "front=a"]
}

test "a run that fails for a half-moved card's missing row doesn't let a changed picture be filed" {
  interrupt_filing()
  rows = io.read_text("job/filed.csv")
  io.save("job/filed.csv", rows.replace("S0,a,A\n", ""))
  for _ in 0..each(1, 2) { expect complaint() != "filed" }

  io.save("job/filed.csv", rows)
  io.save("job/crops/A", "another")
  expect complaint().contains("crops/A has changed since the preview")
  expect listed_files() == [] and io.list_names("job/crops") == ["A", "B", "b"]
}

test "if a half-moved card's row is taken out, the filing names it and says what to do" {
  interrupt_filing()
  io.save("job/filed.csv", "stock,front,back\nS1,b,B\n")
  expect complaint().ends_with(
    "S0 is out of filed.csv, but .filing/S0 isn't empty: put its row back, or move .filing/S0/front to crops/a"
  )

  follow_advice(complaint())
  file_both_cards()
  expect contents("S0") == ["back=A", "front=a"] and contents("S1") == ["back=B", "front=b"]
}

test "a picture in a staging folder that the ledger doesn't know is kept" {
  Fs.files["job/.filing/S9/front"] = [1]
  expect complaint().ends_with(
    "S9 is out of filed.csv, but .filing/S9 isn't empty: put its row back, or move what's in it back to where it came from"
  )

  expect Fs.files.has("job/.filing/S9/front")
}

test "a damaged record stops an interrupted filing" {
  interrupt_filing()
  io.save("job/.filing/.previewed", "junk")
  expect file_both_cards() fails io.Error { reason: :invalid, .. }
}

test "an interrupted filing moves nothing while something is in a later card's way" {
  interrupt_filing()
  io.make_folders("job/listings/S1")
  name = each("front", "back.png")
  io.save("job/listings/S1/{name}", "mine")
  expect complaint().contains("S1/{name}\": it already exists")
  expect listed_files() == ["S1/{name}=mine"] and io.list_names("job/crops").size == 3
}

test "if a picture changes while a folder is borrowed, following the advice gives the folder back" {
  interrupt_while_borrowing(each(0, 1, 2))
  io.save(in_job(staging.locate(io.Folder.open_to_edit("job"), "S0", "a", :front)), "another")
  follow_advice(complaint())
  expect listed_files() == ["S0/more/front=my close-up", "S0/notes=my notes"]

  io.save("job/crops/a", "a")
  file_both_cards()
  expect_filed_beside_my_things()
}

test "a borrowed folder isn't forgotten if its card is taken out of the ledger" {
  interrupt_while_borrowing(0)
  io.rename("job/.filing/S0/front", "job/crops/a")
  io.rename("job/.filing/S0/back", "job/crops/A")
  io.save("job/filed.csv", "stock,front,back\nS1,b,B\n")
  expect complaint().ends_with(
    "S0 is out of filed.csv, but its folder isn't back: move .filing/.borrowed/S0 to listings/S0"
  )

  expect listed_files() == []
  follow_advice(complaint())
  file_both_cards()
  expect_filed_beside_my_things()
}

test "a folder that's made again while the first is borrowed stops the filing, and both are kept" {
  interrupt_while_borrowing(each(0, 1, 2))
  io.make_folders("job/listings/S0")
  io.save("job/listings/S0/notes", "more notes")
  expect complaint().ends_with(
    "listings/S0 was made again while your folder was in .filing/.borrowed/S0: put your things there, and remove listings/S0"
  )

  expect listed_files() == ["S0/notes=more notes"]
  io.remove_tree("job/listings/S0")
  file_both_cards()
  expect_filed_beside_my_things()
}
