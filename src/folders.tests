import file_details
import system { FakeDisk }

fn disk_with_job() -> FakeDisk {
  var disk = FakeDisk.new()
  disk.write_file("job/stock.csv", "stock,batch\nS1,box\n")
  disk.write_file(
    "job/crops.csv",
    "crop,batch,side,scan,row,column\nf,box,front,1,2,2\nb,box,back,1,2,2\n",
  )
  disk.write_file("job/crops/b", "b")
  disk
}

with Fs, Disk, FileInfo, FileControl = disk_with_job()

fn plan_job() -> Plan {
  read_plan(io.Folder.open_to_edit("job"), :trust_counts, Leftovers {})
}

test "a crop that's a link is refused as one" {
  file_details.make_symlink("b", "job/crops/f")
  expect plan_job() fails io.Error { reason: :link, .. }
}

test "a crop that's a folder is refused as one" {
  io.make_folders("job/crops/f")
  expect plan_job() fails io.Error { reason: :is_folder, .. }
}

test "a link in the place of a card's folder is refused, wherever it leads" {
  io.save("job/crops/f", "f")
  io.make_folders("job/listings/other")
  file_details.make_symlink(each("other", "nowhere", "../crops/f"), "job/listings/S1")
  expect plan_job() fails io.Error { path: "job/listings/S1", reason: :exists, .. }
}

test "a link in a card's folder is only in the way if it's called front or back" {
  io.save("job/crops/f", "f")
  io.make_folders("job/listings/S1")
  target: Path = each("..", "nowhere")
  file_details.make_symlink(target, "job/listings/S1/more")
  expect plan_job().ready().size == 1
  file_details.make_symlink(target, "job/listings/S1/{each("front", "back.png")}")
  expect plan_job() fails error.Error { .. }
}
