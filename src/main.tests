// These tests run the real main on a simulated machine.
import server/scenarios {
  CommandResult, check_all_or_nothing, check_concurrent, main_host, read_file, run_command,
  write_file,
}

// Two sheets, turned left to right, whose backs were scanned in reverse order.
const stock = "stock,batch,title\nA1,box,Ace\nA2,box,<Two>\nA3,box,\n"
const crops = """
  crop,batch,side,scan,row,column
  1.jpg,box,front,1,1,1
  2.jpg,box,front,1,1,2
  3.jpg,box,front,2,2,1
  4.png,box,back,1,2,3
  5.png,box,back,2,1,2
  6.png,box,back,2,1,3

  """

// Each picture holds its own name, so that it can be followed.
fn with_job(scene: fn()) {
  var files: List<(Text, Text)> = [("job/stock.csv", stock), ("job/crops.csv", crops)]
  for crop in ["1.jpg", "2.jpg", "3.jpg", "4.png", "5.png", "6.png"] {
    files.push(("job/crops/{crop}", crop))
  }

  scenarios.run(main, autostart: false, files: files.map(file => (file.0[..], file.1.bytes)), scene)
}

// Adds a batch of two cards that could have been turned either way.
fn add_unclear_batch() {
  write_file("job/stock.csv", stock + "B1,tin,\nB2,tin,\n")
  write_file(
    "job/crops.csv",
    crops
      + "7.jpg,tin,front,1,1,2\n8.jpg,tin,front,1,3,2\n9.jpg,tin,back,1,1,2\n10.jpg,tin,back,1,3,2\n",
  )
  for number in 7..=10 { write_file("job/crops/{number}.jpg", "{number}.jpg") }
}

const box_report = """
  Batch box: 3 ready
    It has 3 stock numbers, 3 fronts and 3 backs.
    The sheets were turned left to right.
    The backs were scanned in reverse order.
      A1: 1.jpg + 6.png
      A2: 2.jpg + 5.png
      A3: 3.jpg + 4.png
  The pictures are in job/preview.html

  """

test "the preview reports the pairs" with scenarios {
  with_job(() => {
    expect run_command("preview job") == CommandResult { stdout: box_report }
    expect run_command("preview job --strict") == CommandResult { stdout: box_report }
    expect (read_file("job/preview.html") else "").contains(`<img src="./crops/6.png"`)
  })
}

test "an unclear batch waits until it has a known pair" with scenarios {
  with_job(() => {
    add_unclear_batch()
    waiting = run_command("preview job")
    expect waiting.exit_code == 1 and waiting.stdout.contains("Batch tin: waiting for a known pair")
    write_file("job/pairs.csv", "stock,front,back\nB2,8.jpg,9.jpg\n")
    settled = run_command("preview job")
    expect settled.exit_code == 0 and settled.stdout.contains("B1: 7.jpg + 10.jpg")
  })
}

fn refusal(message: Str) -> CommandResult {
  CommandResult { exit_code: 2, stderr: "cardpair: {message}\n" }
}

test "mistakes in the folder are refused" with scenarios {
  with_job(() => {
    expect run_command("preview nowhere") == refusal(`"nowhere": no such file or folder`)
    write_file("job/crops.csv", crops.replace("4.png", "4.gif"))
    expect run_command("preview job") == refusal(`"job/crops/4.gif": no such file or folder`)
    write_file("job/pairs.csv", "stock,front,back\nA1,6.png,1.jpg\n")
    expect run_command("preview job") == refusal("pairs.csv line 2: 6.png isn't a front")
    expect run_command("").exit_code == 2
  })
}

// Lists the pictures below a folder, each with the name of the crop that it came from.
fn pictures(folder: Str) -> List<Text> {
  paths = main_host().edit_disk(disk => disk.files.keys())
  var found = List<Text>()
  for path in paths {
    (_, some(below)) = path.cut_text("job/{folder}/") else continue
    found.push("{below}={read_file("job/{folder}/{below}") else "?"}")
  }

  found.sorted()
}

const box_listings: List<Text> = [
  "A1/back.png=6.png", "A1/front.jpg=1.jpg", "A2/back.png=5.png", "A2/front.jpg=2.jpg",
  "A3/back.png=4.png", "A3/front.jpg=3.jpg",
]

test "previewed cards are filed, once" with scenarios {
  with_job(() => {
    _ = run_command("preview job")
    expect pictures("listings") == [] and pictures("crops").size == 6
    filed = run_command("file job")
    expect filed.exit_code == 0 and filed.stdout.starts_with("Batch box: 3 filed\n")
    expect filed.stdout.ends_with("Filed 3 new cards.\n")
    expect pictures("listings") == box_listings and pictures("crops") == []
    expect read_file("job/filed.csv")
      == "stock,front,back\nA1,1.jpg,6.png\nA2,2.jpg,5.png\nA3,3.jpg,4.png\n"

    expect run_command("file job").stdout.ends_with("Filed 0 new cards.\n")
    expect pictures("listings") == box_listings
  })
}

test "nothing is filed without a preview, or after the pairs have changed" with scenarios {
  with_job(() => {
    refused = refusal("these cards haven't been previewed: run preview, with the same options")
    expect run_command("file job") == refused
    _ = run_command("preview job")
    write_file("job/stock.csv", "stock,batch\nA2,box\nA1,box\nA3,box\n")
    expect run_command("file job") == refused
    expect pictures("crops").size == 6
  })
}

test "a waiting batch is left alone, and filed later" with scenarios {
  with_job(() => {
    add_unclear_batch()
    _ = run_command("preview job")
    expect run_command("file job").exit_code == 1
    expect pictures("listings") == box_listings and pictures("crops").size == 4

    write_file("job/pairs.csv", "stock,front,back\n,8.jpg,9.jpg\n")
    _ = run_command("preview job")
    expect run_command("file job").exit_code == 0
    expect pictures("listings/B1") == ["back.jpg=10.jpg", "front.jpg=7.jpg"]
  })
}

test "a skipped back that's scanned later completes its card" with scenarios {
  with_job(() => {
    late_row = "4.png,box,back,1,2,3\n"
    write_file("job/crops.csv", crops.replace(late_row, ""))
    _ = run_command("preview job")
    expect run_command("file job").stdout.starts_with("Batch box: 2 filed, 1 missing a picture\n")

    write_file("job/crops.csv", crops.replace(late_row, "4.png,box,back,1.5,2,3\n"))
    _ = run_command("preview job")
    expect run_command("file job").exit_code == 0 and pictures("listings") == box_listings
  })
}

test "a listing folder that's already there is never touched" with scenarios {
  with_job(() => {
    _ = run_command("preview job")
    write_file("job/listings/A3/front.jpg", "mine")
    expect run_command("file job") == refusal(`"job/listings/A3": it already exists`)
    expect pictures("listings") == ["A3/front.jpg=mine"] and pictures("crops").size == 6
  })
}

test "a change to the lists can't move a filed crop to another card" with scenarios {
  with_job(() => {
    _ = run_command("preview job")
    _ = run_command("file job")
    write_file("job/stock.csv", "stock,batch\nA1,box\nNEW,box\nA2,box\nA3,box\n")
    changed = run_command("preview job")
    expect changed.exit_code == 1 and changed.stdout.contains("Check filed.csv's A2")
    expect run_command("file job").exit_code == 1 and pictures("listings") == box_listings
  })
}

test "whatever fails, filing again finishes the job" with scenarios {
  set_time_limit(120s)
  with_job(() => {
    _ = run_command("preview job")
    check_all_or_nothing("file job", reads: ["preview job"], ignored_files: ["job/preview.html"])
  })
}

test "two commands at once act as if one ran after the other" with scenarios {
  set_time_limit(120s)
  with_job(() => {
    _ = run_command("preview job")
    check_concurrent(each("file job", "preview job"), each("file job", "preview job"))
  })
}
