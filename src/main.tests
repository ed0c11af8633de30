// These tests run the real main on a simulated machine.
import server/scenarios { CommandResult, read_file, run_command, write_file }

// Two sheets, turned left to right, whose backs were scanned in reverse order.
const stock = "stock,batch,title\nA1,box,Ace\nA2,box,<Two>\nA3,box,\n"
const crops = """
  crop,batch,side,scan,row,column
  1.jpg,box,front,1,1,1
  2.jpg,box,front,1,1,2
  3.jpg,box,front,2,2,1
  4.png,box,back,1,2,3
  5.png,box,back,2,1,2
  6.png,box,back,2,1,3

  """

// Each picture holds its own name, so that it can be followed.
fn with_job(scene: fn()) {
  var files: List<(Text, Text)> = [("job/stock.csv", stock), ("job/crops.csv", crops)]
  for crop in ["1.jpg", "2.jpg", "3.jpg", "4.png", "5.png", "6.png"] {
    files.push(("job/crops/{crop}", crop))
  }

  scenarios.run(main, autostart: false, files: files.map(file => (file.0[..], file.1.bytes)), scene)
}

// Adds a batch of two cards that could have been turned either way.
fn add_unclear_batch() {
  write_file("job/stock.csv", stock + "B1,tin,\nB2,tin,\n")
  write_file(
    "job/crops.csv",
    crops
      + "7.jpg,tin,front,1,1,2\n8.jpg,tin,front,1,3,2\n9.jpg,tin,back,1,1,2\n10.jpg,tin,back,1,3,2\n",
  )
  for number in 7..=10 { write_file("job/crops/{number}.jpg", "{number}.jpg") }
}

const box_report = """
  Batch box: 3 ready
    It has 3 stock numbers, 3 fronts and 3 backs.
    The sheets were turned left to right.
    The backs were scanned in reverse order.
      A1: 1.jpg + 6.png
      A2: 2.jpg + 5.png
      A3: 3.jpg + 4.png
  The pictures are in job/preview.html

  """

test "the preview reports the pairs" with scenarios {
  with_job(() => {
    expect run_command("preview job") == CommandResult { stdout: box_report }
    expect run_command("preview job --strict") == CommandResult { stdout: box_report }
    expect (read_file("job/preview.html") else "").contains(`<img src="./crops/6.png"`)
  })
}

test "an unclear batch waits until it has a known pair" with scenarios {
  with_job(() => {
    add_unclear_batch()
    waiting = run_command("preview job")
    expect waiting.exit_code == 1 and waiting.stdout.contains("Batch tin: waiting for a known pair")
    write_file("job/pairs.csv", "stock,front,back\nB2,8.jpg,9.jpg\n")
    settled = run_command("preview job")
    expect settled.exit_code == 0 and settled.stdout.contains("B1: 7.jpg + 10.jpg")
  })
}

fn refusal(message: Str) -> CommandResult {
  CommandResult { exit_code: 2, stderr: "cardpair: {message}\n" }
}

test "mistakes in the folder are refused" with scenarios {
  with_job(() => {
    expect run_command("preview nowhere") == refusal(`"nowhere": no such file or folder`)
    write_file("job/crops.csv", crops.replace("4.png", "4.gif"))
    expect run_command("preview job") == refusal(`"job/crops/4.gif": no such file or folder`)
    write_file("job/pairs.csv", "stock,front,back\nA1,6.png,1.jpg\n")
    expect run_command("preview job") == refusal("pairs.csv line 2: 6.png isn't a front")
    expect run_command("").exit_code == 2
  })
}
