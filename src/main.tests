// These tests run the real main on a simulated machine, to preview and file an ordinary job. Each
// other subject has a file in end_to_end/.
import sim
import server/scenarios { CommandResult, check_concurrent, read_file, run_command, write_file }
import ./end_to_end/helpers/answers { refusal, unseen }
import ./end_to_end/helpers/disks { append, pictures, retype }
import ./end_to_end/helpers/job_lists { add_crops, take_out }
import ./end_to_end/helpers/samples { add_unclear_batch, box_listings, with_box, with_job }

const box_report = """
  Batch box: 3 ready
    It has 3 stock numbers, 3 fronts and 3 backs.
    The sheets were turned left to right.
    The backs were scanned in reverse order.
      A1: 1.jpg + 6.png
      A2: 2.jpg + 5.png
      A3: 3.jpg + 4.png
  The pictures are in job/preview.html

  """

test "the preview reports the pairs" with scenarios {
  with_job(() => {
    expect run_command("preview job") == CommandResult { stdout: box_report }
    expect run_command("preview job --strict") == CommandResult { stdout: box_report }
    expect (read_file("job/preview.html") else "").contains(`<img src="./crops/6.png"`)
  })
}

test "an unclear batch waits until it has a known pair" with scenarios {
  with_job(() => {
    add_unclear_batch()
    waiting = run_command("preview job")
    expect waiting.exit_code == 1 and waiting.stdout.contains("Batch tin: waiting for a known pair")
    write_file("job/pairs.csv", "stock,front,back\nB2,8.jpg,9.jpg\n")
    settled = run_command("preview job")
    expect settled.exit_code == 0 and settled.stdout.contains("B1: 7.jpg + 10.jpg")
  })
}

test "mistakes in the folder are refused" with scenarios {
  with_job(() => {
    expect run_command("preview nowhere") == refusal(`"nowhere": no such file or folder`)
    retype("job/crops.csv", "4.png", "4.gif")
    expect run_command("preview job") == refusal(`"job/crops/4.gif": no such file or folder`)
    write_file("job/pairs.csv", "stock,front,back\nA1,6.png,1.jpg\n")
    expect run_command("preview job") == refusal("pairs.csv line 2: 6.png isn't a front")
    expect run_command("").exit_code == 2
  })
}

test "previewed cards are filed, once" with scenarios {
  with_job(() => {
    _ = run_command("preview job")
    expect pictures("listings") == [] and pictures("crops").size == 6
    filed = run_command("file job")
    expect filed.exit_code == 0 and filed.stdout.starts_with("Batch box: 3 filed\n")
    expect filed.stdout.ends_with("Filed 3 new cards.\n")
    expect pictures("listings") == box_listings and pictures("crops") == []
    expect read_file("job/filed.csv")
      == "stock,front,back\nA1,1.jpg,6.png\nA2,2.jpg,5.png\nA3,3.jpg,4.png\n"

    expect run_command("file job").stdout.ends_with("Filed 0 new cards.\n")
    expect pictures("listings") == box_listings
  })
}

test "nothing is filed without a preview, or after the pairs have changed" with scenarios {
  with_job(() => {
    refused = refusal(unseen)
    expect run_command("file job") == refused
    _ = run_command("preview job")
    write_file("job/stock.csv", "stock,batch\nA2,box\nA1,box\nA3,box\n")
    expect run_command("file job") == refused
    expect pictures("crops").size == 6
  })
}

test "nothing is filed if two pictures were swapped after the preview" with scenarios {
  with_job(() => {
    (one, other) = each(("1.jpg", "2.jpg"), ("4.png", "5.png"), ("3.jpg", "4.png"))
    _ = run_command("preview job")
    write_file("job/crops/{one}", other)
    write_file("job/crops/{other}", one)
    expect run_command("file job --checked") == refusal(unseen)
    expect pictures("crops").size == 6 and read_file("job/filed.csv") is none

    _ = run_command("preview job")
    expect run_command("file job").exit_code == 0
  })
}

test "whenever a crop is replaced during a filing, listings only get what was previewed"
    with scenarios {
  set_time_limit(120s)
  with_job(() => {
    _ = run_command("preview job")
    crop = each("2.jpg", "5.png")
    operation = each(1..=400)
    (filed, replaced) = sim.pause_at_file_operation(
      operation,
      1m,
      () => run_command("file job"),
      _ => write_file("job/crops/{crop}", "another"),
    )

    if operation == 400 { expect replaced is none }  // So no operation was left out.
    listed = pictures("listings")
    expect listed.all(picture => box_listings.has(picture))
    expect filed.exit_code == if listed == box_listings { 0 } else { 2 }
    left = pictures(".filing") + pictures("crops")
    expect (replaced is not none) == left.any(picture => picture.ends_with("=another"))
  })
}

test "only what the ready cards' pictures hold has to stay as it was previewed" with scenarios {
  with_job(() => {
    add_unclear_batch()
    _ = run_command("preview job")
    write_file("job/crops/1.jpg", "1.jpg")
    write_file("job/crops/7.jpg", "a better scan")
    expect run_command("file job").exit_code == 1 and pictures("listings") == box_listings
  })
}

test "a waiting batch is left alone, and filed later" with scenarios {
  with_job(() => {
    add_unclear_batch()
    _ = run_command("preview job")
    expect run_command("file job").exit_code == 1
    expect pictures("listings") == box_listings and pictures("crops").size == 4

    write_file("job/pairs.csv", "stock,front,back\n,8.jpg,9.jpg\n")
    _ = run_command("preview job")
    expect run_command("file job").exit_code == 0
    expect pictures("listings/B1") == ["back.jpg=10.jpg", "front.jpg=7.jpg"]
  })
}

test "a skipped back that's scanned later completes its card" with scenarios {
  with_job(() => {
    take_out("job/crops.csv", "4.png")
    _ = run_command("preview job")
    expect run_command("file job").stdout.starts_with("Batch box: 2 filed, 1 missing a picture\n")

    add_crops("4.png,box,back,1.5,2,3")
    _ = run_command("preview job")
    expect run_command("file job").exit_code == 0 and pictures("listings") == box_listings
  })
}

test "two commands at once act as if one ran after the other" with scenarios {
  set_time_limit(120s)
  with_job(() => {
    _ = run_command("preview job")
    check_concurrent(each("file job", "preview job"), each("file job", "preview job"))
  })
}

test "each batch is reported by itself, and one that doesn't fit says why" with scenarios {
  with_box(3, "f1.jpg f2.jpg | f3.jpg", ". b2.jpg b1.jpg", "T1,t1.jpg,u2.jpg", () => {
    append("job/stock.csv", "T1,tin\nT2,tin\nV1,bag\n")
    add_crops("t1.jpg,tin,front,1,1,1 t2.jpg,tin,front,1,1,2")
    add_crops("u2.jpg,tin,back,1,1,2 u1.jpg,tin,back,1,1,3")
    add_crops("v1.jpg,bag,front,1,1,1 v2.jpg,bag,front,1,1,2")
    add_crops("w2.jpg,bag,back,1,1,2 w1.jpg,bag,back,1,1,3")
    stdout = """
      Batch box: 2 ready, 1 missing a picture
        It has 3 stock numbers, 3 fronts and 2 backs.
        The sheets were turned left to right.
        Skipped: the back of the sheet with S3 (front scan 2).
          S1: f1.jpg + b1.jpg
          S2: f2.jpg + b2.jpg
      Batch tin: no arrangement fits
        It has 2 stock numbers, 2 fronts and 2 backs.
        Check pairs.csv line 2, which contradicts the scans or an earlier pair.
      Batch bag: no arrangement fits
        It has 1 stock number, 2 fronts and 2 backs.
        The scans don't fit each other and the stock list, even with no known pairs.
      The pictures are in job/preview.html

      """
    expect run_command("preview job") == CommandResult { exit_code: 1, stdout }
  })
}
