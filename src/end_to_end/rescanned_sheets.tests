// Sheets that use a rescan, before and after their first scans are taken out of the lists.
import server/scenarios { CommandResult, run_command, write_file }
import /src/collector
import ./helpers/answers { preview_and_file }
import ./helpers/disks { append, move_crop, pictures, retype }
import ./helpers/job_lists { add_crops, take_out_of_lists, write_lists, write_pairs }
import ./helpers/samples { full_scans, full_sheet_pairs, with_box, with_late_rescan, with_machine }
import ./helpers/sittings { Sittings }

test "a pair that names a later rescan chooses the pictures of its whole sheet" with scenarios {
  with_late_rescan(() => {
    stdout = """
      Batch box: 5 ready
        It has 5 stock numbers, 5 fronts and 7 backs.
        The sheets were turned left to right.
        The backs were scanned in the same order.
        Repeated: back scan 1, which isn't used.
        Taken on trust: the sheets starting at S3.
        Check those in the preview. A repeat could hide a skipped sheet there.
          S1: f1 + r1
          S2: f2 + r2
          S3: f3 + b3
          S4: f4 + b4
          S5: f5 + b5
      The pictures are in job/preview.html

      """
    expect run_command("preview job") == CommandResult { stdout }
  })
}

test "a rescan is filed, and its sheet's first scan is left" with scenarios {
  fronts = "f1 f2 | f3 f4 | f5 f6 | f7 f8"
  backs = ". b2 b1 | . b4 b3 | . b6 b5 | . b8 b7 | . r2 r1"
  with_box(8, fronts, backs, "S1,f1,r1 S3,f3,b3 S5,f5,b5 S7,f7,b7", () => {
    notes = """
        It has 8 stock numbers, 8 fronts and 10 backs.
        The sheets were turned left to right.
        The backs were scanned in the same order.
        Repeated: back scan 1, which isn't used.
      """
    cards = """
          S1: f1 + r1
          S2: f2 + r2
          S3: f3 + b3
          S4: f4 + b4
          S5: f5 + b5
          S6: f6 + b6
          S7: f7 + b7
          S8: f8 + b8
      The pictures are in job/preview.html
      """
    expect run_command("preview job")
      == CommandResult { stdout: "Batch box: 8 ready\n{notes}\n{cards}\n" }

    filed = "Batch box: 8 filed\n{notes}\n"
    expect run_command("file job") == CommandResult { stdout: "{filed}Filed 8 new cards.\n" }
    expect pictures("listings/S2") == ["back=r2", "front=f2"]
    expect pictures("crops") == ["b1=b1", "b2=b2"]

    // The filed cards name the rescan just as the pair did.
    write_pairs("")
    expect run_command("file job") == CommandResult { stdout: "{filed}Filed 0 new cards.\n" }
  })
}

test "a front can be rescanned too, with the backs in reverse order" with scenarios {
  backs = ". . . . . . b4 b5 b6 | . . . . . . b3 | . . . . . . b1 b2"
  with_box(6, "f1 f2 | f3 | f4 f5 f6 | r1 r2", backs, "S2,r2,b2", () => {
    stdout = """
      Batch box: 6 ready
        It has 6 stock numbers, 8 fronts and 6 backs.
        The sheets were turned top to bottom.
        The backs were scanned in reverse order.
        Repeated: front scan 1, which isn't used.
          S1: r1 + b1
          S2: r2 + b2
          S3: f3 + b3
          S4: f4 + b4
          S5: f5 + b5
          S6: f6 + b6
      The pictures are in job/preview.html

      """
    expect run_command("--strict preview job") == CommandResult { stdout }
  })
}

test "a sheet that was filed from a rescan keeps its slot once its first scan is taken out"
    with scenarios {
  pairs = "S1,f1.jpg,b30.jpg S10,f10.jpg,b12.jpg S19,f19.jpg,b21.jpg"
  with_box(27, full_scans("f", 3), full_scans("b", 4), pairs, () => {
    notes = """
        It has 27 stock numbers, 27 fronts and 36 backs.
        The sheets were turned left to right.
        Repeated: back scan 1, which isn't used.

      """
    var cards = full_sheet_pairs(3)
    for crop in 1..=9 { cards = cards.replace(" b{crop}.jpg", " b{crop + 27}.jpg") }
    expect run_command("preview job")
      == CommandResult { stdout: "Batch box: 27 ready\n{notes}{cards}" }
    expect run_command("file job")
      == CommandResult { stdout: "Batch box: 27 filed\n{notes}Filed 27 new cards.\n" }

    take_out_of_lists("S14 f14.jpg b14.jpg {full_scans("b", 1)}")
    for card in 28..=32 { append("job/stock.csv", "S{card},box\n") }
    add_crops("f28.jpg,box,front,4,1,1 f29.jpg,box,front,4,1,2 f30.jpg,box,front,4,2,1")
    add_crops("f31.jpg,box,front,5,1,1 f32.jpg,box,front,5,1,2")
    add_crops("b37.jpg,box,back,5,1,2 b38.jpg,box,back,5,1,3 b39.jpg,box,back,5,2,3")
    add_crops("b40.jpg,box,back,6,1,2 b41.jpg,box,back,6,1,3")
    stdout = """
      Batch box: 26 filed, 5 ready
        It has 31 stock numbers, 31 fronts and 31 backs.
        The sheets were turned left to right.
        The backs were scanned in the same order.
          S28: f28.jpg + b38.jpg
          S29: f29.jpg + b37.jpg
          S30: f30.jpg + b39.jpg
          S31: f31.jpg + b41.jpg
          S32: f32.jpg + b40.jpg
      The pictures are in job/preview.html

      """
    expect run_command("preview job") == CommandResult { stdout }
  })
}

test "taking out a first scan doesn't make the backs seem to be in reverse order" with scenarios {
  backs = "b3 b2 b1 | . . b4 | . . . . . b5 | r3 r2 r1"
  with_box(5, "f1 f2 f3", backs, "S1,f1,r1", () => {
    for command in ["preview job", "file job"] { expect run_command(command).exit_code == 1 }
    take_out_of_lists("S2 f2 r2 b1 b2 b3")
    add_crops("f4,box,front,2,1,1")
    expect run_command("preview job{each("", " --strict")}").stdout.contains("S4: f4 + b4")
  })
}

test "a front's first scan can be taken out too" with scenarios {
  with_box(3, "f1 f2 | f3 | g1 g2", ". b2 b1 | . . b3", "S1,g1,b1", () => {
    preview_and_file()
    take_out_of_lists("S2 g2 b2 f1 f2")
    expect run_command("preview job").stdout.starts_with("Batch box: 2 filed\n")

    for list in ["job/stock.csv", "job/crops.csv"] { retype(list, "box", "tin") }
    expect run_command("preview job").stdout.starts_with("Batch tin: 2 filed\n")
  })
}

test "a rescan can be given its first scan's number, even if an earlier version filed it"
    with scenarios {
  with_box(3, "f1 f2 | f3 | g1 g2", ". b2 b1 | . . b3", "S1,g1,b1", () => {
    preview_and_file()
    earlier = `{"batches": {"box": {"fronts": ["f3", "g1", "g2"], "repeats": [["f1", "f2"]]}}}`
    if each(false, true) { write_file("job/leftovers.json", earlier) }
    take_out_of_lists("S2 g2 b2 f1 f2")
    retype("job/crops.csv", "front,3", "front,1")
    expect run_command("preview job").stdout.starts_with("Batch box: 2 filed\n")
  })
}

// Back scan 1 is the first sheet's if the backs are in the same order, and the second's if not.
test "a filing that can't tell whose first scan a leftover is leaves both orders open"
    with scenarios {
  with_box(2, "f1 | f2", ". . x | . . b2 | . . b1", "S1,f1,b1 S2,f2,b2", () => {
    preview_and_file()
    take_out_of_lists("x")
    (order, scans) = each(("the same order", ["4", "5"]), ("reverse order", ["0.5", "0.25"]))
    for at, scan in scans {
      card = at + 3
      append("job/stock.csv", "S{card},box\n")
      add_crops("f{card},box,front,{card},{at + 2},1 b{card},box,back,{scan},{at + 2},3")
      preview_and_file()
    }

    expect run_command("preview job").stdout.contains("The backs were scanned in {order}.")
  })
}

test "a rescan that could be on either side of a late scan waits for its stock number"
    with scenarios {
  with_box(4, ". . . f4", ". b2 b1 | . . . . . b4 | . r2 r1", "S1,none,r1 S4,f4,b4", () => {
    for command in ["preview job", "file job --checked"] {
      expect run_command(command).exit_code == 1
    }

    take_out_of_lists("b1 b2")
    write_pairs("")
    add_crops("f1,box,front,0.1,1,1 f2,box,front,0.1,1,2 f3,box,front,0.2,1,1")
    expect run_command("preview job").stdout.contains("S2: f2 + r2")

    add_crops("b3,box,back,1,1,3")
    stdout = """
      Batch box: waiting for a known pair
        It has 4 stock numbers, 4 fronts and 4 backs.
        r2 may be from a rescan of a sheet whose first scan was taken out.
        Find its card, and add it to pairs.csv with its stock number.
      The pictures are in job/preview.html

      """
    expect run_command("preview job") == CommandResult { exit_code: 1, stdout }
    write_pairs("S2,f2,r2")
    preview_and_file()
  })
}

// Answers each question truthfully, until the batch is settled.
fn preview_until_settled(edit job: Sittings) {
  loop {
    write_lists(job.listed(), job.folder)
    answer = run_command("preview {job.folder} --strict")
    expect answer.stderr == "" and not answer.stdout.contains("no arrangement fits")
    if answer.stdout.cut_text(" may be from a rescan") is (before, some(_)) {
      job.identify(collector.place_of(before.words().last() else panic("it names a crop")))
    } else {
      (_, some(question)) = answer.stdout.cut_text("  Find ") else return
      job.identify(collector.place_of(question.cut(',').0))
    }
  }
}

test "whatever is sold and scanned between filings, true lists fit and every card is filed rightly"
    with scenarios {
  set_time_limit(120s)
  with_machine(() => {
    var job = Sittings(each(0..400))
    for sitting in 1..=3 {
      job.scan_more(is_last: sitting == 3)
      preview_until_settled(edit job)
      filed = run_command("file {job.folder} --strict --checked")
      expect filed.stderr == ""
      if not filed.stdout.ends_with("Filed 0 new cards.\n") { job.tidy_up() }
    }

    job.expect_all_filed()
    write_lists(job.listed(), job.folder)
    expect run_command("preview {job.folder}").exit_code == 0
  })
}

// S4 has been filed, and then the first sheet's first back scan was taken out, and S3's added.
test "a stack's order is read from a record that was saved earlier" with scenarios {
  fronts = "f1.jpg f2.jpg | f3.jpg | . . . f4.jpg"
  with_box(4, fronts, " | . . b3.jpg | . . . . . b4.jpg | . r2.jpg r1.jpg", "", () => {
    write_file("job/filed.csv", "stock,front,back\nS4,f4.jpg,b4.jpg\n")
    move_crop("f4.jpg", "listings/S4/front.jpg")
    move_crop("b4.jpg", "listings/S4/back.jpg")
    write_file(
      "job/leftovers.json",
      `{"batches": {"box": {"fronts": ["f4.jpg"], "repeats": [["b2.jpg", "b1.jpg"]]}},`
        + `"retired": [], "stacks": [{"sheets": [["r2.jpg", "r1.jpg"], ["b4.jpg"]],`
        + `"orders": ["same"], "rescans": ["r2.jpg", "r1.jpg"], "firsts": ["b2.jpg", "b1.jpg"]}]}`,
    )
    waiting = """
      Batch box: waiting for a known pair
        It has 4 stock numbers, 4 fronts and 4 backs.
        r2.jpg may be from a rescan of a sheet whose first scan was taken out.
        Find its card, and add it to pairs.csv with its stock number.
      The pictures are in job/preview.html

      """
    expect run_command("preview job") == CommandResult { exit_code: 1, stdout: waiting }

    write_pairs("S2,f2.jpg,r2.jpg")
    settled = """
      Batch box: 1 filed, 3 ready
        It has 4 stock numbers, 4 fronts and 4 backs.
        The sheets were turned left to right.
        The backs were scanned in the same order.
          S1: f1.jpg + r1.jpg
          S2: f2.jpg + r2.jpg
          S3: f3.jpg + b3.jpg
      The pictures are in job/preview.html

      """
    expect run_command("preview job") == CommandResult { stdout: settled }
  })
}
