// These tests run the real main on a simulated machine.
import sim
import server/scenarios { CommandResult, check_concurrent, read_file, run_command, write_file }
import ./collector
import ./end_to_end/helpers/answers { preview_and_file, refusal, unseen }
import ./end_to_end/helpers/disks { append, keep_in_listings, make_folder, pictures, retype }
import ./end_to_end/helpers/job_lists {
  add_crops, take_out, take_out_of_lists, write_lists, write_pairs,
}
import ./end_to_end/helpers/samples {
  add_unclear_batch, box_listings, full_scans, full_sheet_pairs, three_listings, with_box, with_job,
  with_late_rescan, with_machine, with_three_cards,
}
import ./end_to_end/helpers/sittings { Sittings }

const box_report = """
  Batch box: 3 ready
    It has 3 stock numbers, 3 fronts and 3 backs.
    The sheets were turned left to right.
    The backs were scanned in reverse order.
      A1: 1.jpg + 6.png
      A2: 2.jpg + 5.png
      A3: 3.jpg + 4.png
  The pictures are in job/preview.html

  """

test "the preview reports the pairs" with scenarios {
  with_job(() => {
    expect run_command("preview job") == CommandResult { stdout: box_report }
    expect run_command("preview job --strict") == CommandResult { stdout: box_report }
    expect (read_file("job/preview.html") else "").contains(`<img src="./crops/6.png"`)
  })
}

test "an unclear batch waits until it has a known pair" with scenarios {
  with_job(() => {
    add_unclear_batch()
    waiting = run_command("preview job")
    expect waiting.exit_code == 1 and waiting.stdout.contains("Batch tin: waiting for a known pair")
    write_file("job/pairs.csv", "stock,front,back\nB2,8.jpg,9.jpg\n")
    settled = run_command("preview job")
    expect settled.exit_code == 0 and settled.stdout.contains("B1: 7.jpg + 10.jpg")
  })
}

test "mistakes in the folder are refused" with scenarios {
  with_job(() => {
    expect run_command("preview nowhere") == refusal(`"nowhere": no such file or folder`)
    retype("job/crops.csv", "4.png", "4.gif")
    expect run_command("preview job") == refusal(`"job/crops/4.gif": no such file or folder`)
    write_file("job/pairs.csv", "stock,front,back\nA1,6.png,1.jpg\n")
    expect run_command("preview job") == refusal("pairs.csv line 2: 6.png isn't a front")
    expect run_command("").exit_code == 2
  })
}

test "previewed cards are filed, once" with scenarios {
  with_job(() => {
    _ = run_command("preview job")
    expect pictures("listings") == [] and pictures("crops").size == 6
    filed = run_command("file job")
    expect filed.exit_code == 0 and filed.stdout.starts_with("Batch box: 3 filed\n")
    expect filed.stdout.ends_with("Filed 3 new cards.\n")
    expect pictures("listings") == box_listings and pictures("crops") == []
    expect read_file("job/filed.csv")
      == "stock,front,back\nA1,1.jpg,6.png\nA2,2.jpg,5.png\nA3,3.jpg,4.png\n"

    expect run_command("file job").stdout.ends_with("Filed 0 new cards.\n")
    expect pictures("listings") == box_listings
  })
}

test "nothing is filed without a preview, or after the pairs have changed" with scenarios {
  with_job(() => {
    refused = refusal(unseen)
    expect run_command("file job") == refused
    _ = run_command("preview job")
    write_file("job/stock.csv", "stock,batch\nA2,box\nA1,box\nA3,box\n")
    expect run_command("file job") == refused
    expect pictures("crops").size == 6
  })
}

test "nothing is filed if two pictures were swapped after the preview" with scenarios {
  with_job(() => {
    (one, other) = each(("1.jpg", "2.jpg"), ("4.png", "5.png"), ("3.jpg", "4.png"))
    _ = run_command("preview job")
    write_file("job/crops/{one}", other)
    write_file("job/crops/{other}", one)
    expect run_command("file job --checked") == refusal(unseen)
    expect pictures("crops").size == 6 and read_file("job/filed.csv") is none

    _ = run_command("preview job")
    expect run_command("file job").exit_code == 0
  })
}

test "whenever a crop is replaced during a filing, listings only get what was previewed"
    with scenarios {
  set_time_limit(120s)
  with_job(() => {
    _ = run_command("preview job")
    crop = each("2.jpg", "5.png")
    operation = each(1..=400)
    (filed, replaced) = sim.pause_at_file_operation(
      operation,
      1m,
      () => run_command("file job"),
      _ => write_file("job/crops/{crop}", "another"),
    )

    if operation == 400 { expect replaced is none }  // So no operation was left out.
    listed = pictures("listings")
    expect listed.all(picture => box_listings.has(picture))
    expect filed.exit_code == if listed == box_listings { 0 } else { 2 }
    left = pictures(".filing") + pictures("crops")
    expect (replaced is not none) == left.any(picture => picture.ends_with("=another"))
  })
}

test "only what the ready cards' pictures hold has to stay as it was previewed" with scenarios {
  with_job(() => {
    add_unclear_batch()
    _ = run_command("preview job")
    write_file("job/crops/1.jpg", "1.jpg")
    write_file("job/crops/7.jpg", "a better scan")
    expect run_command("file job").exit_code == 1 and pictures("listings") == box_listings
  })
}

test "a waiting batch is left alone, and filed later" with scenarios {
  with_job(() => {
    add_unclear_batch()
    _ = run_command("preview job")
    expect run_command("file job").exit_code == 1
    expect pictures("listings") == box_listings and pictures("crops").size == 4

    write_file("job/pairs.csv", "stock,front,back\n,8.jpg,9.jpg\n")
    _ = run_command("preview job")
    expect run_command("file job").exit_code == 0
    expect pictures("listings/B1") == ["back.jpg=10.jpg", "front.jpg=7.jpg"]
  })
}

test "a skipped back that's scanned later completes its card" with scenarios {
  with_job(() => {
    take_out("job/crops.csv", "4.png")
    _ = run_command("preview job")
    expect run_command("file job").stdout.starts_with("Batch box: 2 filed, 1 missing a picture\n")

    add_crops("4.png,box,back,1.5,2,3")
    _ = run_command("preview job")
    expect run_command("file job").exit_code == 0 and pictures("listings") == box_listings
  })
}

fn in_the_way(path: Str) -> CommandResult {
  advice = "rename it, since the card's own pictures are called front and back"
  refusal("\"job/{path}\": it already exists: {advice}")
}

test "a listing folder that already has a front or a back is never touched" with scenarios {
  with_job(() => {
    _ = run_command("preview job")
    name = each("front.jpg", "back.png", "front.png", "Back.JPG", "front")
    contents = each("mine", "3.jpg")
    write_file("job/listings/A3/{name}", contents)
    expect run_command(each("file job", "preview job")) == in_the_way("listings/A3/{name}")
    expect pictures("listings") == ["A3/{name}={contents}"] and pictures("crops").size == 6
    expect read_file("job/filed.csv") is none
  })
}

test "two commands at once act as if one ran after the other" with scenarios {
  set_time_limit(120s)
  with_job(() => {
    _ = run_command("preview job")
    check_concurrent(each("file job", "preview job"), each("file job", "preview job"))
  })
}

test "a pair that names a later rescan chooses the pictures of its whole sheet" with scenarios {
  with_late_rescan(() => {
    stdout = """
      Batch box: 5 ready
        It has 5 stock numbers, 5 fronts and 7 backs.
        The sheets were turned left to right.
        The backs were scanned in the same order.
        Repeated: back scan 1, which isn't used.
        Taken on trust: the sheets starting at S3.
        Check those in the preview. A repeat could hide a skipped sheet there.
          S1: f1 + r1
          S2: f2 + r2
          S3: f3 + b3
          S4: f4 + b4
          S5: f5 + b5
      The pictures are in job/preview.html

      """
    expect run_command("preview job") == CommandResult { stdout }
  })
}

test "a rescan is filed, and its sheet's first scan is left" with scenarios {
  fronts = "f1 f2 | f3 f4 | f5 f6 | f7 f8"
  backs = ". b2 b1 | . b4 b3 | . b6 b5 | . b8 b7 | . r2 r1"
  with_box(8, fronts, backs, "S1,f1,r1 S3,f3,b3 S5,f5,b5 S7,f7,b7", () => {
    notes = """
        It has 8 stock numbers, 8 fronts and 10 backs.
        The sheets were turned left to right.
        The backs were scanned in the same order.
        Repeated: back scan 1, which isn't used.
      """
    cards = """
          S1: f1 + r1
          S2: f2 + r2
          S3: f3 + b3
          S4: f4 + b4
          S5: f5 + b5
          S6: f6 + b6
          S7: f7 + b7
          S8: f8 + b8
      The pictures are in job/preview.html
      """
    expect run_command("preview job")
      == CommandResult { stdout: "Batch box: 8 ready\n{notes}\n{cards}\n" }

    filed = "Batch box: 8 filed\n{notes}\n"
    expect run_command("file job") == CommandResult { stdout: "{filed}Filed 8 new cards.\n" }
    expect pictures("listings/S2") == ["back=r2", "front=f2"]
    expect pictures("crops") == ["b1=b1", "b2=b2"]

    // The filed cards name the rescan just as the pair did.
    write_pairs("")
    expect run_command("file job") == CommandResult { stdout: "{filed}Filed 0 new cards.\n" }
  })
}

test "a front can be rescanned too, with the backs in reverse order" with scenarios {
  backs = ". . . . . . b4 b5 b6 | . . . . . . b3 | . . . . . . b1 b2"
  with_box(6, "f1 f2 | f3 | f4 f5 f6 | r1 r2", backs, "S2,r2,b2", () => {
    stdout = """
      Batch box: 6 ready
        It has 6 stock numbers, 8 fronts and 6 backs.
        The sheets were turned top to bottom.
        The backs were scanned in reverse order.
        Repeated: front scan 1, which isn't used.
          S1: r1 + b1
          S2: r2 + b2
          S3: f3 + b3
          S4: f4 + b4
          S5: f5 + b5
          S6: f6 + b6
      The pictures are in job/preview.html

      """
    expect run_command("--strict preview job") == CommandResult { stdout }
  })
}

test "a sheet that was filed from a rescan keeps its place once its first scan is taken out"
    with scenarios {
  pairs = "S1,f1.jpg,b30.jpg S10,f10.jpg,b12.jpg S19,f19.jpg,b21.jpg"
  with_box(27, full_scans("f", 3), full_scans("b", 4), pairs, () => {
    notes = """
        It has 27 stock numbers, 27 fronts and 36 backs.
        The sheets were turned left to right.
        Repeated: back scan 1, which isn't used.

      """
    var cards = full_sheet_pairs(3)
    for crop in 1..=9 { cards = cards.replace(" b{crop}.jpg", " b{crop + 27}.jpg") }
    expect run_command("preview job")
      == CommandResult { stdout: "Batch box: 27 ready\n{notes}{cards}" }
    expect run_command("file job")
      == CommandResult { stdout: "Batch box: 27 filed\n{notes}Filed 27 new cards.\n" }

    take_out_of_lists("S14 f14.jpg b14.jpg {full_scans("b", 1)}")
    for card in 28..=32 { append("job/stock.csv", "S{card},box\n") }
    add_crops("f28.jpg,box,front,4,1,1 f29.jpg,box,front,4,1,2 f30.jpg,box,front,4,2,1")
    add_crops("f31.jpg,box,front,5,1,1 f32.jpg,box,front,5,1,2")
    add_crops("b37.jpg,box,back,5,1,2 b38.jpg,box,back,5,1,3 b39.jpg,box,back,5,2,3")
    add_crops("b40.jpg,box,back,6,1,2 b41.jpg,box,back,6,1,3")
    stdout = """
      Batch box: 26 filed, 5 ready
        It has 31 stock numbers, 31 fronts and 31 backs.
        The sheets were turned left to right.
        The backs were scanned in the same order.
          S28: f28.jpg + b38.jpg
          S29: f29.jpg + b37.jpg
          S30: f30.jpg + b39.jpg
          S31: f31.jpg + b41.jpg
          S32: f32.jpg + b40.jpg
      The pictures are in job/preview.html

      """
    expect run_command("preview job") == CommandResult { stdout }
  })
}

test "taking out a first scan doesn't make the backs seem to be in reverse order" with scenarios {
  backs = "b3 b2 b1 | . . b4 | . . . . . b5 | r3 r2 r1"
  with_box(5, "f1 f2 f3", backs, "S1,f1,r1", () => {
    for command in ["preview job", "file job"] { expect run_command(command).exit_code == 1 }
    take_out_of_lists("S2 f2 r2 b1 b2 b3")
    add_crops("f4,box,front,2,1,1")
    expect run_command("preview job{each("", " --strict")}").stdout.contains("S4: f4 + b4")
  })
}

test "a front's first scan can be taken out too" with scenarios {
  with_box(3, "f1 f2 | f3 | g1 g2", ". b2 b1 | . . b3", "S1,g1,b1", () => {
    preview_and_file()
    take_out_of_lists("S2 g2 b2 f1 f2")
    expect run_command("preview job").stdout.starts_with("Batch box: 2 filed\n")

    for list in ["job/stock.csv", "job/crops.csv"] { retype(list, "box", "tin") }
    expect run_command("preview job").stdout.starts_with("Batch tin: 2 filed\n")
  })
}

test "a rescan can be given its first scan's number, even if an earlier version filed it"
    with scenarios {
  with_box(3, "f1 f2 | f3 | g1 g2", ". b2 b1 | . . b3", "S1,g1,b1", () => {
    preview_and_file()
    earlier = `{"batches": {"box": {"fronts": ["f3", "g1", "g2"], "repeats": [["f1", "f2"]]}}}`
    if each(false, true) { write_file("job/leftovers.json", earlier) }
    take_out_of_lists("S2 g2 b2 f1 f2")
    retype("job/crops.csv", "front,3", "front,1")
    expect run_command("preview job").stdout.starts_with("Batch box: 2 filed\n")
  })
}

// Back scan 1 is the first sheet's if the backs are in the same order, and the second's if not.
test "a filing that can't tell whose first scan a leftover is leaves both orders open"
    with scenarios {
  with_box(2, "f1 | f2", ". . x | . . b2 | . . b1", "S1,f1,b1 S2,f2,b2", () => {
    preview_and_file()
    take_out_of_lists("x")
    (order, scans) = each(("the same order", ["4", "5"]), ("reverse order", ["0.5", "0.25"]))
    for at, scan in scans {
      card = at + 3
      append("job/stock.csv", "S{card},box\n")
      add_crops("f{card},box,front,{card},{at + 2},1 b{card},box,back,{scan},{at + 2},3")
      preview_and_file()
    }

    expect run_command("preview job").stdout.contains("The backs were scanned in {order}.")
  })
}

test "a rescan that could be on either side of a late scan waits for its stock number"
    with scenarios {
  with_box(4, ". . . f4", ". b2 b1 | . . . . . b4 | . r2 r1", "S1,none,r1 S4,f4,b4", () => {
    for command in ["preview job", "file job --checked"] {
      expect run_command(command).exit_code == 1
    }

    take_out_of_lists("b1 b2")
    write_pairs("")
    add_crops("f1,box,front,0.1,1,1 f2,box,front,0.1,1,2 f3,box,front,0.2,1,1")
    expect run_command("preview job").stdout.contains("S2: f2 + r2")

    add_crops("b3,box,back,1,1,3")
    stdout = """
      Batch box: waiting for a known pair
        It has 4 stock numbers, 4 fronts and 4 backs.
        r2 may be from a rescan of a sheet whose first scan was taken out.
        Find its card, and add it to pairs.csv with its stock number.
      The pictures are in job/preview.html

      """
    expect run_command("preview job") == CommandResult { exit_code: 1, stdout }
    write_pairs("S2,f2,r2")
    preview_and_file()
  })
}

// Answers each question truthfully, until the batch is settled.
fn preview_until_settled(edit job: Sittings) {
  loop {
    write_lists(job.listed(), job.folder)
    answer = run_command("preview {job.folder} --strict")
    expect answer.stderr == "" and not answer.stdout.contains("no arrangement fits")
    if answer.stdout.cut_text(" may be from a rescan") is (before, some(_)) {
      job.identify(collector.place_of(before.words().last() else panic("it names a crop")))
    } else {
      (_, some(question)) = answer.stdout.cut_text("  Find ") else return
      job.identify(collector.place_of(question.cut(',').0))
    }
  }
}

test "whatever is sold and scanned between filings, true lists fit and every card is filed rightly"
    with scenarios {
  set_time_limit(120s)
  with_machine(() => {
    var job = Sittings(each(0..400))
    for sitting in 1..=3 {
      job.scan_more(is_last: sitting == 3)
      preview_until_settled(edit job)
      filed = run_command("file {job.folder} --strict --checked")
      expect filed.stderr == ""
      if not filed.stdout.ends_with("Filed 0 new cards.\n") { job.tidy_up() }
    }

    job.expect_all_filed()
    write_lists(job.listed(), job.folder)
    expect run_command("preview {job.folder}").exit_code == 0
  })
}

const three_notes = """
    It has 3 stock numbers, 3 fronts and 3 backs.
    The sheets were turned left to right.

  """

const three_pairs = "    S1: f1.jpg + b1.jpg\n    S2: f2.jpg + b2.jpg\n    S3: f3.jpg + b3.jpg\n"

test "cards are filed into folders that were made first, beside what's there" with scenarios {
  with_three_cards(() => {
    _ = run_command("preview job")
    page = read_file("job/preview.html")
    mine = keep_in_listings(
      each(
        "S1/description.txt S2/close-ups/corner.jpg",
        "S1/front.txt S1/front-corner.jpg S1/.hidden S2/front/front.jpg S2/back.png/edge.png",
      )
    )
    if each(false, true) { make_folder("job/listings/S3") }
    expect run_command("preview job") == CommandResult {
      stdout: "Batch box: 3 ready\n{three_notes}{three_pairs}The pictures are in job/preview.html\n",
    }

    expect read_file("job/preview.html") == page and pictures("listings") == mine
    for count in [3, 0] {
      expect run_command("file job")
        == CommandResult { stdout: "Batch box: 3 filed\n{three_notes}Filed {count} new cards.\n" }
      expect pictures("listings") == (three_listings + mine).sorted() and pictures("crops") == []
      expect read_file("job/filed.csv")
        == "stock,front,back\nS1,f1.jpg,b1.jpg\nS2,f2.jpg,b2.jpg\nS3,f3.jpg,b3.jpg\n"
    }
  })
}

test "a folder can be made after the preview, and a waiting card's is left alone" with scenarios {
  with_three_cards(() => {
    append("job/stock.csv", "T1,tin\nT2,tin\n")
    add_crops("t1.jpg,tin,front,1,1,1 t2.jpg,tin,front,1,3,3")
    add_crops("u1.jpg,tin,back,1,1,3 u2.jpg,tin,back,1,3,1")
    mine = keep_in_listings(each("T1/description.txt", "T1/front.jpg T1/back.jpg T2"))
    tin = """
      Batch tin: waiting for a known pair
        It has 2 stock numbers, 2 fronts and 2 backs.
        Find T2, and add its front and back to pairs.csv.
        Some that would fit: t2.jpg + u2.jpg, t2.jpg + u1.jpg.

      """
    expect run_command("preview job") == CommandResult {
      exit_code: 1,
      stdout: "Batch box: 3 ready\n{three_notes}{three_pairs}{tin}The pictures are in job/preview.html\n",
    }

    later = keep_in_listings("S3/description.txt")
    expect run_command("file job") == CommandResult {
      exit_code: 1,
      stdout: "Batch box: 3 filed\n{three_notes}{tin}Filed 3 new cards.\n",
    }

    expect pictures("listings") == (three_listings + mine + later).sorted()
  })
}

test "a folder that was made first doesn't excuse a missing preview" with scenarios {
  with_three_cards(() => {
    mine = keep_in_listings("S1/description.txt")
    expect run_command("file job") == refusal(unseen) and pictures("listings") == mine
  })
}

test "a file in a folder's place, or a folder in a picture's, stops both commands" with scenarios {
  with_three_cards(() => {
    _ = run_command("preview job")
    (path, refused) = each(
      ("S2", refusal(`"job/listings/S2": it already exists`)),
      ("S2/Back.jpg/edge.jpg", in_the_way("listings/S2/Back.jpg")),
    )
    mine = keep_in_listings("S1/description.txt {path}")
    expect run_command(each("preview job", "file job")) == refused
    expect pictures("listings") == mine and read_file("job/filed.csv") is none
  })
}

test "whenever a picture is saved in a card's folder during a filing, nothing is lost"
    with scenarios {
  set_time_limit(120s)
  with_box(1, "f1", ". . b1", "", () => {
    notes = keep_in_listings("S1/notes")
    _ = run_command("preview job")
    name = each("corner", "front")
    operation = each(1..=450)
    (filed, saved) = sim.pause_at_file_operation(
      operation,
      1m,
      () => run_command("file job"),
      _ => {
        is_free = read_file("job/listings/S1/{name}") is none
        if is_free { write_file("job/listings/S1/{name}", "late") }
        is_free
      },
    )

    if operation == 450 { expect saved is none }  // So no operation was left out.
    late: List<Text> = if saved == true { ["S1/{name}=late"] } else { [] }
    listed = pictures("listings")
    if filed.exit_code == 0 {
      expect listed == (late + notes + ["S1/back=b1", "S1/front=f1"]).sorted()
    } else {
      // The picture is in the way, or saving it has made the borrowed folder again.
      expect filed.exit_code == 2 and saved == true
      expect if name == "corner" {
        listed == late
      } else {
        listed.all(file => (late + notes).has(file))
      }

      everything = listed + pictures(".filing") + pictures("crops")
      for held in ["f1", "b1", "mine", "late"] {
        expect everything.count(file => file.ends_with("={held}")) == 1
      }
    }
  })
}
