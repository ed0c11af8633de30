// The repeats that a filing leaves unused, which have to leave the lists with their batch's cards.
import server/scenarios { CommandResult, read_file, run_command, write_file }
import /src/collector { Care, Session }
import ./helpers/answers { preview_and_file, refusal }
import ./helpers/disks { append, remove_file, remove_folder }
import ./helpers/job_lists { add_crops, take_out, take_out_of_lists, write_job, write_pairs }
import ./helpers/samples { with_box, with_machine }

// S1 to S3 have been filed, and the second scan of the first sheet's back was left unused.
fn with_leftover(scene: fn()) {
  with_box(3, "f1 f2 | f3", ". b2 b1 | . . b3 | . again2 again1", "S1,f1,b1", () => {
    notes = """
        It has 3 stock numbers, 3 fronts and 5 backs.
        The sheets were turned left to right.
        The backs were scanned in the same order.
        Repeated: back scan 3, which isn't used.
      """
    cards = "    S1: f1 + b1\n    S2: f2 + b2\n    S3: f3 + b3\n"
    expect run_command("preview job") == CommandResult {
      stdout: "Batch box: 3 ready\n{notes}\n{cards}The pictures are in job/preview.html\n",
    }

    expect run_command("file job")
      == CommandResult { stdout: "Batch box: 3 filed\n{notes}\nFiled 3 new cards.\n" }
    scene()
  })
}

// Takes the filed cards out, and adds a sheet that's like the repeated one.
fn replace_filed_cards() {
  take_out_of_lists("S1 f1 b1 S2 f2 b2 S3 f3 b3")
  append("job/stock.csv", "S4,box\nS5,box\n")
  add_crops("f4,box,front,3,1,1 f5,box,front,3,1,2 b5,box,back,4,1,2 b4,box,back,4,1,3")
}

fn leftover_refusal(crop: Str, stock_number: Str) -> CommandResult {
  refusal(
    "crops.csv: {crop} is a leftover repeat from batch box, whose filed card {stock_number} is out of the lists: take the leftovers out too, or put the cards back"
  )
}

test "a repeat has to leave the lists with the filed cards" with scenarios {
  with_leftover(() => {
    replace_filed_cards()
    expect run_command("{each("preview", "file")} job{each("", " --strict", " --checked")}")
      == leftover_refusal("again2", "S1")

    take_out_of_lists("again1 again2")
    stdout = """
      Batch box: 2 ready
        It has 2 stock numbers, 2 fronts and 2 backs.
        The sheets were turned left to right.
          S4: f4 + b4
          S5: f5 + b5
      The pictures are in job/preview.html

      """
    expect run_command("preview job") == CommandResult { stdout }
  })
}

// Files a careful collector's batch, in which some sheets were scanned twice.
fn file_batch_with_repeats(folder: Str, seed: Size) -> Session {
  fronts: Care = if seed % 2 == 0 { :careful } else { :repeats }
  var session = collector.scan_batch(u64(seed), 1 + seed % 5, fronts, :repeats)
  if seed % 3 == 0 { session.prefer_rescans(u64(seed + 1000)) }
  _ = session.answer_questions(:trust_counts)
  write_job(session.batch, folder)
  expect run_command("preview {folder}").exit_code == 0
  expect run_command("file {folder} --checked").exit_code == 0
  session
}

test "whichever filed cards are taken out, the job stops just while it lists a crop that was left"
    with scenarios {
  set_time_limit(120s)
  with_machine(() => {
    var stopped = 0
    for seed in 0..60 {
      folder = "job{seed}"
      session = file_batch_with_repeats(folder, seed)
      listed = (read_file("{folder}/crops.csv") else "").lines().map(row => Text(row.cut(',').0))
      left = listed.filter(crop => read_file("{folder}/crops/{crop}") is not none)

      write_file("{folder}/pairs.csv", "")
      for place in seed % session.truth.size..session.truth.size by 1 + seed % 4 {
        card = session.truth[place]
        take_out_of_lists("S{place} {card.front else ""} {card.back else ""}", folder)
      }

      for at, crop in left {
        command = "{["preview", "file"][at % 2]} {folder} {["", "--strict", "--checked"][at % 3]}"
        answer = run_command(command)
        expect answer.exit_code == 2 and answer.stdout == ""
        expect answer.stderr.starts_with("cardpair: crops.csv: {crop} is a leftover")
        take_out_of_lists(crop, folder)
      }

      expect run_command("preview {folder}").exit_code != 2
      if not left.is_empty() { stopped += 1 }
    }

    expect 20 < stopped < 50
  })
}

test "a leftover is named even if its batch, its pockets or a stale pair is a mistake too"
    with scenarios {
  with_leftover(() => {
    take_out("job/stock.csv", "S1 S2 S3")
    take_out("job/crops.csv", "f1 b1 f2 b2 f3 b3")
    if each(false, true) {
      append("job/stock.csv", "S4,box\n")
      add_crops("f4,box,front,3,1,1 b4,box,back,3,1,3")
    }

    expect run_command("preview job") == leftover_refusal("again2", "S1")
  })
}

test "a leftover is known in another batch or spelling, until the cards are put back"
    with scenarios {
  with_leftover(() => {
    lists = ["job/stock.csv", "job/crops.csv"].map(list => (list, read_file(list) else ""))
    replace_filed_cards()
    for (list, _) in lists {
      write_file(list, (read_file(list) else "").replace("box", "tin").replace("again", "Again"))
    }

    expect run_command("preview job") == leftover_refusal("Again2", "S1")
    for (list, rows) in lists { write_file(list, rows) }
    expect run_command("preview job").exit_code == 0
  })
}

test "a scan isn't a leftover while a pair or a filed card names one of its crops" with scenarios {
  with_leftover(() => {
    replace_filed_cards()
    take_out_of_lists("b4 b5")
    write_pairs(each("S4,f4,again1", ",f4,again1"))
    expect run_command("preview job").stdout.contains("S5: f5 + again2")
    if each(false, true) {
      expect run_command("file job").exit_code == 0
      write_pairs("")
      expect run_command("preview job").exit_code == 0
    } else {
      write_pairs("")
      expect run_command("file job") == leftover_refusal("again2", "S1")
    }
  })
}

test "a pair with no stock number doesn't show that two leftovers are a new sheet" with scenarios {
  with_box(1, "f1 | g1", ". . b1 | . . r1", "", () => {
    preview_and_file()
    take_out_of_lists("S1 f1 b1")
    append("job/stock.csv", "S2,box\n")
    write_pairs(",g1,r1")
    expect run_command(each("preview job", "file job")) == leftover_refusal("g1", "S1")

    write_pairs("S2,g1,r1")
    expect run_command("preview job").exit_code == 0
  })
}

test "a leftover outlasts other batches' filings, and their cards can be taken out" with scenarios {
  with_leftover(() => {
    append("job/stock.csv", "T1,tin\n")
    add_crops("t1,tin,front,1,1,1 u1,tin,back,1,1,3")
    preview_and_file()
    take_out_of_lists("tin")
    expect run_command("preview job").exit_code == 0
    take_out_of_lists("S3 f3 b3")
    expect run_command("preview job") == leftover_refusal("again2", "S3")
  })
}

type Witness = first_filing | second_filing | earlier_version

test "a batch's cards count whichever filing or version filed them" with scenarios {
  with_box(2, "f1 f2", ". b2 b1", "", () => {
    repeat = "again2,box,back,2,1,2 again1,box,back,2,1,3"
    seen_by = each(Witness.all)
    if seen_by is not :second_filing { add_crops(repeat) }
    preview_and_file()
    if seen_by is :second_filing { add_crops(repeat) }
    if seen_by is :earlier_version { remove_file("job/leftovers.json") }

    append("job/stock.csv", "S3,box\n")
    add_crops("f3,box,front,2,1,1 b3,box,back,3,1,3")
    preview_and_file()
    card = each(1, 3)
    take_out_of_lists("S{card} f{card} b{card}")
    expect run_command("preview job") == leftover_refusal("again2", "S{card}")
  })
}

test "a filing reports as usual, though cards that were taken out earlier make its repeat a leftover"
    with scenarios {
  with_leftover(() => {
    replace_filed_cards()
    take_out_of_lists("again1 again2")
    add_crops("r5,box,back,5,1,2 r4,box,back,5,1,3")
    preview_and_file()
    expect run_command("preview job") == leftover_refusal("r5", "S1")
  })
}

test "a card that's unfiled, and filed from another batch, no longer comes from its first"
    with scenarios {
  with_leftover(() => {
    take_out("job/filed.csv", "S3")
    take_out_of_lists("S3 f3 b3")
    remove_folder("job/listings/S3")
    expect run_command("preview job").exit_code == 0

    append("job/stock.csv", "S3,tin\n")
    add_crops("f3,tin,front,1,1,1 b3,tin,back,1,1,3")
    preview_and_file()
    take_out_of_lists("tin")
    expect run_command("preview job").exit_code == 0
  })
}

test "a damaged record of the leftovers stops the job" with scenarios {
  with_leftover(() => {
    write_file("job/leftovers.json", each("", "junk"))
    answer = run_command("preview job")
    expect answer.exit_code == 2 and answer.stderr.starts_with("cardpair: leftovers.json: ")
  })
}

test "a pair with no stock number releases a leftover if its other crop isn't one" with scenarios {
  with_box(0, " | f3.jpg f4.jpg", " | . r2.jpg r1.jpg", ",f3.jpg,r1.jpg", () => {
    append("job/stock.csv", "S3,box\nS4,box\n")
    write_file("job/filed.csv", "stock,front,back\nS1,f1.jpg,b1.jpg\nS2,f2.jpg,b2.jpg\n")
    write_file(
      "job/leftovers.json",
      `{"batches": {"box": {"fronts": ["f1.jpg", "f2.jpg"], "repeats": [["r2.jpg", "r1.jpg"]]}}}`,
    )
    stdout = """
      Batch box: 2 ready
        It has 2 stock numbers, 2 fronts and 2 backs.
        The sheets were turned left to right.
          S3: f3.jpg + r1.jpg
          S4: f4.jpg + r2.jpg
      The pictures are in job/preview.html

      """
    expect run_command("preview job") == CommandResult { stdout }
  })
}
