// Which sheets are taken on trust, and how they hold up a filing until they're checked.
import server/scenarios { CommandResult, read_file, run_command, write_file }
import /src/collector { Care }
import /src/sheets { Side }
import ./helpers/answers { refusal, trust_refusal, unseen }
import ./helpers/disks { append, pictures }
import ./helpers/job_lists { add_crops, write_job, write_pairs }
import ./helpers/samples {
  box_listings, full_scans, full_sheet_pairs, with_box, with_job, with_late_rescan, with_machine,
}

// The first sheet's back was scanned twice, and the third's was missed.
fn with_hidden_skip(scene: fn()) {
  backs = ". b2 b1 | . r2 r1 | . b4 b3 | . . b7"
  with_box(7, "f1 f2 | f3 f4 | f5 f6 | f7", backs, "S1,f1,b1", scene)
}

test "a repeat that hides a skip is previewed, but isn't filed" with scenarios {
  with_hidden_skip(() => {
    stdout = """
      Batch box: 7 ready
        It has 7 stock numbers, 7 fronts and 7 backs.
        The sheets were turned left to right.
        The backs were scanned in the same order.
        Taken on trust: the sheets starting at S3, S5.
        Check those in the preview. A repeat could hide a skipped sheet there.
          S1: f1 + b1
          S2: f2 + b2
          S3: f3 + r1
          S4: f4 + r2
          S5: f5 + b3
          S6: f6 + b4
          S7: f7 + b7
      The pictures are in job/preview.html

      """
    expect run_command("preview job") == CommandResult { stdout }
    expect run_command("file job") == trust_refusal("batch box")
    expect pictures("listings") == [] and read_file("job/filed.csv") is none
  })
}

test "sheets that were taken on trust are filed once they've been checked" with scenarios {
  with_late_rescan(() => {
    _ = run_command("preview job")
    expect run_command("file job") == trust_refusal("batch box")
    stdout = """
      Batch box: 5 filed
        It has 5 stock numbers, 5 fronts and 7 backs.
        The sheets were turned left to right.
        The backs were scanned in the same order.
        Repeated: back scan 1, which isn't used.
      Filed 5 new cards.

      """
    expect run_command(each("--checked file job", "file job --checked")) == CommandResult { stdout }
  })
}

// Adds a batch of two like sheets. Its second is taken on trust, unless a pair names it.
fn add_lookalike_batch(name: Str) {
  append("job/stock.csv", "{name}1,{name},\n{name}2,{name},\n")
  for sheet in 1..=2 {
    for (side, column) in [("front", 1), ("back", 3)] {
      crop = "{name}-{side}{sheet}"
      append("job/crops.csv", "{crop},{name},{side},{sheet},1,{column}\n")
      write_file("job/crops/{crop}", crop)
    }
  }

  append("job/pairs.csv", "{name}1,{name}-front1,{name}-back1\n")
}

test "a sheet on trust holds up every batch, until it has a known pair" with scenarios {
  with_job(() => {
    write_pairs("A1,1.jpg,6.png")
    add_lookalike_batch("tin")
    add_lookalike_batch("bag")
    expect run_command("preview job --checked") == run_command("preview job")
    expect run_command("file job") == trust_refusal("batch tin, batch bag")
    append("job/pairs.csv", "tin2,tin-front2,tin-back2\n")
    expect run_command("file job") == trust_refusal("batch bag")
    expect pictures("listings") == []

    append("job/pairs.csv", "bag2,bag-front2,bag-back2\n")
    expect run_command("file job").stdout.ends_with("Filed 7 new cards.\n")
  })
}

test "a sheet on trust holds up nothing if its batch has no card ready" with scenarios {
  with_job(() => {
    append("job/stock.csv", "T1,tin,\nT2,tin,\n")
    append("job/crops.csv", "t1,tin,front,1,1,1\nt2,tin,front,2,1,1\n")
    expect run_command("preview job").stdout
      .contains("Taken on trust: the sheets starting at T1, T2.")
    expect run_command("file job").exit_code == 1 and pictures("listings") == box_listings
  })
}

test "--checked doesn't excuse a missing preview, or settle a waiting batch" with scenarios {
  with_hidden_skip(() => {
    expect run_command("file job --checked") == refusal(unseen)
    expect run_command("file job").stderr
      .starts_with("cardpair: {unseen}; sheets were taken on trust")

    _ = run_command("preview job")
    waiting = run_command("file job --strict --checked")
    expect waiting.exit_code == 1 and waiting.stdout.starts_with("Batch box: waiting")
    expect pictures("listings") == []
  })
}

// The first sheet's back was missed, and the second's was scanned twice.
fn with_skip_then_repeat(scene: fn()) {
  with_box(5, "f1 f2 | f3 f4 | f5", ". b4 b3 | . r4 r3 | . . b5", "", scene)
}

// Lists the headings of the sheets that the preview marks.
fn marked_sheets() -> List<Text> {
  page = read_file("job/preview.html") else panic("there's a preview")
  page.lines().filter_map(line => {
    (heading, some(_)) = line.cut_text(" <mark>") else return none
    Text(heading.trim_prefix("<h3>Sheet with "))
  })
}

test "if a skip comes before the repeat, the sheet with the wrong backs is on trust too"
    with scenarios {
  with_skip_then_repeat(() => {
    stdout = """
      Batch box: 5 ready
        It has 5 stock numbers, 5 fronts and 5 backs.
        The sheets were turned left to right.
        The backs were scanned in the same order.
        Taken on trust: the sheets starting at S1, S3.
        Check those in the preview. A repeat could hide a skipped sheet there.
          S1: f1 + b3
          S2: f2 + b4
          S3: f3 + r3
          S4: f4 + r4
          S5: f5 + b5
      The pictures are in job/preview.html

      """
    expect run_command("preview job") == CommandResult { stdout }
    expect marked_sheets() == ["front scan 1, back scan 1", "front scan 2, back scan 2"]
    expect run_command("file job") == trust_refusal("batch box")
  })
}

test "--checked doesn't cover a sheet that a changed pair has put on trust" with scenarios {
  with_skip_then_repeat(() => {
    write_pairs("S1,f1,b3")
    _ = run_command("preview job")
    expect marked_sheets() == ["front scan 2, back scan 2"]
    write_pairs("S3,f3,r3")
    expect run_command("file job --checked") == refusal(unseen)
    _ = run_command("preview job")
    expect marked_sheets() == ["front scan 1, back scan 1"]
  })
}

// The first sheet was missed on both sides, and the second was scanned twice on both.
test "a sheet that only a pair with no stock number names is on trust, and marked" with scenarios {
  with_box(4, "f3 f4 | g3 g4", ". b4 b3 | . r4 r3", "S1,f3,b3", () => {
    _ = run_command("preview job")
    write_pairs(",f3,b3")
    expect run_command("file job --checked") == refusal(unseen)
    expect run_command("preview job").stdout
      .contains("Taken on trust: the sheets starting at S1, S3.")
    expect marked_sheets() == ["front scan 1, back scan 1", "front scan 2, back scan 2"]
  })
}

test "the report lists every marked sheet, and no other" with scenarios {
  with_box(5, "f3 f4 | g3 g4 | f5", ". b4 b3 | . c4 c3 | . . b5", ",f3,b3", () => {
    stdout = """
      Batch box: 5 ready
        It has 5 stock numbers, 5 fronts and 5 backs.
        The sheets were turned left to right.
        The backs were scanned in the same order.
        Taken on trust: the sheets starting at S1, S3.
        Check those in the preview. A repeat could hide a skipped sheet there.
          S1: f3 + b3
          S2: f4 + b4
          S3: g3 + c3
          S4: g4 + c4
          S5: f5 + b5
      The pictures are in job/preview.html

      """
    expect run_command("preview job") == CommandResult { stdout }
    expect marked_sheets() == ["front scan 1, back scan 1", "front scan 2, back scan 2"]
  })
}

// The second sheet was missed on both sides, and the third was scanned twice.
test "a pair with no stock number doesn't show that its scan is no repeat" with scenarios {
  pairs = "S1,f1.jpg,b3.jpg S27,f27.jpg,b25.jpg ,f10.jpg,b12.jpg"
  with_box(27, full_scans("f", 3), full_scans("b", 3), pairs, () => {
    notes = """
      Batch box: 27 ready
        It has 27 stock numbers, 27 fronts and 27 backs.
        The sheets were turned left to right.
        The backs were scanned in the same order.
        Taken on trust: the sheets starting at S10.
        Check those in the preview. A repeat could hide a skipped sheet there.

      """
    expect run_command("preview job") == CommandResult { stdout: notes + full_sheet_pairs(3) }
    expect run_command("file job") == trust_refusal("batch box")
    for command in ["preview", "file"] {
      waiting = run_command("{command} job --strict")
      expect waiting.exit_code == 1 and waiting.stdout.starts_with("Batch box: waiting")
      expect waiting.stdout.contains("Find S14,")
    }

    expect pictures("listings") == []
  })
}

// The pair is S1's.
test "a batch that only fits with a skip and a repeat isn't filed until it's checked"
    with scenarios {
  with_box(18, full_scans("f", 2), full_scans("b", 2), "S2,f1.jpg,b3.jpg", () => {
    notes = """
      Batch box: 9 ready, 9 missing a picture
        It has 18 stock numbers, 18 fronts and 18 backs.
        This only fits if one side has both a skipped sheet and a repeated one. Check the lists.
        The sheets were turned left to right.
        Skipped: both sides of S1.
        Skipped: both sides of S11 to S18.
        Repeated: front scan 2, which isn't used.
        Repeated: back scan 2, which isn't used.
        Taken on trust: the sheets starting at S2.
        Check those in the preview. A repeat could hide a skipped sheet there.

      """
    job = each("job --strict", "job")
    expect run_command("preview {job}")
      == CommandResult { exit_code: 1, stdout: notes + full_sheet_pairs(1, first_stock: 2) }
    expect marked_sheets() == ["front scan 1, back scan 1"]
    expect run_command("file {job}") == trust_refusal("batch box", "correct the lists")
    expect pictures("listings") == []

    filed = run_command("file {job} --checked").stdout
    expect filed.ends_with("Filed 9 new cards.\n") and not filed.contains("on trust")
  })
}

test "the refusal doesn't suggest more pairs if they wouldn't do for one of its batches"
    with scenarios {
  with_job(() => {
    write_pairs("T1,t1,u1 T2,none,none")
    add_lookalike_batch("bag")
    append("job/stock.csv", "T1,tin,\nT2,tin,\n")
    add_crops("t1,tin,front,1,1,1 t2,tin,front,2,1,1 u1,tin,back,1,1,3")
    _ = run_command("preview job")
    expect run_command("file job") == trust_refusal("batch bag, batch tin", "correct the lists")
  })
}

test "--checked doesn't cover a sheet whose pair was removed after the preview" with scenarios {
  with_hidden_skip(() => {
    write_pairs("S1,f1,b1 S3,f3,r1 S5,f5,b3")
    _ = run_command("preview job")
    expect marked_sheets() == []
    write_pairs("S1,f1,b1")
    expect run_command("file job --checked") == refusal(unseen)
    expect pictures("listings") == []
  })
}

fn write_some_pairs(pairs: [Str]) {
  var chosen = List<Text>()
  for pair in pairs {
    if each(false, true) { chosen.push(pair) }
  }

  write_pairs(chosen.join(" "))
}

test "however the pairs change, --checked files just when the page had every mark that's due"
    with scenarios {
  set_time_limit(120s)
  with_box(7, "f1 f2 | f3 | f4 f5 | f6 f7", ". b2 b1 | . . b3 | . b5 b4 | . b7 b6", "", () => {
    pairs: [Str] = ["S1,f1,b1", "S4,f4,b4", "S6,f6,b6"]
    write_some_pairs(pairs)
    was_ready = run_command(each("preview job", "preview job --strict")).exit_code == 0
    page = read_file("job/preview.html") else panic("there's a preview")
    marked = marked_sheets()

    // A fresh preview says which marks are due, but the collector only sees the first.
    write_some_pairs(pairs)
    expect run_command("preview job").exit_code == 0
    is_covered = was_ready and marked_sheets().all(sheet => marked.has(sheet))
    write_file("job/preview.html", page)

    filed = run_command("file job --checked")
    expect if is_covered { filed.exit_code == 0 } else { filed == refusal(unseen) }
    expect pictures("listings").size == if is_covered { 14 } else { 0 }
  })
}

test "without --checked, no mix of faults files a picture under another card" with scenarios {
  set_time_limit(120s)
  with_machine(() => {
    var filed = 0, refused = 0
    for seed in 0..120 {
      folder = "job{seed}"
      fronts = Care.all[seed % 4]
      var session = collector.scan_batch(u64(seed), 2 + seed % 5, fronts, :skips_and_repeats)
      if seed % 3 == 0 { session.prefer_rescans(u64(seed + 1000)) }
      _ = session.answer_questions(:trust_counts)
      write_job(session.batch, folder)
      expect run_command("preview {folder}").exit_code != 2
      is_refused = run_command("file {folder}").exit_code == 2
      if is_refused { refused += 1 } else { filed += 1 }
      for place, card in session.truth {
        is_due = not is_refused and card.front is not none and card.back is not none
        for side in Side.all {
          expected = if is_due { card.crop(side) } else { none }
          expect read_file("{folder}/listings/S{place}/{side.name}") == expected
        }
      }
    }

    expect filed > 20 and refused > 20
  })
}

test "--strict asks about a like sheet whose only pair has no stock number" with scenarios {
  pairs = "S1,f1.jpg,b1.jpg ,f2.jpg,b2.jpg S3,f3.jpg,b3.jpg"
  with_box(3, "f1.jpg | f2.jpg | f3.jpg", ". . b1.jpg | . . b2.jpg | . . b3.jpg", pairs, () => {
    stdout = """
      Batch box: waiting for a known pair
        It has 3 stock numbers, 3 fronts and 3 backs.
        Find S2, and add its front and back to pairs.csv.
        Some that would fit: f2.jpg + b2.jpg, none + none.
      The pictures are in job/preview.html

      """
    expect run_command("--strict preview job") == CommandResult { exit_code: 1, stdout }
  })
}
