// The import command.
import sim
import server/scenarios {
  CommandResult, check_all_or_nothing, check_concurrent, main_host, read_file, run_command,
  write_file,
}
import ./helpers/answers { preview_and_file, refusal }
import ./helpers/disks { append, pictures, remove_file, remove_folder }
import ./helpers/job_lists { add_crops, take_out, write_pairs }
import ./helpers/samples { with_machine }

// Makes a job with a picture for each of these boxes, and no crops.csv.
fn with_boxes(rows: Str, stock_rows: Str, scene: fn()) {
  with_machine(() => {
    write_file("job/stock.csv", "stock,batch\n{stock_rows.replace(" ", "\n")}\n")
    write_file("job/boxes.csv", "crop,image,x,y,width,height\n")
    add_boxes(rows)
    scene()
  })
}

fn add_boxes(rows: Str) {
  append("job/boxes.csv", rows)
  for row in rows.lines() { write_file("job/crops/{row.cut(',').0}", row.cut(',').0) }
}

const old_box_stock = "S1,old-box S2,old-box S3,old-box S4,old-box S5,old-box S6,old-box"

const old_box_boxes = """
  f2,old-box-Front-001.png,864,47,748,1052
  f1,old-box-Front-001.png,60,50,750,1050
  f3,old-box-Front-001.png,857,1155,750,1050
  f4,old-box-Front-001.png,1662,2249,753,1047
  f5,old-box-Front-002.png,885,1130,750,1050
  f6,old-box-Front-002.png,1683,1133,750,1050
  b5,old-box-Back-001.png,1070,1160,750,1050
  b6,old-box-Back-001.png,268,1158,750,1050
  b2,old-box-Back-002.5.png,1050,50,750,1050
  b1,old-box-Back-002.5.png,1852,52,750,1050
  b3,old-box-Back-002.5.png,1049,1148,746,1055
  b4,old-box-Back-002.5.png,251,2250,750,1050
  again5,old-box-Back-010.png,1030,1170,750,1050
  again6,old-box-Back-010.png,233,1171,750,1050

  """

const tin_boxes = """
  t1,tin-front-1.jpg,900,700,750,1050
  t2,tin-front-1.jpg,2500,1800,750,1050
  t3,tin-front-1.jpg,1700,2900,750,1050
  u3,tin-back-1.jpg,800,0,750,1050
  u2,tin-back-1.jpg,1600,1100,750,1050
  u1,tin-back-1.jpg,0,2200,750,1050

  """

test "imported crops are previewed and filed, and don't come back once they're taken out"
    with scenarios {
  with_boxes(old_box_boxes, old_box_stock, () => {
    write_pairs("S5,f5,b5")
    expect run_command("import job")
      == CommandResult { stdout: "Batch old-box: 14 added, 0 not new\n" }
    previewed = """
      Batch old-box: 6 ready
        It has 6 stock numbers, 6 fronts and 8 backs.
        The sheets were turned left to right.
        The backs were scanned in reverse order.
        Repeated: back scan 10, which isn't used.
          S1: f1 + b1
          S2: f2 + b2
          S3: f3 + b3
          S4: f4 + b4
          S5: f5 + b5
          S6: f6 + b6
      The pictures are in job/preview.html

      """
    expect run_command("preview job") == CommandResult { stdout: previewed }
    filed = """
      Batch old-box: 6 filed
        It has 6 stock numbers, 6 fronts and 8 backs.
        The sheets were turned left to right.
        The backs were scanned in reverse order.
        Repeated: back scan 10, which isn't used.
      Filed 6 new cards.

      """
    expect run_command("file job") == CommandResult { stdout: filed }

    add_boxes(tin_boxes)
    write_file("job/stock.csv", "stock,batch\nT1,tin\nT2,tin\nT3,tin\n")
    write_file("job/pairs.csv", "stock,front,back\n")
    write_file("job/crops.csv", "crop,batch,scan,row,column,side,Note\n")
    expect run_command("import job") == CommandResult {
      stdout: "Batch old-box: 0 added, 14 not new\nBatch tin: 6 added, 0 not new\n",
    }

    expect read_file("job/crops.csv") == """
      crop,batch,scan,row,column,side,Note
      t1,tin,1,1,1,front,
      t2,tin,1,2,3,front,
      t3,tin,1,3,2,front,
      u3,tin,1,1,2,back,
      u2,tin,1,2,3,back,
      u1,tin,1,3,1,back,

      """
    stdout = """
      Batch tin: 3 ready
        It has 3 stock numbers, 3 fronts and 3 backs.
        The sheets were turned top to bottom.
          T1: t1 + u1
          T2: t2 + u2
          T3: t3 + u3
      The pictures are in job/preview.html

      """
    expect run_command("preview job") == CommandResult { stdout }
  })
}

const held_boxes = """
  a1,wide-front-1.png,60,50,750,1050
  a2,wide-front-1.png,860,1150,750,1050
  a3,wide-front-1.png,1660,2250,750,1050
  a4,wide-back-1.png,60,50,750,1050
  a5,wide-front-2.png,60,50,1126,1050
  b1,slid-front-1.png,60,50,750,1050
  b2,slid-front-1.png,860,1150,750,1050
  b3,slid-front-1.png,1660,2250,750,1050
  b4,slid-front-2.png,434,50,750,1050
  b5,slid-front-3.png,435,50,750,1050
  c1,small-front-1.png,60,50,750,1050
  c2,small-front-1.png,860,1150,750,1050
  c3,small-front-1.png,1660,2250,750,1050
  c4,small-back-1.png,1660,50,750,1050
  d1,twice-front-1.png,60,50,750,1050
  d2,twice-front-1.png,860,1150,750,1050
  d3,twice-front-1.png,1660,2250,750,1050
  d4,twice-front-1.png,870,1150,750,1050
  e1,typed-front-1.png,60,50,750,1050
  e2,typed-front-1.png,860,1150,750,1050
  e3,typed-front-1.png,1660,2250,750,1050
  g1,fine-front-1.png,60,50,750,1050
  g2,fine-front-1.png,860,1150,750,1050
  g3,fine-front-1.png,1660,2250,750,1050
  g4,fine-front-2.png,60,50,1125,1050
  g5,fine-front-2.png,60,1150,375,1050
  g6,fine-back-1.png,60,50,750,1050

  """

test "a batch that's held gets no row, and the others go ahead" with scenarios {
  with_boxes(held_boxes, "S1,wide S2,slid S3,small S4,twice S5,typed S6,fine", () => {
    typed = "crop,batch,side,scan,row,column\nmine,typed,front,1,3,3\ng6,fine,back,1,1,3\n"
    write_file("job/crops.csv", typed)
    stdout = """
      Batch wide: held, because a5 isn't the size of a card
      Batch slid: held, because b5 can't be placed
      Batch small: held, because c4 can't be placed
      Batch twice: held, because d4's pocket is taken
      Batch typed: held, because e3's pocket is taken
      Batch fine: 5 added, 1 not new

      """
    added = """
      g1,fine,front,1,1,1
      g2,fine,front,1,2,2
      g3,fine,front,1,3,3
      g4,fine,front,2,1,1
      g5,fine,front,2,2,1

      """
    expect run_command("import job") == CommandResult { exit_code: 1, stdout }
    expect read_file("job/crops.csv") == "{typed}{added}"

    again = stdout.replace("5 added, 1 not new", "0 added, 6 not new")
    expect run_command("import job") == CommandResult { exit_code: 1, stdout: again }
    expect read_file("job/crops.csv") == "{typed}{added}"
  })
}

const guide_boxes = """
  f1,box-front-1.png,60,50,750,1050
  f2,box-front-1.png,860,1150,750,1050
  f3,box-front-1.png,1660,2250,750,1050

  """

test "a mistake in the boxes names its line, and nothing is added" with scenarios {
  with_boxes(guide_boxes, "S1,box S2,box S3,box S4,box", () => {
    (row, message) = each(
      ("f4,box-front-01.jpg", "box-front-01.jpg and box-front-1.png are two images for one scan"),
      ("F2,box-front-1.png", "F2 is also on boxes.csv line 3"),
      ("none,box-front-1.png", `"none" can't be the name of a crop`),
      ("../stock.csv,box-front-1.png", `"../stock.csv" can't be the name of a crop`),
      ("f4,Box-front-1.png", `stock.csv has no batch "Box"`),
      ("f5,box-back-1.png", "its picture can't be opened: job/crops/f5: no such file or folder"),
      ("more,box-back-1.png", "its picture can't be opened: job/crops/more: it's a folder"),
    )
    for crop in ["f4", "F2", "none", "more/f6"] { write_file("job/crops/{crop}", crop) }
    append("job/boxes.csv", "{row},860,50,750,1050\n")
    expect run_command("import job") == refusal("boxes.csv line 5: {message}")
    expect read_file("job/crops.csv") is none
  })
}

test "an import stops if a file that it needs is missing or wrong" with scenarios {
  with_boxes(guide_boxes, "S1,box", () => {
    (name, text, start) = each(
      ("boxes.csv", "", `"job/boxes.csv": no such file`),
      ("stock.csv", "", `"job/stock.csv": no such file`),
      ("stock.csv", "stock,batch\nS1,box\ns1,box\n", "stock.csv line 3: "),
      ("crops.csv", "crop,batch,side,scan,row,column\nt,tin,back,1,1,1\n", "crops.csv line 2: "),
      ("filed.csv", "stock,front,back\nS9,a,\n", "filed.csv line 2: "),
      ("leftovers.json", "[", "leftovers.json: "),
    )
    if text.is_empty() { remove_file("job/{name}") } else { write_file("job/{name}", text) }
    before = read_file("job/crops.csv")
    stopped = run_command("import job")
    expect stopped.exit_code == 2 and stopped.stdout == ""
    expect stopped.stderr.starts_with("cardpair: {start}") and read_file("job/crops.csv") == before
  })
}

test "an import ignores the pairs and the options, and only writes crops.csv" with scenarios {
  with_boxes(guide_boxes, "S1,box", () => {
    write_file("job/pairs.csv", "\"not a list")
    before = pictures("crops")
    file_count = main_host().edit_disk(disk => disk.files.size)
    expect run_command("import job{each("", " --strict", " --checked")}")
      == CommandResult { stdout: "Batch box: 3 added, 0 not new\n" }
    expect read_file("job/crops.csv") == "crop,batch,side,scan,row,column\n{guide_rows}"
    expect main_host().edit_disk(disk => disk.files.size) == file_count + 1
    expect pictures("crops") == before
  })
}

const guide_rows = "f1,box,front,1,1,1\nf2,box,front,1,2,2\nf3,box,front,1,3,3\n"

test "with no row to add, crops.csv isn't made" with scenarios {
  with_boxes("", "S1,box", () => {
    expect run_command("import job") == CommandResult {}
    add_boxes("f1,box-front-1.png,60,50,750,1050\n")
    expect run_command("import job").exit_code == 1 and read_file("job/crops.csv") is none
  })
}

const typed_crops = "crop,batch,side,scan,row,column,Note\nmine,box,back,1,1,1,bent\n"

test "whatever fails, an import adds all of its rows or none" with scenarios {
  set_time_limit(120s)
  with_boxes(guide_boxes + tin_boxes, "S1,box T1,tin", () => {
    if each(false, true) { write_file("job/crops.csv", typed_crops) }
    check_all_or_nothing("import job")
  })
}

test "an import and another command at once act as if one ran after the other" with scenarios {
  set_time_limit(120s)
  with_boxes(tin_boxes, "T1,tin T2,tin T3,tin", () => {
    check_concurrent("import job", each("import job", "preview job", "file job"))
  })
}

type EditFate = kept | import_stopped | lost

// Returns none if the import has fewer file operations than that.
fn edit_note_during_import(operation: Size) -> EditFate? {
  write_file("job/crops.csv", typed_crops)
  (imported, edited) = sim.pause_at_file_operation(
    operation,
    1m,
    () => run_command("import job"),
    _ => write_file("job/crops.csv", (read_file("job/crops.csv") else "").replace("bent", "torn")),
  )

  if edited is none { return none }
  retyped = typed_crops.replace("bent", "torn")
  saved = read_file("job/crops.csv")
  if imported.exit_code != 0 {
    expect imported == refusal("crops.csv: it has just changed: run import again")
    expect saved == retyped
    return :import_stopped
  }

  added = guide_rows.replace("\n", ",\n")
  if saved == "{typed_crops}{added}" { return :lost }
  expect saved == "{retyped}{added}"
  :kept
}

test "whenever a note is edited during an import, it's kept, unless crops.csv is just being saved"
    with scenarios {
  set_time_limit(120s)
  with_boxes(guide_boxes, "S1,box", () => {
    var fates = List<EditFate>()
    while edit_note_during_import(fates.size + 1) is some(fate) { fates.push(fate) }
    expect fates.count(fate => fate is :lost) <= 5  // A save's rename is its fifth operation.
    fates.dedup()
    expect fates == [:kept, :import_stopped, :lost, :kept]
  })
}

test "a leftover doesn't come back after its batch has been unfiled and filed again"
    with scenarios {
  with_boxes(guide_boxes + "again,box-front-2.png,60,50,750,1050\n", "S1,box", () => {
    write_file("job/crops.csv", "crop,batch,side,scan,row,column\n")
    add_crops("f1,box,front,1,1,1 again,box,front,2,1,1 b1,box,back,1,1,3")
    preview_and_file()
    take_out("job/crops.csv", "again")

    take_out("job/filed.csv", "S1")
    remove_folder("job/listings/S1")
    for crop in ["f1", "b1"] { write_file("job/crops/{crop}", crop) }
    preview_and_file()

    expect run_command("import job") == CommandResult { stdout: "Batch box: 2 added, 2 not new\n" }
    expect not (read_file("job/crops.csv") else "").contains("again")
  })
}
