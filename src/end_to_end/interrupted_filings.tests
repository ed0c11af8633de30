// Finishing a filing that a crash or an error stopped.
import server/scenarios {
  CommandResult, check_all_or_nothing, main_host, read_file, run_command, write_file,
}
import ./helpers/answers { trust_refusal }
import ./helpers/disks { append, keep_in_listings, move_crop, pictures, remove_folder }
import ./helpers/job_lists { write_pairs }
import ./helpers/samples {
  add_unclear_batch, box_listings, three_listings, with_box, with_job, with_three_cards,
}

test "whatever fails, filing again finishes the job" with scenarios {
  set_time_limit(120s)
  with_job(() => {
    _ = run_command("preview job")
    check_all_or_nothing("file job", reads: ["preview job"], ignored_files: ["job/preview.html"])
  })
}

test "whatever fails, filing again finishes a job whose folder was made first" with scenarios {
  set_time_limit(120s)
  with_box(2, "f1 f2", ". b2 b1", "", () => {
    _ = keep_in_listings("S1/description.txt S1/close-ups/corner.jpg")
    _ = run_command("preview job")
    check_all_or_nothing("file job", reads: ["preview job"], ignored_files: ["job/preview.html"])
  })
}

// Leaves the job as a filing does that's killed once it has published A1 and moved A2's front.
fn interrupt_filing() {
  _ = run_command("preview job")
  write_file("job/filed.csv", "stock,front,back\nA1,1.jpg,6.png\nA2,2.jpg,5.png\nA3,3.jpg,4.png\n")
  move_crop("1.jpg", "listings/A1/front.jpg")
  move_crop("6.png", "listings/A1/back.png")
  move_crop("2.jpg", ".filing/A2/front.jpg")
  main_host().edit_disk(disk => { disk.folders["job/.filing/A3"] = true })
}

test "finishing an interrupted filing removes its preview, and counts its cards" with scenarios {
  with_job(() => {
    interrupt_filing()
    finished = run_command("file job")
    expect finished.exit_code == 0 and finished.stdout.ends_with("Filed 2 new cards.\n")
    expect pictures("listings") == box_listings and read_file("job/preview.html") is none
  })
}

test "a preview that's made while a filing is unfinished still vouches for its cards"
    with scenarios {
  with_job(() => {
    interrupt_filing()
    add_unclear_batch()
    write_pairs("B2,8.jpg,9.jpg")
    expect run_command("preview job").stderr.contains("a filing was interrupted")
    expect run_command("file job").stdout.ends_with("Filed 4 new cards.\n")
    expect pictures("crops") == [] and read_file("job/preview.html") is none
  })
}

test "an interrupted filing with no record of its own goes by the preview" with scenarios {
  with_job(() => {
    interrupt_filing()
    write_file("job/crops/5.png", "another")
    answer = run_command("file job")
    expect answer.exit_code == 2 and answer.stderr.contains("crops/5.png has changed")
    expect pictures("listings") == box_listings[..2]
  })
}

test "an interrupted filing is finished into a new listings folder" with scenarios {
  with_job(() => {
    interrupt_filing()
    remove_folder("job/listings")
    finished = run_command("file job")
    expect finished.stderr == "" and finished.exit_code == 0
    expect finished.stdout.starts_with("Batch box: 3 filed\n")
    expect finished.stdout.ends_with("Filed 2 new cards.\n")
    expect pictures("listings") == box_listings[2..]
  })
}

test "an interrupted filing is finished without --checked" with scenarios {
  with_box(2, "f1 | f2", ". . b1 | . . b2", "S1,f1,b1", () => {
    _ = run_command("preview job")
    expect run_command("file job") == trust_refusal("batch box")

    // A checked filing was stopped as it moved the fronts, which a power cut left under both names.
    write_file("job/filed.csv", "stock,front,back\nS1,f1,b1\nS2,f2,b2\n")
    write_file("job/listings/older/front", "mine")
    for card in 1..=2 { write_file("job/.filing/S{card}/front", "f{card}") }
    expect run_command("file job").exit_code == 0
    expect pictures("listings/S2") == ["back=b2", "front=f2"] and pictures("crops") == []
  })
}

test "a filing that stopped before it began leaves the preview valid" with scenarios {
  with_job(() => {
    _ = run_command("preview job")
    main_host().edit_disk(disk => { disk.folders["job/.filing/A1"] = true })
    expect run_command("file job").stdout.ends_with("Filed 3 new cards.\n")
  })
}

test "a filing with no record and no preview waits for a missing row, and is then finished"
    with scenarios {
  with_three_cards(() => {
    write_file("job/filed.csv", "stock,front,back\nS1,f1.jpg,b1.jpg\nS2,f2.jpg,b2.jpg\n")
    move_crop("f1.jpg", "listings/S1/front.jpg")
    move_crop("b1.jpg", "listings/S1/back.jpg")
    write_file("job/.filing/.borrowed/S2/description.txt", "mine")
    move_crop("f2.jpg", ".filing/.borrowed/S2/front.jpg")
    move_crop("b2.jpg", ".filing/S2/back.jpg")
    move_crop("f3.jpg", ".filing/S3/front.jpg")

    before = ["crops", ".filing", "listings"].map(folder => pictures(folder))
    stopped = run_command("file job")
    expect stopped.exit_code == 2 and stopped.stdout == ""
    expect stopped.stderr.contains("S3 is out of filed.csv")
    expect ["crops", ".filing", "listings"].map(folder => pictures(folder)) == before

    append("job/filed.csv", "S3,f3.jpg,b3.jpg\n")
    stdout = """
      Batch box: 3 filed
        It has 3 stock numbers, 3 fronts and 3 backs.
        The sheets were turned left to right.
      Filed 2 new cards.

      """
    expect run_command("file job") == CommandResult { stdout }
    expect pictures("listings") == (three_listings + ["S2/description.txt=mine"]).sorted()
    expect not main_host().edit_disk(disk => disk.folders.has("job/.filing"))
    expect pictures(".filing") == []
  })
}
