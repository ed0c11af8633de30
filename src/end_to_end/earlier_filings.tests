// The cards that are already in filed.csv: when they count as filed, and the collector's columns.
import sim
import server/scenarios { CommandResult, read_file, run_command, write_file }
import ./helpers/answers { preview_and_file, refusal }
import ./helpers/disks { append, keep_in_listings, make_folder, move_crop, pictures, remove_file }
import ./helpers/job_lists { take_out }
import ./helpers/samples { box_listings, three_listings, with_box, with_job, with_three_cards }

test "a change to the lists can't move a filed crop to another card" with scenarios {
  with_job(() => {
    _ = run_command("preview job")
    _ = run_command("file job")
    write_file("job/stock.csv", "stock,batch\nA1,box\nNEW,box\nA2,box\nA3,box\n")
    changed = run_command("preview job")
    expect changed.exit_code == 1 and changed.stdout.contains("Check filed.csv's A2")
    expect run_command("file job").exit_code == 1 and pictures("listings") == box_listings
  })
}

fn unlisted_refusal(first: Str, count: Str, left: Str) -> CommandResult {
  refusal(
    "filed.csv: {first} still has a crop in crops/, and no listing that matches ({count} in all): taking out their rows lets them be filed again, once both crops are there and nothing is in the way at listings/{first}; or if its listing is right and the crop is a stray, move {left} out of crops/"
  )
}

test "a card whose crops never reached a listing isn't called filed" with scenarios {
  with_box(2, "f1 f2", ". b2 b1", "", () => {
    write_file("job/filed.csv", "stock,front,back\nS1,f1,b1\nS2,f2,b2\n")
    move_crop("f1", "listings/S1/front")
    move_crop("b1", "listings/S1/back")
    expect run_command(each("file job", "preview job"))
      == unlisted_refusal("S2", "1 such card", "f2 and b2")

    take_out("job/filed.csv", "S2")
    preview_and_file()
    expect pictures("listings/S2") == ["back=b2", "front=f2"]
  })
}

test "a folder that the collector made doesn't make its card count as filed" with scenarios {
  with_job(() => {
    write_file("job/filed.csv", "stock,front,back\nA2,2.jpg,5.png\n")
    make_folder("job/listings/A2")
    mine = each("", "notes.txt", "front.jpg", "front.png back.jpg", "front.jpg/a back.png/b")
    for name in mine.words() { write_file("job/listings/A2/{name}", "mine") }
    expect run_command(each("file job", "preview job"))
      == unlisted_refusal("A2", "1 such card", "2.jpg and 5.png")
  })
}

test "a file, or the collector's own front and back, doesn't make a card count as filed"
    with scenarios {
  with_three_cards(() => {
    write_file("job/filed.csv", "stock,front,back\n")
    for card in 1..=3 { append("job/filed.csv", "S{card},f{card}.jpg,b{card}.jpg\n") }
    for card in 1..=2 {
      move_crop("f{card}.jpg", "listings/S{card}/front.jpg")
      move_crop("b{card}.jpg", "listings/S{card}/back.jpg")
    }

    mine = each("S3", "S3/front.jpg S3/back.jpg")
    _ = keep_in_listings(mine)
    answer = run_command(each("preview job", "file job"))
    expect answer.exit_code == 2 and answer.stdout == ""
    expect answer.stderr.starts_with("cardpair: filed.csv: S3 ")

    take_out("job/filed.csv", "S3")
    for path in mine.words() { remove_file("job/listings/{path}") }
    preview_and_file()
    expect pictures("listings") == three_listings
  })
}

type Whereabouts = listed | moved_away | pending | both_crops_left | front_left | back_left

fn put_filed_card(card: Size, whereabouts: Whereabouts) {
  append("job/filed.csv", "S{card},f{card},b{card}\n")
  (front_to, back_to) = match whereabouts {
    :listed => ("listings", "listings")
    :moved_away => ("sold", "sold")
    :pending => (".filing", "crops")
    :both_crops_left => ("crops", "crops")
    :front_left => ("crops", "lost")
    :back_left => ("lost", "crops")
  }

  if front_to != "crops" { move_crop("f{card}", "{front_to}/S{card}/front") }
  if back_to != "crops" { move_crop("b{card}", "{back_to}/S{card}/back") }
}

test "wherever the filed cards' pictures are, the job stops just if one is stuck in crops/"
    with scenarios {
  set_time_limit(120s)
  with_box(3, "f1 f2 f3", "b3 b2 b1", "", () => {
    write_file("job/filed.csv", "stock,front,back\n")
    var stuck = List<Int>()
    for card in [3, 1, 2] {
      whereabouts = each(Whereabouts.all)
      put_filed_card(Size(card), whereabouts)
      if whereabouts is :both_crops_left | :front_left | :back_left { stuck.push(card) }
    }

    for command in ["preview job", "file job"] {
      answer = run_command(command)
      if stuck.first() is some(first) {
        left = ["f{first}", "b{first}"].filter(crop => read_file("job/crops/{crop}") is not none)
        count = stuck.size.with_noun("such card", "such cards")
        expected = unlisted_refusal("S{first}", count, left.join(" and "))
        expect answer.exit_code == 2 and answer.stdout == ""
        expect answer.stderr.ends_with(expected.stderr)
      } else {
        expect answer.exit_code == 0 and answer.stdout.starts_with("Batch box: 3 filed\n")
      }
    }

    if stuck.is_empty() { expect pictures("crops") == [] }
  })
}

test "a column that the collector added to filed.csv is kept" with scenarios {
  with_box(2, "f1 f2", ". b2 b1", "", () => {
    write_file("job/filed.csv", "stock,Price,front,back\nS1,\"4,50\",f1,b1\n")
    for crop in ["f1", "b1"] { remove_file("job/crops/{crop}") }
    notes =
      "  It has 2 stock numbers, 2 fronts and 2 backs.\n  The sheets were turned left to right.\n"
    expect run_command("preview job") == CommandResult {
      stdout: "Batch box: 1 filed, 1 ready\n{notes}    S2: f2 + b2\nThe pictures are in job/preview.html\n",
    }

    expect run_command("file job")
      == CommandResult { stdout: "Batch box: 2 filed\n{notes}Filed 1 new card.\n" }
    expect read_file("job/filed.csv") == "stock,front,back,Price\nS1,f1,b1,\"4,50\"\nS2,f2,b2,\n"
  })
}

test "whenever a price is edited during a filing, it's kept, unless filed.csv is just being saved"
    with scenarios {
  set_time_limit(120s)
  with_box(1, "f1", ". . b1", "", () => {
    write_file("job/filed.csv", "stock,front,back,Price\nOLD,x,y,1\n")
    _ = run_command("preview job")
    operation = each(1..=350)
    (filed, was_saving) = sim.pause_at_file_operation(
      operation,
      1m,
      () => run_command("file job"),
      _ => {
        rows = read_file("job/filed.csv") else ""
        write_file("job/filed.csv", rows.replace("y,1", "y,2"))

        // The leftovers are the last thing that's saved before filed.csv.
        read_file("job/leftovers.json") is not none and not rows.contains("S1")
      },
    )

    if operation == 350 { expect was_saving is none }  // So no operation was left out.
    expect filed.exit_code == 0 and pictures("listings").size == 2
    if was_saving == false {
      expect read_file("job/filed.csv") == "stock,front,back,Price\nOLD,x,y,2\nS1,f1,b1,\n"
    }
  })
}
