// Filing into the folders that the collector made for the cards.
import sim
import server/scenarios { CommandResult, read_file, run_command, write_file }
import ./helpers/answers { refusal, unseen }
import ./helpers/disks { append, keep_in_listings, make_folder, pictures }
import ./helpers/job_lists { add_crops }
import ./helpers/samples { three_listings, with_box, with_job, with_three_cards }

const three_notes = """
    It has 3 stock numbers, 3 fronts and 3 backs.
    The sheets were turned left to right.

  """

const three_pairs = "    S1: f1.jpg + b1.jpg\n    S2: f2.jpg + b2.jpg\n    S3: f3.jpg + b3.jpg\n"

test "cards are filed into folders that were made first, beside what's there" with scenarios {
  with_three_cards(() => {
    _ = run_command("preview job")
    page = read_file("job/preview.html")
    mine = keep_in_listings(
      each(
        "S1/description.txt S2/close-ups/corner.jpg",
        "S1/front.txt S1/front-corner.jpg S1/.hidden S2/front/front.jpg S2/back.png/edge.png",
      )
    )
    if each(false, true) { make_folder("job/listings/S3") }
    expect run_command("preview job") == CommandResult {
      stdout: "Batch box: 3 ready\n{three_notes}{three_pairs}The pictures are in job/preview.html\n",
    }

    expect read_file("job/preview.html") == page and pictures("listings") == mine
    for count in [3, 0] {
      expect run_command("file job")
        == CommandResult { stdout: "Batch box: 3 filed\n{three_notes}Filed {count} new cards.\n" }
      expect pictures("listings") == (three_listings + mine).sorted() and pictures("crops") == []
      expect read_file("job/filed.csv")
        == "stock,front,back\nS1,f1.jpg,b1.jpg\nS2,f2.jpg,b2.jpg\nS3,f3.jpg,b3.jpg\n"
    }
  })
}

test "a folder can be made after the preview, and a waiting card's is left alone" with scenarios {
  with_three_cards(() => {
    append("job/stock.csv", "T1,tin\nT2,tin\n")
    add_crops("t1.jpg,tin,front,1,1,1 t2.jpg,tin,front,1,3,3")
    add_crops("u1.jpg,tin,back,1,1,3 u2.jpg,tin,back,1,3,1")
    mine = keep_in_listings(each("T1/description.txt", "T1/front.jpg T1/back.jpg T2"))
    tin = """
      Batch tin: waiting for a known pair
        It has 2 stock numbers, 2 fronts and 2 backs.
        Find T2, and add its front and back to pairs.csv.
        Some that would fit: t2.jpg + u2.jpg, t2.jpg + u1.jpg.

      """
    expect run_command("preview job") == CommandResult {
      exit_code: 1,
      stdout: "Batch box: 3 ready\n{three_notes}{three_pairs}{tin}The pictures are in job/preview.html\n",
    }

    later = keep_in_listings("S3/description.txt")
    expect run_command("file job") == CommandResult {
      exit_code: 1,
      stdout: "Batch box: 3 filed\n{three_notes}{tin}Filed 3 new cards.\n",
    }

    expect pictures("listings") == (three_listings + mine + later).sorted()
  })
}

test "a folder that was made first doesn't excuse a missing preview" with scenarios {
  with_three_cards(() => {
    mine = keep_in_listings("S1/description.txt")
    expect run_command("file job") == refusal(unseen) and pictures("listings") == mine
  })
}

fn in_the_way(path: Str) -> CommandResult {
  advice = "rename it, since the card's own pictures are called front and back"
  refusal("\"job/{path}\": it already exists: {advice}")
}

test "a listing folder that already has a front or a back is never touched" with scenarios {
  with_job(() => {
    _ = run_command("preview job")
    name = each("front.jpg", "back.png", "front.png", "Back.JPG", "front")
    contents = each("mine", "3.jpg")
    write_file("job/listings/A3/{name}", contents)
    expect run_command(each("file job", "preview job")) == in_the_way("listings/A3/{name}")
    expect pictures("listings") == ["A3/{name}={contents}"] and pictures("crops").size == 6
    expect read_file("job/filed.csv") is none
  })
}

test "a file in a folder's place, or a folder in a picture's, stops both commands" with scenarios {
  with_three_cards(() => {
    _ = run_command("preview job")
    (path, refused) = each(
      ("S2", refusal(`"job/listings/S2": it already exists`)),
      ("S2/Back.jpg/edge.jpg", in_the_way("listings/S2/Back.jpg")),
    )
    mine = keep_in_listings("S1/description.txt {path}")
    expect run_command(each("preview job", "file job")) == refused
    expect pictures("listings") == mine and read_file("job/filed.csv") is none
  })
}

test "whenever a picture is saved in a card's folder during a filing, nothing is lost"
    with scenarios {
  set_time_limit(120s)
  with_box(1, "f1", ". . b1", "", () => {
    notes = keep_in_listings("S1/notes")
    _ = run_command("preview job")
    name = each("corner", "front")
    operation = each(1..=450)
    (filed, saved) = sim.pause_at_file_operation(
      operation,
      1m,
      () => run_command("file job"),
      _ => {
        is_free = read_file("job/listings/S1/{name}") is none
        if is_free { write_file("job/listings/S1/{name}", "late") }
        is_free
      },
    )

    if operation == 450 { expect saved is none }  // So no operation was left out.
    late: List<Text> = if saved == true { ["S1/{name}=late"] } else { [] }
    listed = pictures("listings")
    if filed.exit_code == 0 {
      expect listed == (late + notes + ["S1/back=b1", "S1/front=f1"]).sorted()
    } else {
      // The picture is in the way, or saving it has made the borrowed folder again.
      expect filed.exit_code == 2 and saved == true
      expect if name == "corner" {
        listed == late
      } else {
        listed.all(file => (late + notes).has(file))
      }

      everything = listed + pictures(".filing") + pictures("crops")
      for held in ["f1", "b1", "mine", "late"] {
        expect everything.count(file => file.ends_with("={held}")) == 1
      }
    }
  })
}

test "a picture that's called front is in the way, and a document isn't" with scenarios {
  with_three_cards(() => {
    _ = keep_in_listings("S1/front.txt S2/Front.png")
    expect run_command("preview job") == in_the_way("listings/S2/Front.png")
  })
}
