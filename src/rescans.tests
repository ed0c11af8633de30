import ./deduction
import ./drawings { batch }

// A filing saw the backs R and C, and R's first scan, A. That has been taken out, and B added.
fn restored(known: Str) -> Batch {
  seen = SeenStack {
    sheets: [["R"], ["C"]],
    orders: [:same],
    rescans: Set.of([Text("R")]),
    firsts: Set.of([Text("A")]),
  }

  var drawn: List<Batch> = [
    batch(3, "a........ b........ c........", "..B...... ..C...... ..R......", known),
  ]
  restore(edit drawn, [seen])
  drawn[0]
}

test "a rescan goes ahead of the sheet that followed it, on either side of a scan that was added" {
  drawn = restored("")
  expect drawn.backs.flat_map(scan => scan.crops()) == ["B", "R", "C"]
  expect scan_in_each_slot(drawn, :back) == [1, 0, 1, 2]
  expect scan_in_each_slot(drawn, :front) == [0, 1, 2]
}

test "only a pair with a stock number chooses a rescan's slot" {
  expect crop_to_identify(restored(each("", "?aR", "1bB"))) == "R"
  expect crop_to_identify(restored("0aR")) is none
}

test "a wrong pair is blamed, even if a pair with no stock number names the rescan first" {
  verdict = deduction.deduce(restored("?aR 0aR 1bR"), :trust_counts).verdict
  expect verdict is :impossible(some(blamed)) and blamed.origin == "1bR"
}
