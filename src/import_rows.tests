const new_row = CropRow { crop: "n", batch: "box", side: :back, scan: 2.5, row: 1, column: 3 }

const crops_heading = "crop,batch,side,scan,row,column"

test "rows that are added to nothing get a heading" {
  expect with_crops(each("", " \n"), [new_row, CropRow { ..new_row, scan: 10.0 }])
    == "{crops_heading}\nn,box,back,2.5,1,3\nn,box,back,10,1,3\n"
}

test "rows are added under the file's own headings, and what was typed stays as it was" {
  typed =
    "\u{feff}Row,\"My, note\", Crop ,,column,scan,SIDE,batch\n\n1,\"a\nb\", x ,,1,01,front,box\n"
  expect with_crops(typed, [new_row]) == "{typed}1,,n,,3,2.5,back,box\n"
}

test "added rows start on a line of their own, and end as the first line does" {
  ending = each("\n", "\r\n")
  typed = "{crops_heading}{ending}f,box,front,1,1,1"
  expect with_crops("{typed}{each("", ending)}", [new_row])
    == "{typed}{ending}n,box,back,2.5,1,3{ending}"
  expect with_crops(crops_heading, [new_row]) == "{crops_heading}\nn,box,back,2.5,1,3\n"
}

// The names come from cells, so they have no spaces at their ends.
test "any rows read back as they were added" (drawn: List<CropRow>) {
  rows = drawn.map(row => CropRow { ..row, crop: row.crop.trim(), batch: row.batch.trim() })
  text = with_crops(each("", "Note,column,row,scan,side,batch,crop\r\n"), rows)
  expect tables.read<CropRow>(lists.crops_file, text).map(row => row.cells) == rows
}
