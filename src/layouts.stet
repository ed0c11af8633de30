// Works out which pocket each box was cut from, given all the boxes of one side of a batch.
//
// A line is a column or a row. Centres are counted in half pixels, so nothing is rounded, and two
// of them are half the usual size apart when they differ by the usual size.
part proofs/layouts

import ./boxes { CropBox, Pixels }
import ./sheets { Pocket, ScanNumber }

type Axis = across | down

fn length(box: CropBox, axis: Axis) -> Pixels {
  match axis {
    :across => box.width
    :down => box.height
  }
}

fn centre(box: CropBox, axis: Axis) -> Int {
  match axis {
    :across => 2 * box.x + box.width
    :down => 2 * box.y + box.height
  }
}

// The centres in each column and in each row, in order.
data Guide { columns: List<List<Int>>, rows: List<List<Int>> }

pub type Layout {
  usual_width: Pixels,
  usual_height: Pixels,
  guides: Map<ScanNumber, Guide>,
  all_guides: Guide,
}

pub fn Layout.new(side_boxes: [CropBox]) -> Layout {
  require not side_boxes.is_empty()
  claim result.usual_width == usual_length(side_boxes, :across)
    and result.usual_height == usual_length(side_boxes, :down)
  claim every sheet: TrueSheet {
    if lie_on(side_boxes, sheet, result.usual_width, result.usual_height) {
      agrees(result.all_guides, sheet) and every _, guide in result.guides { agrees(guide, sheet) }
    }
  }

  usual_width = usual_length(side_boxes, :across)
  usual_height = usual_length(side_boxes, :down)
  var guides = Map<ScanNumber, Guide>()
  for number, scan in side_boxes.group_by(box => box.image.scan) {
    invariant every sheet: TrueSheet {
      if lie_on(side_boxes, sheet, usual_width, usual_height) {
        every _, guide in guides { agrees(guide, sheet) }
      }
    }

    if as_guide(scan, usual_width, usual_height) is some(guide) { guides[number] = guide }
  }

  Layout { usual_width, usual_height, guides, all_guides: merge(guides.values()) }
}

fn usual_length(side_boxes: [CropBox], axis: Axis) -> Pixels {
  side_boxes.map(box => length(box, axis)).sorted()[(side_boxes.size - 1) / 2]
}

fn as_guide(scan: [CropBox], usual_width: Pixels, usual_height: Pixels) -> Guide? {
  claim every sheet: TrueSheet {
    if lie_on(scan, sheet, usual_width, usual_height) and result is some(guide) {
      agrees(guide, sheet)
    }
  }

  columns = split_into_lines(scan.map(box => centre(box, :across)).sorted(), usual_width)
  rows = split_into_lines(scan.map(box => centre(box, :down)).sorted(), usual_height)
  if columns.size == 3 and rows.size == 3 { Guide { columns, rows } } else { none }
}

fn split_into_lines(centres: [Int], usual: Pixels) -> List<List<Int>> {
  proved require centres.is_sorted()
  claim every bands: Bands {
    if result.size == 3
        and are_for(bands, usual)
        and every each in centres { is_in_a_band(each, bands) } {
      are_in_their_bands(result, bands)
    }
  }

  var lines = List<List<Int>>()
  for at, next in centres {
    invariant (at == 0) == lines.is_empty()
    invariant every bands: Bands {
      if at > 0 and are_for(bands, usual) and every each in centres { is_in_a_band(each, bands) } {
        could_lead_to(centres[at - 1], lines, bands)
      }
    }

    if at == 0 or next - centres[at - 1] >= usual { lines.push([]) }
    lines[lines.size - 1].push(next)
  }

  lines
}

fn merge(guides: [Guide]) -> Guide {
  claim every sheet: TrueSheet {
    if every guide in guides { agrees(guide, sheet) } { agrees(result, sheet) }
  }

  Guide {
    columns: List.filled_by(3, line => guides.flat_map(guide => guide.columns[line]).sorted()),
    rows: List.filled_by(3, line => guides.flat_map(guide => guide.rows[line]).sorted()),
  }
}

pub fn Layout.is_card_sized(self, box: CropBox) -> Bool {
  is_usual(box.width, @usual_width) and is_usual(box.height, @usual_height)
}

fn is_usual(size: Pixels, usual: Pixels) -> Bool { size > 0 and usual <= 2 * size <= 3 * usual }

// If the boxes come from a true sheet, none gets a wrong pocket.
pub proof fn no_pocket_is_wrong(side_boxes: [CropBox], box: CropBox, sheet: TrueSheet) {
  require side_boxes.has(box)
  require lie_on(
    side_boxes,
    sheet,
    usual_length(side_boxes, :across),
    usual_length(side_boxes, :down),
  )
  claim if Layout(side_boxes).pocket_of(box) is some(pocket) {
    pocket % 3 == band_of(2 * box.x + box.width, sheet.columns)
      and pocket / 3 == band_of(2 * box.y + box.height, sheet.rows)
  }
}

// A guide's own boxes are only near their own lines, so it's placed by itself.
pub fn Layout.pocket_of(self, box: CropBox) -> Pocket? {
  guide = @guides.get(box.image.scan) else @all_guides
  column = try only_line_near(guide.columns, centre(box, :across), @usual_width)
  row = try only_line_near(guide.rows, centre(box, :down), @usual_height)
  row * 3 + column
}

fn only_line_near(lines: [List<Int>], middle: Int, usual: Pixels) -> Int? {
  claim if result is some(line) {
    0 <= line < 3
      and line < lines.size
      and any other in lines[line] { middle - usual < other < middle + usual }
  }

  near = [0, 1, 2].filter(line => is_near(lines[line], middle, usual))
  if near is [line] { line } else { none }
}

fn is_near(line: [Int], middle: Int, usual: Pixels) -> Bool {
  line.get(line.partition_point(other => other <= middle - usual)) is some(other)
    and other < middle + usual
}
