// Works out which pocket each box was cut from, given all the boxes of one side of a batch.
//
// A line is a column or a row. Centres are counted in half pixels, so nothing is rounded, and two
// of them are half the usual size apart when they differ by the usual size.
import ./boxes { CropBox, Pixels }
import ./sheets { Pocket, ScanNumber }

type Axis = across | down

fn length(box: CropBox, axis: Axis) -> Pixels {
  match axis {
    :across => box.width
    :down => box.height
  }
}

fn centre(box: CropBox, axis: Axis) -> Int {
  match axis {
    :across => 2 * box.x + box.width
    :down => 2 * box.y + box.height
  }
}

// The centres in each column and in each row, in order.
data Guide { columns: List<List<Int>>, rows: List<List<Int>> }

pub type Layout {
  usual_width: Pixels,
  usual_height: Pixels,
  guides: Map<ScanNumber, Guide>,
  all_guides: Guide,
}

pub fn Layout.new(side_boxes: [CropBox]) -> Layout {
  require not side_boxes.is_empty()

  usual_width = usual_length(side_boxes, :across)
  usual_height = usual_length(side_boxes, :down)
  var guides = Map<ScanNumber, Guide>()
  for number, scan in side_boxes.group_by(box => box.image.scan) {
    columns = split_into_lines(scan.map(box => centre(box, :across)), usual_width)
    rows = split_into_lines(scan.map(box => centre(box, :down)), usual_height)
    if columns.size == 3 and rows.size == 3 { guides[number] = Guide { columns, rows } }
  }

  Layout { usual_width, usual_height, guides, all_guides: merge(guides.values()) }
}

fn usual_length(side_boxes: [CropBox], axis: Axis) -> Pixels {
  side_boxes.map(box => length(box, axis)).sorted()[(side_boxes.size - 1) / 2]
}

fn split_into_lines(take centres: List<Int>, usual: Pixels) -> List<List<Int>> {
  centres.sort()
  var lines = List<List<Int>>()
  for at, next in centres {
    if at == 0 or next - centres[at - 1] >= usual { lines.push([]) }
    lines[lines.size - 1].push(next)
  }

  lines
}

fn merge(guides: [Guide]) -> Guide {
  Guide {
    columns: List.filled_by(3, line => guides.flat_map(guide => guide.columns[line]).sorted()),
    rows: List.filled_by(3, line => guides.flat_map(guide => guide.rows[line]).sorted()),
  }
}

pub fn Layout.is_card_sized(self, box: CropBox) -> Bool {
  is_usual(box.width, @usual_width) and is_usual(box.height, @usual_height)
}

fn is_usual(size: Pixels, usual: Pixels) -> Bool { size > 0 and usual <= 2 * size <= 3 * usual }

// A guide's own boxes are only near their own lines, so it's placed by itself.
pub fn Layout.pocket_of(self, box: CropBox) -> Pocket? {
  guide = @guides.get(box.image.scan) else @all_guides
  column = try only_line_near(guide.columns, centre(box, :across), @usual_width)
  row = try only_line_near(guide.rows, centre(box, :down), @usual_height)
  row * 3 + column
}

fn only_line_near(lines: [List<Int>], middle: Int, usual: Pixels) -> Int? {
  near = [0, 1, 2].filter(line => is_near(lines[line], middle, usual))
  if near is [line] { line } else { none }
}

fn is_near(line: [Int], middle: Int, usual: Pixels) -> Bool {
  line.get(line.partition_point(other => other <= middle - usual)) is some(other)
    and other < middle + usual
}
