// A sheet of nine pockets, its scans, and what turning it over does to them.

// Pockets are numbered in reading order, from 0 at the top left of the scan.
pub type Pocket = Int where 0 <= it < 9

pub type Side = front | back

pub table Flip | description: Str {
  sideways     | "left to right"
  end_over_end | "top to bottom"
}

// Returns where a pocket appears once the sheet has been turned over.
pub fn Flip.behind(self, pocket: Pocket) -> Pocket {
  // A card stays in its row and changes ends, or stays in its column and changes ends.
  claim match self {
    :sideways => result / 3 == pocket / 3 and result % 3 + pocket % 3 == 2
    :end_over_end => result % 3 == pocket % 3 and result / 3 + pocket / 3 == 2
  }

  row = pocket / 3
  column = pocket % 3
  match self {
    :sideways => row * 3 + (2 - column)
    :end_over_end => (2 - row) * 3 + column
  }
}

// However a sheet is turned, two fronts never share a back.
claim every flip: Flip, a: Pocket, b: Pocket {
  if a != b { flip.behind(a) != flip.behind(b) }
}

// How a side's scans compare with the stock list.
pub table Order | description: Str {
  same          | "in the same order"
  reversed      | "in reverse order"
}

// A scan's number only gives its order. It can have a fraction, so that a sheet that was scanned
// late can be put between two others.
pub type ScanNumber = Decimal(3)

// One side of one sheet. Each pocket has the name of its crop, or none if it's empty.
pub data Scan { number: ScanNumber, pockets: [Text?; 9] }

pub fn Scan.label(self) -> Text { @number.text().without_trailing_zeros() }

// Returns the crops in reading order.
pub fn Scan.crops(self) -> List<Text> { @pockets.filter_map(crop => crop) }

// Whether the same pockets are filled, as they are in two scans of one side of a sheet.
pub spec fn is_alike(a: Scan, b: Scan) -> Bool {
  every pocket in 0..9 { (a.pockets[pocket] is none) == (b.pockets[pocket] is none) }
}

// Returns a number that two scans share just when the same pockets are filled.
pub fn Scan.pattern(self) -> Int {
  claim result == pattern_of(self)

  var pattern = 0
  for crop in @pockets {
    pattern = pattern * 2 + if crop is none { 0 } else { 1 }
  }

  pattern
}

pub spec fn pattern_of(scan: Scan) -> Int {
  opaque
  range_list(0, 9)
    .sum(pocket => if scan.pockets.get(pocket) is some(some(_)) { 256 >> pocket } else { 0 })
}

pub proof fn patterns_tell_scans_apart(a: Scan, b: Scan) {
  about is_alike(a, b)
  claim (pattern_of(a) == pattern_of(b)) == is_alike(a, b)
}

// Moves each crop of a back scan to the pocket where its card's front is.
pub fn Scan.seen_from_front(self, flip: Flip) -> Scan {
  claim every pocket in 0..9 { result.pockets[pocket] == @pockets[flip.behind(pocket)] }

  var turned = Scan { number: @number, pockets: [none; 9] }
  for pocket in 0..9 { turned.pockets[pocket] = @pockets[flip.behind(pocket)] }
  turned
}
