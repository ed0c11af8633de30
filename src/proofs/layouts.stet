// What it means for boxes to come from straight sheets that lay within half a card of each other.
part of layouts

// Where the centres of the three lines can be, along one axis, in half pixels. Each band starts at
// one of these, and is less than half a card wide. `card` is a card's size in whole pixels.
pub spec data Bands { first: Int, second: Int, third: Int, card: Int }

pub spec data TrueSheet { columns: Bands, rows: Bands }

// The pockets are at least a card apart.
spec fn are_for(bands: Bands, card: Int) -> Bool {
  bands.card == card
    and bands.second - bands.first >= 2 * card
    and bands.third - bands.second >= 2 * card
}

spec fn is_in_a_band(middle: Int, bands: Bands) -> Bool {
  bands.first <= middle < bands.first + bands.card
    or bands.second <= middle < bands.second + bands.card
    or bands.third <= middle < bands.third + bands.card
}

spec fn band_of(middle: Int, bands: Bands) -> Int {
  if middle < bands.second { 0 } else if middle < bands.third { 1 } else { 2 }
}

spec fn lie_on(cuts: [CropBox], sheet: TrueSheet, width: Int, height: Int) -> Bool {
  are_for(sheet.columns, width) and are_for(sheet.rows, height) and every box in cuts {
    is_in_a_band(2 * box.x + box.width, sheet.columns)
      and is_in_a_band(2 * box.y + box.height, sheet.rows)
  }
}

spec fn agrees(guide: Guide, sheet: TrueSheet) -> Bool {
  are_in_their_bands(guide.columns, sheet.columns) and are_in_their_bands(guide.rows, sheet.rows)
}

spec fn are_in_their_bands(lines: [List<Int>], bands: Bands) -> Bool {
  every at, line in lines {
    every middle in line { is_in_a_band(middle, bands) and band_of(middle, bands) == at }
  }
}

// Each line so far has a band of its own, and the last has that of the latest centre.
spec fn could_lead_to(latest: Int, lines: [List<Int>], bands: Bands) -> Bool {
  lines.size - 1 <= band_of(latest, bands) and every at, line in lines {
    every middle in line {
      is_in_a_band(middle, bands)
        and at <= band_of(middle, bands) <= band_of(latest, bands) - (lines.size - 1 - at)
    }
  }
}
