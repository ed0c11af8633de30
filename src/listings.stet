// Finished listings, and the ledger of those that have been filed.
import csv
import ./batches { Card }
import ./ledger_files
import ./names
import ./sheets { Side }
import ./tables { Mistake }

pub const ledger_file = "filed.csv"

pub data Listing { stock: Text, front: Text, back: Text }
Listing is csv.Csv { is_saved = true }

pub fn of_card(stock: Str, card: Card) -> Listing? {
  // A card makes a listing just when it has both its pictures.
  claim (result is not none) == (card.front is not none and card.back is not none)
  claim if result is some(listing) {
    listing.stock == stock and card.front == listing.front and card.back == listing.back
  }

  Listing { stock, front: try card.front, back: try card.back }
}

pub fn Listing.card(self) -> Card { Card { front: @front, back: @back } }

// What a crop is called once it's in its card's folder.
fn picture_name(crop: Str, side: Side) -> Text { "{side.name}{names.extension(crop)}" }

pub fn picture_path(card_folder: Str, crop: Str, side: Side) -> Text {
  "{card_folder}/{picture_name(crop, side)}"
}

pub fn Listing.picture_names(self) -> List<Text> {
  [picture_name(@front, :front), picture_name(@back, :back)]
}

spec fn shares_nothing(a: Listing, b: Listing) -> Bool {
  a.stock != b.stock
    and a.front != b.front
    and a.front != b.back
    and a.back != b.front
    and a.back != b.back
}

pub type Ledger {
  pub readonly listings: List<Listing> = [],
  stock_numbers: Set<Text> = Set(),
  crops: Set<Text> = Set(),
}
  // No crop is used twice, and no stock number is filed twice.
  claim every listing in @listings { listing.front != listing.back }
  claim every i in 0..@listings.size, j in 0..i { shares_nothing(@listings[i], @listings[j]) }
  // The sets hold just what the listings do.
  claim every number: Text {
    @stock_numbers.has(number) == any each in @listings { each.stock == number }
  }
  claim every crop: Text {
    @crops.has(crop) == any each in @listings { each.front == crop or each.back == crop }
  }

pub fn Ledger.new() -> Ledger { Ledger {} }

pub fn Ledger.has(self, stock: Str) -> Bool {
  claim result == any each in @listings { each.stock == stock }

  @stock_numbers.has(stock)
}

pub fn Ledger.has_crop(self, crop: Str) -> Bool { @crops.has(crop) }

// Returns false if the listing would use a crop or a stock number twice.
pub fn Ledger.add(edit self, listing: Listing) -> Bool {
  claim result
    == (listing.front != listing.back
      and every each in old @listings { shares_nothing(listing, each) })
  claim @listings == if result { old @listings + [listing] } else { old @listings }

  is_used =
    @stock_numbers.has(listing.stock) or @crops.has(listing.front) or @crops.has(listing.back)
  if is_used or listing.front == listing.back { return false }
  @stock_numbers.add(listing.stock)
  @crops.add(listing.front)
  @crops.add(listing.back)
  @listings.push(listing)
  true
}

pub fn read_ledger(text: Str) -> Ledger {
  var ledger = Ledger()
  for row in ledger_files.read(text).rows {
    listing = row.listing else continue
    if not (names.is_stock_number(listing.stock)
        and names.is_crop(listing.front)
        and names.is_crop(listing.back)) {
      fail Mistake { origin: row.origin, message: "it needs a stock number, a front and a back" }
    }

    if not ledger.add(listing) {
      fail Mistake { origin: row.origin, message: "it uses a crop or a stock number twice" }
    }
  }

  ledger
}
