// The rows of the collector's three lists, whether or not they agree with each other.
import csv
import ./batches { Card }
import ./listings { Ledger }
import ./names
import ./sheets { ScanNumber, Side }
import ./tables { Table }

pub const stock_file = "stock.csv"
pub const crops_file = "crops.csv"
pub const pairs_file = "pairs.csv"

type RowOrColumn = Int where 1 <= it <= 3, "has to be 1, 2 or 3"

pub data StockRow { stock: Text, batch: Text, title: Text = "" }

pub data CropRow {
  crop: Text,
  batch: Text,
  side: Side,
  scan: ScanNumber,
  row: RowOrColumn,
  column: RowOrColumn,
}

pub data PairRow { stock: Text, front: Text, back: Text }

StockRow is csv.Csv
CropRow is csv.Csv
PairRow is csv.Csv

pub fn PairRow.card(self) -> Card {
  Card { front: crop_or_none(@front), back: crop_or_none(@back) }
}

fn crop_or_none(cell: Str) -> Text? {
  if cell == names.no_scan { none } else { Text(cell) }
}

pub data Lists { stock: Table<StockRow>, crops: Table<CropRow>, pairs: Table<PairRow> }

pub fn parse(stock: Str, crops: Str, pairs: Str) -> Lists {
  Lists {
    stock: tables.parse<StockRow>(stock_file, stock, optional: ["title"]),
    crops: tables.parse<CropRow>(crops_file, crops),
    pairs: tables.parse<PairRow>(pairs_file, pairs),
  }
}

// Says, for each of the ledger's cards, whether the lists still have any of its three names.
pub fn Lists.still_listed(self, ledger: Ledger) -> List<Bool> {
  numbers = Set.of(@stock.rows().map(row => row.cells.stock[..]))
  crops = Set.of(@crops.rows().map(row => row.cells.crop[..]))
  ledger.listings.map(
    card => numbers.has(card.stock) or crops.has(card.front) or crops.has(card.back)
  )
}
