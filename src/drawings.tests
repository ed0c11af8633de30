// Lets a test draw a batch in a line or two.
import ./batches { Batch, Card, KnownPair, StockItem }
import ./sheets { Scan }

// Each word is a scan, as nine characters in reading order. A letter names a crop, and a dot is an
// empty pocket. Slashes between rows are ignored.
pub fn scans(drawing: Str) -> List<Scan> {
  var drawn = List<Scan>()
  for word in drawing.words() {
    var scan = Scan { number: sheets.ScanNumber.units(1000 * (drawn.size + 1)), pockets: [none; 9] }
    for pocket, letter in word.replace("/", "").char_list() {
      if letter != '.' { scan.pockets[pocket] = "{letter}" }
    }

    drawn.push(scan)
  }

  drawn
}

// Each known pair is a word such as `2aA`: the place in the stock list or `?`, and then the front
// and the back, either of which may be `-`.
pub fn batch(stock_size: Size, fronts: Str, backs: Str, known: Str = "") -> Batch {
  Batch {
    name: "box",
    stock: List.filled_by(stock_size, place => StockItem { number: "S{place}" }),
    fronts: scans(fronts),
    backs: scans(backs),
    known: known.words().map(word => known_pair(word)),
  }
}

fn known_pair(word: Str) -> KnownPair {
  at = word.size - 2
  place = if word[..at].to_int() is some(number) { Size.of(number) } else { none }
  card = Card { front: crop(word[at..at + 1]), back: crop(word[at + 1..]) }
  KnownPair { place, card, origin: word }
}

fn crop(letter: Str) -> Text? {
  if letter == "-" { none } else { Text(letter) }
}

// Writes each card as its front and its back, with `-` for a side that has no scan.
pub fn spelled(cards: [Card]) -> Text {
  cards.map(card => "{card.front else "-"}{card.back else "-"}").join(" ")
}
