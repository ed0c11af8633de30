// Lists every arrangement of a small batch by brute force, with none of the program's logic.
import ./batches { Batch, Card, KnownPair }
import ./search { Allowed }
import ./sheets { Scan }
import ./stacks { Turn }

pub fn arrangements(batch: Batch, turn: Turn, allowed: Allowed) -> List<List<Card>> {
  named = crops_in(batch.known)
  var found = Set<List<Card>>()
  for fronts in stacks_of(batch.fronts, named, allowed.fronts.repeats) {
    for kept in stacks_of(batch.backs, named, allowed.backs.repeats) {
      var backs = kept.map(scan => turned(scan, turn))
      if turn.order is :reversed { backs.reverse() }
      lay_out(batch, allowed, fronts, backs, [], edit found)
    }
  }

  found.keys()
}

fn turned(scan: Scan, turn: Turn) -> Scan {
  var rows = scan.pockets.chunks(3).map(row => copy row)
  match turn.flip {
    :sideways => for edit row in rows { row.reverse() }
    :end_over_end => rows.reverse()
  }

  var result = copy scan
  for pocket in 0..9 { result.pockets[pocket] = rows[pocket / 3][pocket % 3] }
  result
}

fn is_alike(a: Scan, b: Scan) -> Bool {
  every pocket in 0..9 { (a.pockets[pocket] is none) == (b.pockets[pocket] is none) }
}

fn crops_of(scan: Scan) -> List<Text> { scan.pockets.filter_map(crop => crop) }

fn is_named(scan: Scan, named: [Text]) -> Bool { crops_of(scan).any(crop => named.has(crop)) }

fn crops_in(pairs: [KnownPair]) -> List<Text> {
  pairs.flat_map(pair => [pair.card.front else "", pair.card.back else ""])
}

// Every stack of sheets that could have given these scans, with the scan that each sheet uses. A
// scan is of the next sheet, or of one that has been scanned already.
fn stacks_of(scans: [Scan], named: [Text], may_repeat: Bool) -> List<List<Scan>> {
  var ways: List<List<Scan>> = [[]]
  for scan in scans {
    var longer = Set<List<Scan>>()
    for way in ways {
      longer.add(way + [scan])
      for at, used in way {
        if not may_repeat or not is_alike(used, scan) { continue }
        if is_named(used, named) and is_named(scan, named) { continue }
        var again = copy way
        if is_named(scan, named) { again[at] = scan }
        longer.add(again)
      }
    }

    ways = longer.keys()
  }

  ways
}

// Whether a scan that's only named by pairs with no stock number could be a rescan.
pub fn has_unnumbered_rescan(batch: Batch, allowed: Allowed) -> Bool {
  named = crops_in(batch.known)
  numbered = crops_in(batch.known.filter(pair => pair.place is not none))
  sides = [(batch.fronts, allowed.fronts.repeats), (batch.backs, allowed.backs.repeats)]
  sides.any(((scans, may_repeat)) => {
    may_repeat and any at in 0..scans.size {
      is_named(scans[at], named)
        and not is_named(scans[at], numbered)
        and scans[..at].any(first => is_alike(first, scans[at]) and not is_named(first, named))
    }
  })
}

fn lay_out(
  batch: Batch,
  allowed: Allowed,
  fronts: [Scan],
  backs: [Scan],
  cards: [Card],
  edit found: Set<List<Card>>,
) {
  room = batch.stock.size - cards.size
  if [fronts, backs].any(scans => scans.sum(scan => crops_of(scan).size) > room) { return }
  if room == 0 {
    is_as_known = batch.known.all(pair => {
      if pair.place is some(place) { cards[place] == pair.card } else { cards.has(pair.card) }
    })

    if is_as_known { found.add(copy cards) }
    return
  }

  if fronts.first() is some(front) and backs.first() is some(back) and is_alike(front, back) {
    var sheet = List<Card>()
    for at, crop in crops_of(front) { sheet.push(Card { front: crop, back: crops_of(back)[at] }) }
    lay_out(batch, allowed, fronts[1..], backs[1..], cards + sheet, edit found)
  }

  if allowed.backs.skips and fronts.first() is some(front) {
    sheet = crops_of(front).map(crop => Card { front: crop, back: none })
    lay_out(batch, allowed, fronts[1..], backs, cards + sheet, edit found)
  }

  if allowed.fronts.skips and backs.first() is some(back) {
    sheet = crops_of(back).map(crop => Card { front: none, back: crop })
    lay_out(batch, allowed, fronts, backs[1..], cards + sheet, edit found)
  }

  if allowed.fronts.skips and allowed.backs.skips {
    lay_out(batch, allowed, fronts, backs, cards + [Card { front: none, back: none }], edit found)
  }
}
