// Lists every arrangement of a small batch by brute force, with none of the program's logic.
import ./batches { Batch, Card }
import ./search { Allowed }
import ./sheets { Scan }
import ./stacks { Turn }

pub fn arrangements(batch: Batch, turn: Turn, allowed: Allowed) -> List<List<Card>> {
  named: List<Text> =
    batch.known.flat_map(pair => [pair.card.front else "", pair.card.back else ""])
  var found = Set<List<Card>>()
  for fronts in without_spares(batch.fronts, named, allowed.fronts.repeats) {
    for kept in without_spares(batch.backs, named, allowed.backs.repeats) {
      var backs = kept.map(scan => turned(scan, turn))
      if turn.order is :reversed { backs.reverse() }
      lay_out(batch, allowed, fronts, backs, [], edit found)
    }
  }

  found.keys()
}

fn turned(scan: Scan, turn: Turn) -> Scan {
  var rows = scan.pockets.chunks(3).map(row => copy row)
  match turn.flip {
    :sideways => for edit row in rows { row.reverse() }
    :end_over_end => rows.reverse()
  }

  var result = copy scan
  for pocket in 0..9 { result.pockets[pocket] = rows[pocket / 3][pocket % 3] }
  result
}

fn is_alike(a: Scan, b: Scan) -> Bool {
  every pocket in 0..9 { (a.pockets[pocket] is none) == (b.pockets[pocket] is none) }
}

fn crops_of(scan: Scan) -> List<Text> { scan.pockets.filter_map(crop => crop) }

fn is_named(scan: Scan, named: [Text]) -> Bool { crops_of(scan).any(crop => named.has(crop)) }

// Every way to leave out scans that could be repeats.
fn without_spares(scans: [Scan], named: [Text], may_repeat: Bool) -> List<List<Scan>> {
  var ways: List<List<Scan>> = [[]]
  for at, scan in scans {
    has_original = any other in 0..scans.size {
      is_alike(scans[other], scan) and (other < at or is_named(scans[other], named))
    }

    kept = ways.map(way => way + [scan])
    ways = if may_repeat and has_original and not is_named(scan, named) {
      ways + kept
    } else {
      kept
    }
  }

  ways
}

fn lay_out(
  batch: Batch,
  allowed: Allowed,
  fronts: [Scan],
  backs: [Scan],
  cards: [Card],
  edit found: Set<List<Card>>,
) {
  room = batch.stock.size - cards.size
  if [fronts, backs].any(scans => scans.sum(scan => crops_of(scan).size) > room) { return }
  if room == 0 {
    is_as_known = batch.known.all(pair => {
      if pair.place is some(place) { cards[place] == pair.card } else { cards.has(pair.card) }
    })

    if is_as_known { found.add(copy cards) }
    return
  }

  if fronts.first() is some(front) and backs.first() is some(back) and is_alike(front, back) {
    var sheet = List<Card>()
    for at, crop in crops_of(front) { sheet.push(Card { front: crop, back: crops_of(back)[at] }) }
    lay_out(batch, allowed, fronts[1..], backs[1..], cards + sheet, edit found)
  }

  if allowed.backs.skips and fronts.first() is some(front) {
    sheet = crops_of(front).map(crop => Card { front: crop, back: none })
    lay_out(batch, allowed, fronts[1..], backs, cards + sheet, edit found)
  }

  if allowed.fronts.skips and backs.first() is some(back) {
    sheet = crops_of(back).map(crop => Card { front: none, back: crop })
    lay_out(batch, allowed, fronts, backs[1..], cards + sheet, edit found)
  }

  if allowed.fronts.skips and allowed.backs.skips {
    lay_out(batch, allowed, fronts, backs, cards + [Card { front: none, back: none }], edit found)
  }
}
