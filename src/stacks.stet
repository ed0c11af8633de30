// One side's scans, put in the stock list's order and seen from the front.
import ./batches { Batch, KnownPair }
import ./rescans
import ./sheets { Flip, Order, Scan, Side }

// How the collector got from the fronts to the backs.
pub data Turn { flip: Flip, order: Order }

pub fn all_turns() -> List<Turn> {
  claim every turn: Turn { result.has(turn) }

  Flip.all.flat_map(flip => Order.all.map(order => Turn { flip, order }))
}

// The faults that one side's scans may have.
pub data Faults { skips: Bool, repeats: Bool }

// Whether any known pair names a scan, and if so, whether one of them has a stock number.
pub type Naming = unnamed | loose | pinned

// A scan in a stack. `index` is its position among the batch's own scans of that side. A spare
// has no slot of its own in the stack, though a known pair may choose its pictures. A scan with
// several slots has a layer in each, and all but one of them are spare.
pub data Layer { index: Size, crops: List<Text>, pattern: Int, naming: Naming, may_be_spare: Bool }

// A layer of each stack, or none for a side that has no scan.
pub data Step { front: Size?, back: Size? }

pub const no_layers = Step { front: none, back: none }

pub fn Step.layer(self, side: Side) -> Size? {
  match side {
    :front => @front
    :back => @back
  }
}

pub fn Step.shares_layer_with(self, other: Step) -> Bool {
  Side.all.any(side => @layer(side) is not none and @layer(side) == other.layer(side))
}

pub type Stack {
  pub readonly layers: List<Layer>,
  pub readonly may_skip: Bool,
  may_repeat: Bool,
  // These count the crops before each layer, and before the end: all of them, and those that can't
  // be spare.
  crops_before: List<Int>,
  pub readonly needed_before: List<Int>,
}

pub fn of_fronts(batch: Batch, faults: Faults) -> Stack {
  stacked(layers_of(batch, :front, batch.fronts, faults), faults)
}

pub fn of_backs(batch: Batch, turn: Turn, faults: Faults) -> Stack {
  scans = batch.backs.map(scan => scan.seen_from_front(turn.flip))
  var layers = layers_of(batch, :back, scans, faults)
  if turn.order is :reversed { layers.reverse() }
  stacked(layers, faults)
}

// A spare isn't its sheet's first scan, so a like scan came before it. If a pair names the spare,
// then none names that first scan.
fn layers_of(batch: Batch, side: Side, scans: [Scan], faults: Faults) -> List<Layer> {
  known = batch.known_by_scan(side)
  var layers = List<Layer>(), seen = Set<Int>(), seen_unnamed = Set<Int>()
  for index, scan in scans {
    pattern = scan.pattern()
    naming = naming_by(known[index])
    has_first = if naming is :unnamed { seen.has(pattern) } else { seen_unnamed.has(pattern) }
    may_be_spare = faults.repeats and has_first
    layers.push(Layer { index, crops: scan.crops(), pattern, naming, may_be_spare })
    seen.add(pattern)
    if naming is :unnamed { seen_unnamed.add(pattern) }
  }

  for index in rescans.with_several_slots(batch, side) {
    edit layer = layers[index]
    layer.may_be_spare = true

    // The clues tie a loose pair to one layer, so the scan's other layers would be on no known
    // sheet. Ignoring the pair settles nothing, since the batch waits until the scan is pinned. It
    // only happens when a search for the pair to blame leaves the pin out.
    if layer.naming is :loose { layer.naming = :unnamed }
  }

  rescans.scan_in_each_slot(batch, side).map(index => layers[index])
}

fn naming_by(pairs: [KnownPair]) -> Naming {
  if pairs.is_empty() { return :unnamed }
  if pairs.all(pair => pair.place is none) { :loose } else { :pinned }
}

fn stacked(take layers: List<Layer>, faults: Faults) -> Stack {
  var crops_before: List<Int> = [0], needed_before: List<Int> = [0]
  for at, layer in layers {
    crops_before.push(crops_before[at] + layer.crops.size)
    needed_before.push(needed_before[at] + if layer.may_be_spare { 0 } else { layer.crops.size })
  }

  Stack { layers, may_skip: faults.skips, may_repeat: faults.repeats, crops_before, needed_before }
}

pub fn Stack.may_pass_over(self, at: Size) -> Bool {
  at < @layers.size and @layers[at].may_be_spare
}

// Whether the layer at `at` could be the first scan of the sheet whose pairs name the one at
// `named`.
pub fn Stack.may_be_first(self, at: Size, named: Size) -> Bool {
  first = @layers[at]
  rescan = @layers[named]
  is_earlier_and_alike = first.index < rescan.index and first.pattern == rescan.pattern
  first.index == rescan.index or (@may_repeat and first.naming is :unnamed and is_earlier_and_alike)
}

// Given layers in the order that they're reached, lists those worth trying as the first scan of a
// known sheet. Its cards are the same with any, and the nearest leaves open all that a further
// spare would. But a layer that can't be spare is a real choice, since otherwise another sheet uses
// it.
pub fn Stack.firsts_among(self, reached: [Size], named: Size?) -> List<Size?> {
  rescan = named else return [none]
  nearest = reached.first_where(at => @may_be_first(at, rescan)) else return []
  last = reached[reached.size - 1]
  is_choice = last != nearest and not @may_pass_over(last) and @may_be_first(last, rescan)
  if is_choice { [nearest, last] } else { [nearest] }
}

// Lists the layers that could be the last one used, nearest first, once the layers before `end`
// have brought the stock list as far as `place`.
pub fn Stack.reach_before(self, end: Size, place: Size, stock_size: Size) -> List<Size> {
  var reached = List<Size>()
  for at in reverse 0..end {
    if @place_bounds(at + 1, stock_size).1 < place { break }
    reached.push(at)
    if not @may_pass_over(at) { break }
  }

  reached
}

// Returns the lowest and highest place in the stock list that this stack alone allows, once the
// layers before `at` have been used or passed over.
pub fn Stack.place_bounds(self, at: Size, stock_size: Size) -> (Int, Int) {
  low = @needed_before[at]
  high = stock_size - (@needed_before[@layers.size] - low)
  if @may_skip { return (low, high) }
  crops_after = @crops_before[@layers.size] - @crops_before[at]
  (max(low, stock_size - crops_after), min(high, @crops_before[at]))
}
