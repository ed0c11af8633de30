// Gathers the known pairs into the sheets that they're on, under one way of turning a batch.
import ./batches { Batch }
import ./sheets { Side }
import ./stacks { Stack, Step }

// A sheet whose part of the stock list is known, with the layers that its pairs name. A card that's
// known to have no scans is a pin too.
pub data Pin { named: Step, start: Size, end: Size }

pub type Clues {
  // These are in the stock list's order, and don't overlap.
  pub readonly pins: List<Pin>,
  // The sheets that are only named by pairs with no stock number.
  pub readonly loose: List<Step>,
  sheet_of: Map<(Side, Size), Step>,
}

// Returns none if a pair's pockets don't line up, or the pairs contradict each other.
pub fn gather(batch: Batch, fronts: Stack, backs: Stack) -> Clues? {
  front_spots = spots(fronts)
  back_spots = spots(backs)
  var sheet_of = Map<(Side, Size), Step>(), found = Set<Pin>()
  for pair in batch.known {
    front = pair.card.front.map(crop => front_spots[crop])
    back = pair.card.back.map(crop => back_spots[crop])
    seat = front?.seat else back?.seat else Seat { pattern: 0, size: 1, nth: 0 }
    if back is some(spot) and spot.seat != seat { return none }

    named = Step { front: front?.layer, back: back?.layer }
    for side in Side.all {
      layer = named.layer(side) else continue
      if sheet_of.get_or_insert((side, layer), named) != named { return none }
    }

    place = pair.place else continue
    start = try Size.of(place - seat.nth)
    found.add(Pin { named, start, end: start + seat.size })
  }

  pins = found.keys().sorted_by(pin => pin.start)
  if not can_all_be_laid(pins, batch.stock.size) { return none }
  loose = Set.of(sheet_of.values()).difference(Set.of(pins.map(pin => pin.named)))
  Clues { pins, loose: loose.keys(), sheet_of }
}

// A crop is the `nth` of its sheet's `size` cards. A card's two crops have the same seat.
data Seat { pattern: Int, size: Size, nth: Size }
data Spot { layer: Size, seat: Seat }

fn spots(stack: Stack) -> Map<Text, Spot> {
  var found = Map<Text, Spot>()
  for at, layer in stack.layers {
    for nth, crop in layer.crops {
      seat = Seat { pattern: layer.pattern, size: layer.crops.size, nth }
      found[crop] = Spot { layer: at, seat }
    }
  }

  found
}

// No two sheets share a stock number, and no sheet is in two places.
fn can_all_be_laid(pins: [Pin], stock_size: Size) -> Bool {
  var laid = Set<Step>(), end: Size = 0
  for pin in pins {
    if pin.start < end or laid.has(pin.named) { return false }
    if pin.named != stacks.no_layers { laid.add(pin.named) }
    end = pin.end
  }

  end <= stock_size
}

// Given a layer that's named, returns both the layers that its pairs name.
pub fn Clues.sheet_with(self, side: Side, layer: Size) -> Step {
  @sheet_of.get((side, layer)) else panic("a named layer is on a known sheet")
}

// Counts the pins that are over by this place in the stock list.
pub fn Clues.pins_before(self, place: Size) -> Size {
  @pins.partition_point(pin => pin.end <= place)
}
