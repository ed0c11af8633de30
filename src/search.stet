// Finds the arrangements of a batch under one way of turning it.
//
// An arrangement goes through the stock list and both stacks in order. Each step lays a sheet,
// which has a front scan, a back scan or both, or leaves one card unscanned. It may pass over spare
// scans on the way. There can be exponentially many arrangements, so we work out backward which
// positions can still be finished, and then walk forward to the first arrangement and the last.
// There's only one if those two are the same.
//
// A step's layers are its sheet's first scans. A known pair may choose a later scan's pictures.
import ./batches { Batch, Card, unscanned }
import ./clues { Clues, Pin }
import ./sheets { Scan, Side }
import ./stacks { Faults, Stack, Step, Turn }

pub data Allowed { fronts: Faults, backs: Faults }

// A sheet's scans, as indexes into the batch's, and the part of the stock list that it holds. Its
// pictures come from `front` and `back`, and its first scans give it its slots in the stacks.
pub data Sheet {
  front: Size?,
  back: Size?,
  first_front: Size?,
  first_back: Size?,
  start: Size,
  size: Size,
}

pub fn Sheet.scan(self, side: Side) -> Size? {
  match side {
    :front => @front
    :back => @back
  }
}

pub fn Sheet.first_scan(self, side: Side) -> Size? {
  match side {
    :front => @first_front
    :back => @first_back
  }
}

// There's a card for each stock number. A scan that's on none of the sheets is a repeat.
pub data Arrangement { turn: Turn, cards: List<Card>, sheets: List<Sheet> }

pub fn Arrangement.cards_on(self, sheet: Sheet) -> List<Card> {
  @cards[sheet.start..sheet.start + sheet.size]
}

// Lists the indexes of the scans that the sheets use, in the stock list's order.
pub fn Arrangement.used_scans(self, side: Side) -> List<Size> {
  @sheets.filter_map(sheet => sheet.scan(side))
}

pub fn Arrangement.unused_scans(self, batch: Batch, side: Side) -> List<Scan> {
  used = Set.of(@used_scans(side))
  var unused = List<Scan>()
  for index, scan in batch.scans(side) {
    if not used.has(index) { unused.push(scan) }
  }

  unused
}

// Whether the known pairs agree with each other, and with this way of turning the sheets.
pub fn pairs_line_up(batch: Batch, turn: Turn, allowed: Allowed) -> Bool {
  fronts = stacks.of_fronts(batch, allowed.fronts)
  clues.gather(batch, fronts, stacks.of_backs(batch, turn, allowed.backs)) is not none
}

// Returns the first and last arrangements that fit, or nothing if none does. If a pair with no
// stock number could be naming a rescan, two that differ needn't agree with that pair.
pub fn extremes(batch: Batch, turn: Turn, allowed: Allowed) -> List<Arrangement> {
  fronts = stacks.of_fronts(batch, allowed.fronts)
  backs = stacks.of_backs(batch, turn, allowed.backs)
  known = clues.gather(batch, fronts, backs) else return []
  var search = Search { turn, fronts, backs, known, stock_size: batch.stock.size }
  search.find_finishes()
  if not search.can_finish(beginning) { return [] }

  var first = search.walk(:first), last = search.walk(:last)
  if give_same_cards(first, last) {
    search.place_loose_sheets(edit first, :first)
    search.place_loose_sheets(edit last, :last)
    used = Set.of(first.map(laid => laid.used))
    if give_same_cards(first, last) and not search.known.loose.all(named => used.has(named)) {
      return []
    }
  }

  [search.arrangement_of(first), search.arrangement_of(last)]
}

// The next layer of each stack, and the next place in the stock list.
data Position { front: Size, back: Size, place: Size }

const beginning = Position { front: 0, back: 0, place: 0 }

// The positions of one stretch only differ by spare layers, and by cards that may be left
// unscanned. So if the batch can be finished from one, it can from any that's no further on.
data Stretch { needed_fronts: Int, needed_backs: Int, part_of_stock: Size }

// The layers whose crops are the cards from `start` on, and those of that sheet's first scans.
data Laid { used: Step, firsts: Step, start: Size }

fn give_same_cards(a: [Laid], b: [Laid]) -> Bool {
  a.map(laid => (laid.used, laid.start)) == b.map(laid => (laid.used, laid.start))
}

type End = first | last

type Search {
  turn: Turn,
  fronts: Stack,
  backs: Stack,
  known: Clues,
  stock_size: Size,
  // For each stretch, the furthest positions from which the batch can be finished.
  finishes: Map<Stretch, List<Position>> = Map(),
}

fn Search.stack(self, side: Side) -> read Stack {
  match side {
    :front => @fronts
    :back => @backs
  }
}

// Whether cards may be missing from both sides' scans.
fn Search.allows_gaps(self) -> Bool { @fronts.may_skip and @backs.may_skip }

fn Search.stretch_of(self, at: Position) -> Stretch {
  Stretch {
    needed_fronts: @fronts.needed_before[at.front],
    needed_backs: @backs.needed_before[at.back],
    part_of_stock: if @allows_gaps() { @known.pins_before(at.place) } else { at.place },
  }
}

fn Search.can_finish(self, at: Position) -> Bool {
  furthest = @finishes.get(@stretch_of(at)) else return false
  furthest.any(
    other => at.front <= other.front and at.back <= other.back and at.place <= other.place
  )
}

// The rules for one step

fn Search.size_of(self, step: Step) -> Size {
  if step.front is some(front) { return @fronts.layers[front].crops.size }
  if step.back is some(back) { @backs.layers[back].crops.size } else { 1 }
}

// Two scans are of one sheet only if their empty pockets line up, and a sheet only lacks a scan if
// that side may have skips.
fn Search.scans_match(self, step: Step) -> Bool {
  if step.front is some(front) and step.back is some(back) {
    return @fronts.layers[front].pattern == @backs.layers[back].pattern
  }

  (step.front is not none or @fronts.may_skip) and (step.back is not none or @backs.may_skip)
}

// Whether these could be the first scans of the sheet whose pairs name those layers.
fn Search.may_be_first(self, step: Step, named: Step) -> Bool {
  Side.all.all(side => {
    (some(at), some(rescan)) =
      (step.layer(side), named.layer(side)) else return step.layer(side) == named.layer(side)
    @stack(side).may_be_first(at, rescan)
  })
}

// Returns the first pin that holds any of these stock numbers.
fn Search.pin_within(self, start: Size, size: Size) -> Pin? {
  pin = try @known.pins.get(@known.pins_before(start))
  if pin.start < start + size { pin } else { none }
}

// Whether the step can be taken at this place, and agrees with the known pairs.
fn Search.can_lay(self, step: Step, start: Size) -> Bool {
  if not @scans_match(step) { return false }
  if @pin_within(start, @size_of(step)) is some(pin) {
    return pin.start == start and @may_be_first(step, pin.named)
  }

  Side.all.all(side => {
    layer = step.layer(side) else return true
    match @stack(side).layers[layer].naming {
      :unnamed => true
      :loose => @may_be_first(step, @known.sheet_with(side, layer))
      :pinned => false
    }
  })
}

// Working backward

fn Search.find_finishes(edit self) {
  var pending = List.filled(@stock_size + 1, List<Position>())
  pending[@stock_size].push(Position {
    front: @fronts.layers.size,
    back: @backs.layers.size,
    place: @stock_size,
  })

  // Further positions come first, so none is kept that another already stands for.
  for place in reverse 0..=@stock_size {
    var found = replace(edit pending[place], [])
    found.sort_by(at => (-at.front, -at.back))
    for at in found {
      if not @is_in_bounds(at) or @can_finish(at) { continue }
      @finishes.get_or_insert(@stretch_of(at), []).push(at)
      for before in @positions_before(at) { pending[before.place].push(before) }
    }
  }
}

fn Search.is_in_bounds(self, at: Position) -> Bool {
  (front_low, front_high) = @fronts.place_bounds(at.front, @stock_size)
  (back_low, back_high) = @backs.place_bounds(at.back, @stock_size)
  max(front_low, back_low) <= at.place <= min(front_high, back_high)
}

// Lists the furthest positions from which one step leads to this one.
fn Search.positions_before(self, at: Position) -> List<Position> {
  pin = @known.pins.get(@known.pins_before(at.place) - 1)
  var found = List<Position>()
  for step in @steps_before(at, pin) {
    latest = Size.of(at.place - @size_of(step)) else continue
    before = Position {
      front: step.front else at.front,
      back: step.back else at.back,
      place: latest,
    }

    if @can_lay(step, latest) { found.push(before) }

    // The cards after the last pin may all be unscanned.
    if @allows_gaps() and pin is some(last) and last.start < latest and @can_lay(step, last.start) {
      found.push(Position { ..before, place: last.start })
    }
  }

  found
}

// Lists the steps that might lead here, less any that a nearer one stands for. `pin` is the last
// one before this position.
fn Search.steps_before(self, at: Position, pin: Pin?) -> List<Step> {
  fronts = @fronts.reach_before(at.front, at.place, @stock_size)
  backs = @backs.reach_before(at.back, at.place, @stock_size)
  var known = Set<Step>()
  if pin is some(last) { known.add(last.named) }
  var steps = combinations(
    @unnamed_choices(:front, fronts, edit known),
    @unnamed_choices(:back, backs, edit known),
  )

  for named in known {
    steps.append(
      combinations(
        @fronts.firsts_among(fronts, named.front),
        @backs.firsts_among(backs, named.back),
      )
    )
  }

  steps
}

// Lists none for a skip, and the unnamed layers that are worth trying. A spare isn't, if a nearer
// unnamed layer is like it. If a loose layer is worth trying, its sheet is added to `known`.
fn Search.unnamed_choices(self, side: Side, reached: [Size], edit known: Set<Step>) -> List<Size?> {
  var found: List<Size?> = [none], patterns = Set<Int>()
  for at in reached {
    layer = @stack(side).layers[at]
    if layer.naming is :pinned or (layer.may_be_spare and patterns.has(layer.pattern)) { continue }
    if layer.naming is :loose {
      known.add(@known.sheet_with(side, at))
    } else {
      found.push(at)
      patterns.add(layer.pattern)
    }
  }

  found
}

fn combinations(fronts: [Size?], backs: [Size?]) -> List<Step> {
  fronts.flat_map(front => backs.map(back => Step { front, back }))
}

// Walking forward

fn Search.walk(self, end: End) -> List<Laid> {
  var laid = List<Laid>(), at = beginning
  while at.place < @stock_size {
    step = @next_step(at, end)
    used = @pin_within(at.place, 1)?.named else step
    if used != stacks.no_layers { laid.push(Laid { used, firsts: step, start: at.place }) }
    at = @after(at, step)
  }

  laid
}

fn Search.after(self, at: Position, step: Step) -> Position {
  Position {
    front: if step.front is some(front) { front + 1 } else { at.front },
    back: if step.back is some(back) { back + 1 } else { at.back },
    place: at.place + @size_of(step),
  }
}

// Spare scans are only passed over on the way to one that's used. So different steps always lead to
// different cards, which is what lets the two ends of the order stand for every arrangement.
fn Search.next_step(self, at: Position, end: End) -> Step {
  fronts = @choices(:front, at, end)
  backs = @choices(:back, at, end)
  for front in fronts {
    for back in backs {
      step = Step { front, back }
      if @can_lay(step, at.place) and @can_finish(@after(at, step)) { return step }
    }
  }

  panic("a position that can be finished has a step")
}

// Lists the layers that could be used next, and none for a skip, in the order to try them.
fn Search.choices(self, side: Side, from: Position, end: End) -> List<Size?> {
  stack = @stack(side)
  var reached = List<Size>()
  for at in (if side is :front { from.front } else { from.back })..stack.layers.size {
    passed = if side is :front {
      Position { ..from, front: at }
    } else {
      Position { ..from, back: at }
    }

    if not @can_finish(passed) { break }
    reached.push(at)
    if not stack.may_pass_over(at) { break }
  }

  var found = match @pin_within(from.place, 1) {
    some(pin) => stack.firsts_among(reached, pin.named.layer(side))
    none => reached.map(at => some(at)) + [none]
  }

  if end is :last { found.reverse() }
  found
}

// A walk shows a loose sheet by its first scans, and can't tell which it is if both its named scans
// were passed over. This gives its pictures to the first or last sheet that it could be.
fn Search.place_loose_sheets(self, edit laid: List<Laid>, end: End) {
  for named in @known.loose {
    var able = List.filled_by(laid.size, at => at).filter(at => @may_be_first(laid[at].used, named))
    holders = able.filter(at => laid[at].used.shares_layer_with(named))
    if not holders.is_empty() { able = holders }
    if end is :last { able.reverse() }
    if able.first() is some(at) { laid[at].used = named }
  }
}

fn Search.arrangement_of(self, laid: [Laid]) -> Arrangement {
  var cards = List.filled(@stock_size, unscanned), found = List<Sheet>()
  for Laid { used, firsts, start } in laid {
    size = @size_of(used)
    for nth in 0..size {
      cards[start + nth] = Card {
        front: used.front.map(front => Text(@fronts.layers[front].crops[nth])),
        back: used.back.map(back => Text(@backs.layers[back].crops[nth])),
      }
    }

    found.push(Sheet {
      front: used.front.map(front => @fronts.layers[front].index),
      back: used.back.map(back => @backs.layers[back].index),
      first_front: firsts.front.map(front => @fronts.layers[front].index),
      first_back: firsts.back.map(back => @backs.layers[back].index),
      start,
      size,
    })
  }

  Arrangement { turn: @turn, cards, sheets: found }
}
