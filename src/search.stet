// Finds the arrangements of a batch under one way of turning it.
//
// An arrangement goes through the stock list and both stacks in order. Each step lays a sheet,
// which has a front scan, a back scan or both, or leaves one card unscanned. It may pass over spare
// scans on the way. There can be exponentially many arrangements, so we work out backward which
// positions can still be finished, and then walk forward to the first arrangement and the last.
// There's only one if those two are the same.
import ./batches { Batch, Card, KnownPair }
import ./sheets { Side }
import ./stacks { Faults, Stack, Step, Turn }

pub data Allowed { fronts: Faults, backs: Faults }

// A sheet's scans, as indexes into the batch's, and the part of the stock list that it holds.
pub data Sheet { front: Size?, back: Size?, start: Size, size: Size }

pub fn Sheet.scan(self, side: Side) -> Size? {
  match side {
    :front => @front
    :back => @back
  }
}

// There's a card for each stock number. A scan that's on none of the sheets is a repeat.
pub data Arrangement { turn: Turn, cards: List<Card>, sheets: List<Sheet> }

// Returns the first and last arrangements that fit, or nothing if none does.
pub fn extremes(batch: Batch, turn: Turn, allowed: Allowed) -> List<Arrangement> {
  unscanned_pairs = batch.known.filter(pair => pair.card == unscanned)
  var search = Search {
    turn,
    fronts: stacks.of_fronts(batch, allowed.fronts),
    backs: stacks.of_backs(batch, turn, allowed.backs),
    stock_size: batch.stock.size,
    unscanned_places: Set.of(unscanned_pairs.filter_map(pair => pair.place)),
  }

  if not search.unscanned_places.is_empty() and not search.allows_gaps() { return [] }
  search.find_finishes()
  if not search.can_finish(Position { front: 0, back: 0 }, 0) { return [] }
  [search.walk(:first), search.walk(:last)]
}

const unscanned = Card { front: none, back: none }

// The next layer of each stack.
data Position { front: Size, back: Size }

type End = first | last

type Search {
  turn: Turn,
  fronts: Stack,
  backs: Stack,
  stock_size: Size,
  unscanned_places: Set<Size>,
  // For each position, the places in the stock list from which the batch can be finished, sorted.
  // If gaps are allowed, any earlier place will do as well, so only the latest is kept.
  finishes: Map<Position, List<Int>> = Map(),
}

// Whether cards may be missing from both sides' scans.
fn Search.allows_gaps(self) -> Bool { @fronts.may_skip and @backs.may_skip }

fn Position.after(self, step: Step) -> Position {
  Position {
    front: if step.front is some(front) { front + 1 } else { @front },
    back: if step.back is some(back) { back + 1 } else { @back },
  }
}

// The rules for one step

fn Search.size_of(self, step: Step) -> Size {
  if step.front is some(front) { return @fronts.layers[front].crops.size }
  if step.back is some(back) { @backs.layers[back].crops.size } else { 1 }
}

fn Search.cards_of(self, step: Step) -> List<Card> {
  List.filled_by(@size_of(step), nth => Card {
    front: step.front.map(front => Text(@fronts.layers[front].crops[nth])),
    back: step.back.map(back => Text(@backs.layers[back].crops[nth])),
  })
}

// Two scans are of one sheet only if their empty pockets line up, and a sheet only lacks a scan if
// that side may have skips.
fn Search.scans_match(self, step: Step) -> Bool {
  if step.front is some(front) and step.back is some(back) {
    return @fronts.layers[front].pattern == @backs.layers[back].pattern
  }

  (step.front is not none or @fronts.may_skip) and (step.back is not none or @backs.may_skip)
}

// The known pairs that name a crop of the step's scans.
fn Search.known_on(self, step: Step) -> List<KnownPair> {
  var known = List<KnownPair>()
  if step.front is some(front) { known.extend(@fronts.layers[front].known) }
  if step.back is some(back) { known.extend(@backs.layers[back].known) }
  known
}

// Returns the latest place, up to `limit`, at which the step agrees with the known pairs.
fn Search.latest_start(self, step: Step, limit: Int) -> Int? {
  if not @scans_match(step) { return none }
  var pinned: Int? = none
  for pair in @known_on(step) {
    nth = try @cards_of(step).find(pair.card)
    place = pair.place else continue
    if pinned is not none and pinned != place - nth { return none }
    pinned = place - nth
  }

  if pinned is some(start) {
    return if 0 <= start <= limit and not @covers_unscanned(step, start) { start } else { none }
  }

  for start in reverse 0..=limit {
    if not @covers_unscanned(step, start) { return start }
  }

  none
}

// Whether the step gives a picture to a card that's known to have none.
fn Search.covers_unscanned(self, step: Step, start: Size) -> Bool {
  if step.front is none and step.back is none { return false }
  any place in start..start + @size_of(step) { @unscanned_places.has(place) }
}

// Working backward

fn Search.find_finishes(edit self) {
  for front in reverse 0..=@fronts.layers.size {
    (front_low, front_high) = @fronts.place_bounds(front, @stock_size)
    if front_low > front_high { return }
    for back in reverse 0..=@backs.layers.size {
      (back_low, back_high) = @backs.place_bounds(back, @stock_size)
      low = max(front_low, back_low)
      high = min(front_high, back_high)
      if low > high { continue }

      at = Position { front, back }
      var places = @finishes_from(at).filter(place => low <= place <= high)
      places.sort()
      places.dedup()
      if @allows_gaps() { places = copy places.last_items(1) }
      if not places.is_empty() { @finishes[at] = places }
    }
  }
}

// Works out a position's places from those of the positions that follow it.
fn Search.finishes_from(self, at: Position) -> List<Int> {
  has_front = at.front < @fronts.layers.size
  has_back = at.back < @backs.layers.size
  if not has_front and not has_back { return [@stock_size] }

  front_alone = Step { front: at.front, back: none }
  back_alone = Step { front: none, back: at.back }
  var places = List<Int>()
  if has_front and has_back {
    @add_starts(edit places, at, Step { front: at.front, back: at.back })
  }

  if has_front { @add_starts(edit places, at, front_alone) }
  if has_back { @add_starts(edit places, at, back_alone) }
  if @fronts.may_pass_over(at.front) { places.extend(@finishes_at(at.after(front_alone))) }
  if @backs.may_pass_over(at.back) { places.extend(@finishes_at(at.after(back_alone))) }
  places
}

// Adds the places at which the step can start, if the batch is to be finished after it.
fn Search.add_starts(self, edit places: List<Int>, at: Position, step: Step) {
  for next in @finishes_at(at.after(step)) {
    limit = next - @size_of(step)
    start = @latest_start(step, limit) else continue
    if start == limit or @allows_gaps() { places.push(start) }
  }
}

fn Search.finishes_at(self, at: Position) -> [Int] { @finishes.get(at) else [] }

fn Search.can_finish(self, at: Position, place: Int) -> Bool {
  places = @finishes_at(at)
  if @allows_gaps() { places.any(latest => place <= latest) } else { places.has(place) }
}

// Walking forward

fn Search.walk(self, end: End) -> Arrangement {
  var cards = List<Card>(), laid = List<Sheet>(), at = Position { front: 0, back: 0 }
  while cards.size < @stock_size {
    step = @next_step(at, cards.size, end)
    if step.front is not none or step.back is not none {
      laid.push(Sheet {
        front: step.front.map(front => @fronts.layers[front].index),
        back: step.back.map(back => @backs.layers[back].index),
        start: cards.size,
        size: @size_of(step),
      })
    }

    cards.append(@cards_of(step))
    at = at.after(step)
  }

  Arrangement { turn: @turn, cards, sheets: laid }
}

// Spare scans are only passed over on the way to one that's used. So different steps always give
// different cards, which is what lets the two ends of the order stand for every arrangement.
fn Search.next_step(self, at: Position, place: Size, end: End) -> Step {
  fronts = choices(@fronts, at.front, end, front => @can_finish(Position { ..at, front }, place))
  backs = choices(@backs, at.back, end, back => @can_finish(Position { ..at, back }, place))
  for front in fronts {
    for back in backs {
      step = Step { front, back }
      if @can_finish(at.after(step), place + @size_of(step))
          and @latest_start(step, place) == place {
        return step
      }
    }
  }

  panic("a position that can be finished has a step")
}

// Lists the layers that could be used next, and none for a skip, in the order to try them.
fn choices(stack: Stack, from: Size, end: End, can_finish: fn(Size) -> Bool) -> List<Size?> {
  var found = List<Size?>()
  for at in from..stack.layers.size {
    if not can_finish(at) { break }
    found.push(at)
    if not stack.may_pass_over(at) { break }
  }

  found.push(none)
  if end is :last { found.reverse() }
  found
}
