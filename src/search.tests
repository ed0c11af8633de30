import random
import ./audit
import ./batches { KnownPair }
import ./collector { Care }
import ./model
import ./drawings { batch, spelled }

const faultless = Faults { skips: false, repeats: false }
const skips = Faults { skips: true, repeats: false }
const repeats = Faults { skips: false, repeats: true }

// Spells the first and last arrangements, for sheets that were turned sideways and kept in order.
fn ends(drawn: Batch, fronts: Faults, backs: Faults) -> List<Text> {
  turn = Turn { flip: :sideways, order: :same }
  extremes(drawn, turn, Allowed { fronts, backs }).map(found => spelled(found.cards))
}

test "empty pockets have to line up" {
  expect ends(batch(2, "ab./.../...", ".BA/.../..."), faultless, faultless) == ["aA bB", "aA bB"]
  expect ends(batch(2, "ab./.../...", "AB./.../..."), faultless, faultless) == []
}

test "a skipped back could be at either end, until a known pair says where" {
  fronts = "a../.../... b../.../... c../.../..."
  backs = "..X/.../... ..Y/.../..."
  expect ends(batch(3, fronts, backs), faultless, skips) == ["aX bY c-", "a- bX cY"]
  expect ends(batch(3, fronts, backs, "1b-"), faultless, skips) == ["aX b- cY", "aX b- cY"]
  expect ends(batch(3, fronts, backs, "?bY"), faultless, skips) == ["aX bY c-", "aX bY c-"]
}

test "a repeated scan is passed over" {
  drawn = batch(3, "ab./.../... xy./.../... c../.../...", ".BA/.../... ..C/.../...")
  expect ends(drawn, repeats, faultless) == ["aA bB cC", "aA bB cC"]
}

test "a sheet that's missing from both sides leaves a gap" {
  expect ends(batch(3, "a../.../...", "..A/.../...", "?aA"), skips, skips)
    == ["aA -- --", "-- -- aA"]
  expect ends(batch(2, "a../.../...", "..A/.../...", "?aA 0--"), skips, skips) == ["-- aA", "-- aA"]
}

// Some of the known pairs are true, some have no stock number, and some have the wrong one.
fn with_some_pairs(take session: collector.Session, seed: u64) -> Batch {
  var rng = random.new(seed)
  for _ in 0..rng.below(4) {
    card_at = rng.below(session.truth.size)
    card = session.truth[card_at]
    place: Size? = match rng.below(6) {
      0 if card != unscanned => none
      1 => rng.below(session.truth.size)
      else => card_at
    }

    session.batch.known.push(KnownPair { place, card })
  }

  session.batch
}

// Compares the two under every turn and every mix of faults. Returns how many arrangements each
// has.
fn compare_with_brute_force(drawn: Batch) -> List<Int> {
  var sizes = List<Int>()
  faults = [faultless, skips, repeats, Faults { skips: true, repeats: true }]
  for allowed in faults.flat_map(fronts => faults.map(backs => Allowed { fronts, backs })) {
    for turn in stacks.all_turns() {
      all = model.arrangements(drawn, turn, allowed)
      found = Set.of(extremes(drawn, turn, allowed).map(arrangement => arrangement.cards))

      // It may wait.
      if found.size == 2 and model.has_unnumbered_rescan(drawn, allowed) { continue }
      expect found.all(cards => all.has(cards)) and found.size == min(all.size, 2)
      sizes.push(found.size)
    }
  }

  sizes
}

test "the search agrees with brute force" {
  set_time_limit(120s)
  var counts = [0; 3]
  for seed in 0..720 {
    session =
      collector.scan_batch(u64(seed), 1 + seed % 3, Care.all[seed % 4], Care.all[seed / 4 % 4])
    for size in compare_with_brute_force(with_some_pairs(session, u64(seed + 1000))) {
      counts[size] += 1
    }
  }

  // Batches with no arrangement, with one and with several are all well covered.
  expect counts.all(count => count > 500)
}

// Sheets of one card, mostly in the same pocket, so most scans could be of
// most sheets. The pairs name any scans at all.
fn lookalikes(seed: u64, most_scans: Size = 5, unnumbered_one_in: Size = 4) -> Batch {
  var rng = random.new(seed)
  stock_size = 2 + rng.below(most_scans - 2)
  fronts = "abcdefghij"[..2 + rng.below(most_scans - 1)]
  backs = "ABCDEFGHIJ"[..2 + rng.below(most_scans - 1)]
  var pairs = List<Text>()
  for _ in 0..1 + rng.below(most_scans - 2) {
    place = if rng.below(unnumbered_one_in) == 0 { "?" } else { "{rng.below(stock_size)}" }
    front = "{fronts}-".char_list()[rng.below(fronts.size + 1)]
    back = "{backs}-".char_list()[rng.below(backs.size + 1)]
    if place != "?" or front != '-' or back != '-' { pairs.push("{place}{front}{back}") }
  }

  batch(
    stock_size,
    one_card_scans(edit rng, fronts),
    one_card_scans(edit rng, backs),
    pairs.join(" "),
  )
}

fn one_card_scans(edit rng: random.Rng, crops: Str) -> Text {
  var drawing = ""
  for crop in crops.chars {
    drawing.add(if rng.below(4) == 0 { ".{crop}./.../... " } else { ".../.{crop}./... " })
  }

  drawing
}

test "the search agrees with brute force when pairs name later scans" {
  set_time_limit(120s)
  var counts = [0; 3]
  for seed in 0..3000 {
    for size in compare_with_brute_force(lookalikes(u64(seed))) { counts[size] += 1 }
  }

  expect counts.all(count => count > 500)
}

// A collector's mistake mustn't be able to trip the audit, which would panic.
test "whatever the pairs say, a lone arrangement passes the audit" {
  set_time_limit(120s)
  var audited = 0
  faults = [faultless, skips, repeats, Faults { skips: true, repeats: true }]
  for seed in 0..1500 {
    drawn = lookalikes(u64(seed), 4 + seed % 7, 1 + seed % 3)
    for allowed in faults.flat_map(fronts => faults.map(backs => Allowed { fronts, backs })) {
      for turn in stacks.all_turns() {
        [first, last] = extremes(drawn, turn, allowed) else continue
        if first.cards != last.cards { continue }
        expect audit.passes(drawn, first)
        audited += 1
      }
    }
  }

  expect audited > 500
}

test "a pinned scan with other slots fits just as brute force says it does in any one of them" {
  set_time_limit(120s)
  var counts = [0; 3]
  faults = [faultless, skips, repeats, Faults { skips: true, repeats: true }]
  for seed in 0..400 {
    var rng = random.new(u64(seed + 5000))
    var session = collector.scan_batch(u64(seed), 2 + seed % 3, Care.all[seed % 4], :repeats)
    var drawn = copy session.batch
    rescan = drawn.backs.remove(rng.below(drawn.backs.size))
    session.identify(collector.place_of(rescan.crops()[0]))
    if rescan.crops()[0].ends_with("+") { continue }
    drawn.known = session.batch.known
    drawn.backs.push(rescan)

    var ways: List<Batch> = [drawn]
    for at in 0..drawn.backs.size - 1 {
      if rng.below(2) == 0 { continue }
      var way = copy ways[0]
      _ = way.backs.pop()
      way.backs.insert(at, rescan)
      ways.push(way)
      drawn.other_slots.push(batches.Slot { side: :back, scan: drawn.backs.size - 1, before: at })
    }

    // A scan that's added ahead of a rescan is a missed sheet's, and never a repeat of it.
    allowed = Allowed { fronts: faults[seed % 4], backs: faults[seed / 4 % 2] }
    for turn in stacks.all_turns() {
      all = Set.of(ways.flat_map(way => model.arrangements(way, turn, allowed)))
      ends_found = extremes(drawn, turn, allowed)
      found = Set.of(ends_found.map(arrangement => arrangement.cards))
      expect found.all(cards => all.has(cards)) and found.size == min(all.size, 2)
      expect ends_found.all(arrangement => audit.passes(drawn, arrangement))

      // Without its stock number, the pair doesn't excuse the rescan from lying in a slot.
      loose = Batch { ..drawn, known: drawn.known.map(pair => KnownPair { ..pair, place: none }) }
      expect ends_found.all(arrangement => audit.passes(loose, arrangement))
      counts[found.size] += 1
    }
  }

  expect counts.all(count => count > 10)
}
