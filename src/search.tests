import random
import ./batches { KnownPair }
import ./collector { Care }
import ./model
import ./drawings { batch, spelled }

const faultless = Faults { skips: false, repeats: false }
const skips = Faults { skips: true, repeats: false }
const repeats = Faults { skips: false, repeats: true }

// Spells the first and last arrangements, for sheets that were turned sideways and kept in order.
fn ends(drawn: Batch, fronts: Faults, backs: Faults) -> List<Text> {
  turn = Turn { flip: :sideways, order: :same }
  extremes(drawn, turn, Allowed { fronts, backs }).map(found => spelled(found.cards))
}

test "empty pockets have to line up" {
  expect ends(batch(2, "ab./.../...", ".BA/.../..."), faultless, faultless) == ["aA bB", "aA bB"]
  expect ends(batch(2, "ab./.../...", "AB./.../..."), faultless, faultless) == []
}

test "a skipped back could be at either end, until a known pair says where" {
  fronts = "a../.../... b../.../... c../.../..."
  backs = "..X/.../... ..Y/.../..."
  expect ends(batch(3, fronts, backs), faultless, skips) == ["aX bY c-", "a- bX cY"]
  expect ends(batch(3, fronts, backs, "1b-"), faultless, skips) == ["aX b- cY", "aX b- cY"]
  expect ends(batch(3, fronts, backs, "?bY"), faultless, skips) == ["aX bY c-", "aX bY c-"]
}

test "a repeated scan is passed over" {
  drawn = batch(3, "ab./.../... xy./.../... c../.../...", ".BA/.../... ..C/.../...")
  expect ends(drawn, repeats, faultless) == ["aA bB cC", "aA bB cC"]
}

test "a sheet that's missing from both sides leaves a gap" {
  expect ends(batch(3, "a../.../...", "..A/.../...", "?aA"), skips, skips)
    == ["aA -- --", "-- -- aA"]
  expect ends(batch(2, "a../.../...", "..A/.../...", "?aA 0--"), skips, skips) == ["-- aA", "-- aA"]
}

// Some of the known pairs are true, some have no stock number, and some have the wrong one.
fn with_some_pairs(take session: collector.Session, seed: u64) -> Batch {
  var rng = random.new(seed)
  for _ in 0..rng.below(4) {
    card_at = rng.below(session.truth.size)
    card = session.truth[card_at]
    place: Size? = match rng.below(6) {
      0 if card != unscanned => none
      1 => rng.below(session.truth.size)
      else => card_at
    }

    session.batch.known.push(KnownPair { place, card })
  }

  session.batch
}

test "the search agrees with brute force" {
  set_time_limit(120s)
  var counts = [0; 3]
  for seed in 0..720 {
    session =
      collector.scan_batch(u64(seed), 1 + seed % 3, Care.all[seed % 4], Care.all[seed / 4 % 4])
    drawn = with_some_pairs(session, u64(seed + 1000))
    faults = [faultless, skips, repeats, Faults { skips: true, repeats: true }]
    for allowed in faults.flat_map(fronts => faults.map(backs => Allowed { fronts, backs })) {
      for turn in stacks.all_turns() {
        all = model.arrangements(drawn, turn, allowed)
        found = extremes(drawn, turn, allowed)
        expect found.all(arrangement => all.has(arrangement.cards))
        expect Set.of(found.map(arrangement => arrangement.cards)).size == min(all.size, 2)
        counts[min(all.size, 2)] += 1
      }
    }
  }

  // Batches with no arrangement, with one and with several are all well covered.
  expect counts.all(count => count > 500)
}
