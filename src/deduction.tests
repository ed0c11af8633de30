import random
import ./collector { Care, Session }
import ./drawings { batch, spelled }
import ./listings { Ledger }
import ./search { Sheet }
import ./trust

fn outcome(drawn: Batch, caution: Caution = :trust_counts) -> Text {
  match deduce(drawn, caution).verdict {
    :settled(settled) => spelled(settled.arrangement.cards)
    :waiting(question) => "is {question.place} {spelled(question.guesses)}?"
    :unclear_rescan(crop) => "where is {crop}?"
    :impossible(blamed) => "impossible {blamed?.origin else "scans"}"
  }
}

// Lists the sheets that are on trust because the counts were believed. A batch that needs a skip
// and a repeat has to be right if its pairs are true, so its sheets on trust excuse nothing here.
fn on_trust(drawn: Batch) -> List<Sheet> {
  deduced = deduce(drawn, :trust_counts)
  expect deduced.verdict is :settled(_)
  if deduced.needs_skip_and_repeat { return [] }
  trust.sheets_on_trust(drawn, deduced, :trust_counts, Ledger())
}

fn starts_on_trust(drawn: Batch) -> List<Size> { on_trust(drawn).map(sheet => sheet.start) }

test "empty pockets alone can settle the flip and the order" {
  drawn = batch(3, "ab./.../... c../.../...", ".../.../C.. .../.../AB.")
  :settled(settled) = deduce(drawn, :strict).verdict else panic("it's settled")
  expect spelled(settled.arrangement.cards) == "aA bB cC"
  expect settled.turns == [Turn { flip: :end_over_end, order: :reversed }]
}

test "a full sheet waits for a known pair, and the center card doesn't help" {
  expect outcome(batch(9, "abc/def/ghi", "CBA/FED/IHG")) == "is 5 fF fD?"
  expect outcome(batch(9, "abc/def/ghi", "CBA/FED/IHG", "4eE")) == "is 5 fF fD?"
  expect outcome(batch(9, "abc/def/ghi", "CBA/FED/IHG", "?aA")) == "aA bB cC dD eE fF gG hH iI"
}

test "turns that give the same cards are one arrangement" {
  expect outcome(batch(1, ".../.a./...", ".../.A./...")) == "aA"
}

test "a sheet that was never scanned doesn't shift the next one" {
  fronts = "ab./.../... e../.../..."
  backs = ".BA/.../... ..E/.../..."
  expect outcome(batch(5, fronts, backs, "0aA")) == "is 4 -- eE?"
  expect outcome(batch(5, fronts, backs, "0aA 4eE")) == "aA bB -- -- eE"
}

test "a repeat that hides a skip is taken on trust, or waits if we're strict" {
  fronts = "a../.../... x../.../... c../.../..."
  backs = "..A/.../... ..B/.../... ..C/.../..."
  expect starts_on_trust(batch(3, fronts, backs, "0aA 2cC")) == [1]
  expect outcome(batch(3, fronts, backs, "0aA 2cC"), :strict).starts_with("is 1 ")

  told = batch(3, fronts, backs, "0aA 2cC 1-B")
  expect outcome(told) == "aA -B cC" and deduce(told, :trust_counts).needs_skip_and_repeat
}

test "the sheets like a possible repeat are on trust, unless a pair gives their place" {
  fronts = "a../.../... bc./.../... d../.../... e../.../..."
  backs = "..A/.../... .CB/.../... ..D/.../... ..E/.../..."
  expect starts_on_trust(batch(5, fronts, backs)) == [0, 3, 4]
  expect starts_on_trust(batch(5, fronts, backs, "0aA")) == [3, 4]
  expect starts_on_trust(batch(5, fronts, backs, "?aA")) == [0, 3, 4]
  expect starts_on_trust(batch(5, fronts, backs, "3dD")) == [0, 4]
}

test "when we're strict, a pair with no stock number counts unless it could be naming a repeat" {
  fronts = "abc/def/ghi jkl/mno/pqr"
  backs = "CBA/FED/IHG LKJ/ONM/RQP"
  expect outcome(batch(18, fronts, backs, each("?aA ?jJ", "0aA ?jJ", "?aA 9jJ")), :strict)
    .starts_with("is ")
  expect outcome(batch(18, fronts, backs, "?aA ?jJ 4eE 13nN"), :strict).starts_with("aA bB ")

  // The empty pockets leave no room for a missed sheet here.
  apart = batch(
    6,
    "a........ bc....... d........ e.f......",
    "..A...... .CB...... ..D...... F.E......",
    "?aA 1bB 3dD 4eE",
  )
  expect outcome(apart, :strict) == "aA bB cC dD eE fF"
}

test "a repeat that isn't used puts nothing on trust" {
  known = each("", "?aA", "?aX")
  expect starts_on_trust(batch(1, "a../.../...", "..A/.../... ..X/.../...", known)) == []
}

test "a known pair that can't be true is blamed" {
  expect outcome(batch(9, "abc/def/ghi", "CBA/FED/IHG", "0aA 1bH 2cC")) == "impossible 1bH"
  expect outcome(batch(9, "abc/def/ghi", "CBA/FED/IHG", "1aA")) == "impossible 1aA"
}

test "a stock list that's too short fits nothing" {
  expect outcome(batch(1, "ab./.../...", ".BA/.../...", "0aA")) == "impossible scans"
  expect outcome(batch(0, "ab./.../...", ".BA/.../...")) == "impossible scans"
}

test "a sheet's slot is that of its first scan, whichever scan a pair names" {
  caution = each(Caution.all)
  fronts = "ab./.../... cd./.../... ef./.../..."
  backs = ".BA/.../... .DC/.../... .FE/.../... .YX/.../..."
  expect outcome(batch(6, fronts, backs, "0aX 2cC"), caution).starts_with("is 5 ")
  expect outcome(batch(6, fronts, backs, "0aX 2cC 4eE"), caution) == "aX bY cC dD eE fF"
  expect outcome(batch(6, fronts, backs, "0aX 2cC 4eA"), caution) == "aX bY cC dD eA fB"
  expect outcome(batch(6, fronts, backs, "0aX 1bB"), caution) == "impossible 1bB"
}

test "a sheet's other scans are all left unused" {
  backs = "..A/.../... ..X/.../... .CB/.../... ..Y/.../... ..Z/.../..."
  expect outcome(batch(3, "a../.../... bc./.../...", backs, "0aY"), each(Caution.all)) == "aY bB cC"
}

test "a pair with no stock number can name a rescan, and waits if it's unclear whose" {
  fronts = "a../.../... b../.../... x../.../..."
  backs = "..A/.../... ..B/.../... ..X/.../..."
  expect outcome(batch(3, fronts, backs, "?bB 0aA")) == "aA bB xX"
  expect outcome(batch(2, fronts, backs, "?xX 1bB")) == "xX bB"
  expect outcome(batch(2, fronts, backs, "?xX")).starts_with("is ")
  expect outcome(batch(2, fronts, backs, "?xX 1xX 0aA")) == "aA xX"
  expect outcome(batch(2, fronts, backs, "?xX 0aA 1bB")) == "impossible 1bB"
}

fn settle(edit session: Session, caution: Caution) -> Settled {
  :settled(settled) = session.answer_questions(caution) else panic("the truth always fits")
  settled
}

type SheetCount = Int where 1 <= it <= 8

test "when we're strict, no mix of faults puts a picture on the wrong stock number" (
  seed: u64,
  sheet_count: SheetCount,
  fronts: Care,
  backs: Care,
) {
  var session = collector.scan_batch(seed, sheet_count, fronts, backs)
  expect settle(edit session, :strict).arrangement.cards == session.truth
}

test "true pairs are never refused and end in the right cards, whenever a rescan was made" {
  set_time_limit(120s)
  for seed in 0..1600 {
    fronts = Care.all[seed % 4]
    backs = Care.all[seed / 4 % 4]
    can_hide_skip = fronts is :skips_and_repeats or backs is :skips_and_repeats
    for caution in Caution.all {
      var session = collector.scan_batch(u64(seed), 1 + seed % 9, fronts, backs)
      session.prefer_rescans(u64(seed + 2000))
      settled = settle(edit session, caution)
      if caution is :trust_counts and can_hide_skip and not on_trust(session.batch).is_empty() {
        continue
      }

      expect settled.arrangement.cards == session.truth
    }
  }
}

test "by default, a batch is only wrong if a repeat hid a skip, and then the repeat is named" {
  var wrong = 0
  for seed in 0..1600 {
    fronts = Care.all[seed % 4]
    backs = Care.all[seed / 4 % 4]
    var session = collector.scan_batch(u64(seed), 1 + seed % 7, fronts, backs)
    settled = settle(edit session, :trust_counts)
    cards = settled.arrangement.cards
    if cards == session.truth { continue }

    wrong += 1
    expect fronts is :skips_and_repeats or backs is :skips_and_repeats
    expect on_trust(session.batch).any(sheet => spelled([cards[sheet.start]]).contains("+"))
  }

  expect wrong > 0
}

test "if every pair has a stock number, a wrong batch has a wrong sheet on trust" {
  set_time_limit(120s)
  var wrong_count = 0
  for seed in 0..1600 {
    var session =
      collector.scan_batch(u64(seed), 1 + seed % 7, Care.all[seed % 4], :skips_and_repeats)
    settled = settle(edit session, :trust_counts)
    found = settled.arrangement
    if found.cards == session.truth { continue }

    // A title shows which card a picture should be of, but not which scan it came from.
    wrong = found.sheets.filter(sheet => {
      card = found.cards[sheet.start]
      Side.all.any(side => {
        card.crop(side) is some(crop) and crop[1..].trim_suffix("+") != "{sheet.start}"
      })
    })

    expect wrong.any(sheet => on_trust(session.batch).has(sheet))
    wrong_count += 1
  }

  expect wrong_count > 0
}

// Such pairs may name two scans of one sheet, so the batch may end up not fitting.
test "whichever scans true pairs with no stock number name, a wrong batch has a wrong sheet on trust" {
  set_time_limit(120s)
  var right_count = 0, wrong_count = 0
  for seed in 0..2400 {
    for caution in Caution.all {
      var rng = random.new(u64(seed + 4000))
      var session = collector.scan_batch(
        u64(seed),
        2 + seed % 5,
        Care.all[3 - seed % 4 / 2],
        :skips_and_repeats,
      )
      for _ in 0..1 + seed % 11 { session.pair_by_eye(edit rng) }
      :settled(settled) = session.answer_questions(caution) else continue
      found = settled.arrangement
      wrong =
        found.sheets.filter(sheet => collector.is_misplaced(found.cards[sheet.start], sheet.start))
      if wrong.is_empty() {
        right_count += 1
      } else {
        expect caution is :trust_counts and wrong.any(sheet => on_trust(session.batch).has(sheet))
        wrong_count += 1
      }
    }
  }

  expect right_count > 2400 and wrong_count > 20
}

// Brute force can't reach these sizes. But the truth is one arrangement that fits, so a batch that
// settles on any other has had one overlooked.
test "a large batch only settles on the truth, even with any one of its pairs left out" {
  set_time_limit(120s)
  var settled_count = 0, waiting_count = 0
  for seed in 0..48 {
    fronts = Care.all[seed % 4]
    var session = collector.scan_batch(u64(seed), 12 + seed % 29, fronts, Care.all[seed / 4 % 4])
    if seed % 3 == 0 { session.prefer_rescans(u64(seed + 3000)) }
    chosen_count = session.batch.known.size  // These pairs choose which pictures are the truth.
    expect settle(edit session, :strict).arrangement.cards == session.truth

    for at in chosen_count..session.batch.known.size {
      var fewer = copy session.batch
      fewer.known.remove(at)
      match deduce(fewer, :strict).verdict {
        :settled(settled) => {
          expect settled.arrangement.cards == session.truth
          settled_count += 1
        }
        :waiting(_) => waiting_count += 1
        :unclear_rescan(_) => panic("no scan was taken out")
        :impossible(_) => panic("the truth always fits")
      }
    }
  }

  expect settled_count > 50 and waiting_count > 50
}

test "by default, a large batch with nothing on trust is right" {
  set_time_limit(120s)
  for seed in 0..48 {
    fronts = Care.all[seed % 4]
    var session = collector.scan_batch(u64(seed), 12 + seed % 29, fronts, Care.all[seed / 4 % 4])
    if seed % 3 == 0 { session.prefer_rescans(u64(seed + 3000)) }
    var settled = settle(edit session, :trust_counts)
    loop {
      starts = starts_on_trust(session.batch)
      session.identify(starts.get(starts.size / 2) else break)
      settled = settle(edit session, :trust_counts)
    }

    expect settled.arrangement.cards == session.truth
  }
}

test "a large batch only waits if two arrangements really fit" {
  set_time_limit(120s)
  var waits = 0
  for seed in 0..48 {
    fronts = Care.all[seed % 4]
    var session = collector.scan_batch(u64(seed), 12 + seed % 29, fronts, Care.all[seed / 4 % 4])
    for place in 0..session.truth.size by 5 + seed % 11 { session.identify(place) }
    for found in fitting(session.batch, any_faults) { expect audit.passes(session.batch, found) }
    if deduce(session.batch, :strict).verdict is :waiting(_) { waits += 1 }
  }

  expect waits > 20
}

test "a skipped back among 64 like sheets is found in a few questions" {
  letters = List.filled_by(64, at => "{Char.of(u32(0x100 + at)) else panic("it's a letter")}")
  for skipped in [0, 21, 63] {
    var session = Session {
      batch: batch(64, letters.map(letter => "{letter}........").join(" "), ""),
      truth: letters.map(letter => Card { front: letter, back: "back of {letter}" }),
    }

    session.truth[skipped].back = none
    for at, scan in copy session.batch.fronts {
      if at == skipped { continue }
      session.batch.backs.push(scan.seen_from_front(:sideways))
      session.batch.backs[session.batch.backs.size - 1].pockets[2] = session.truth[at].back
    }

    expect settle(edit session, :trust_counts).arrangement.cards == session.truth
    expect session.batch.known.size <= 8
  }
}
