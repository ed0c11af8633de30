import ./batches { KnownPair }
import ./collector { Care }
import ./drawings { batch }
import ./listings { Ledger }

fn plan_of(drawn: Batch) -> Plan { plans.make([drawn], Ledger(), :trust_counts) }

fn page_of(plan: Plan) -> Text { page(plan, Sightings { cards: [] }) }

// Lists the page's stock numbers and pictures, in order.
fn contents(plan: Plan) -> Text { contents_of(page_of(plan)) }

fn contents_of(html: Str) -> Text {
  var found = List<Text>()
  for tag in html.split('<') {
    if tag.strip_prefix("b>") is some(number) { found.push(number) }
    if tag.strip_prefix("img src=\"./crops/") is some(rest) { found.push(rest.cut('"').0) }
  }

  found.join(" ")
}

test "each card's front and back follow its stock number" {
  expect contents(plan_of(batch(3, "ab./.../... c../.../...", ".BA/.../...")))
    == "S0 a A S1 b B S2 c"
}

test "every ready card is shown once, whatever was skipped or repeated" (
  seed: u64,
  fronts: Care,
  backs: Care,
) {
  var session = collector.scan_batch(seed, 6, fronts, backs)
  _ = session.answer_questions(:trust_counts)
  plan = plan_of(session.batch)
  shown = " {contents(plan).replace("%2B", "+")} "
  for listing in plan.ready() {
    expect shown.count(" {listing.stock} {listing.front} {listing.back} ") == 1
  }
}

test "a waiting batch shows the guesses, and then every scan" {
  drawn = batch(2, ".a./.../.b.", ".X./.../.Y.")
  expect contents(plan_of(drawn)) == "S1 b Y S1 b X a b X Y"
}

test "filed cards are left out" {
  filed = listings.read_ledger("stock,front,back\nS0,a,A\n")
  plan = plans.make([batch(2, "ab./.../...", ".BA/.../...", "0aA")], filed, :trust_counts)
  expect contents(plan) == "S1 b B"
}

test "a waiting batch doesn't show the pictures of its filed cards, which have moved" {
  filed = listings.read_ledger("stock,front,back\nS0,a,A\n")
  drawn = batch(3, "a../.../... b../.../...", "..A/.../...", "0aA")
  plan = plans.make([drawn], filed, :trust_counts)
  expect contents(plan) == "S2 S2 b b"
  expect page_of(plan).contains("filed</div><figcaption>a</figcaption>")
}

test "whatever becomes of a partly filed batch, its page only shows crops that are still there" {
  var verdicts = Set<Text>()
  for seed in 0..160 {
    var session = collector.scan_batch(u64(seed), 4, Care.all[seed % 4], Care.all[seed / 4 % 4])
    var filed = Ledger()
    for place in 0..session.truth.size by 1 + seed % 13 {
      listing = listings.of_card("S{place}", session.truth[place]) else continue
      expect filed.add(listing)
      session.identify(place)
    }

    if seed % 5 == 0 {
      session.batch.known.push(KnownPair { place: 0, card: batches.unscanned })
    }

    plan = plans.make([session.batch], filed, :strict)
    shown = contents(plan).words().list()
    expect not filed.listings.any(listing => shown.has(listing.front) or shown.has(listing.back))
    verdicts.add(match plan.outcomes[0].deduction.verdict {
      :settled(_) => "settled"
      :waiting(_) | :unclear_rescan(_) => "waiting"
      :impossible(_) => "impossible"
    })
  }

  expect verdicts.size == 3
}

test "a sheet that's taken on trust is marked" {
  alike = batch(2, "a../.../... b../.../...", "..A/.../... ..B/.../...", "0aA")
  expect page_of(plan_of(alike)).count("<mark>") == 1
  expect page_of(plan_of(alike)).contains("front scan 2, back scan 2 <mark>")
}

test "names and titles are escaped" {
  var drawn = batch(1, "a../.../...", "..A/.../...")
  drawn.stock[0].title = "<script>"
  drawn.fronts[0].pockets[0] = "box 1/#1.jpg"
  expect contents(plan_of(drawn)) == "S0 box%201/%231.jpg A"
  expect page_of(plan_of(drawn)).contains("&lt;script&gt;")
}

test "a page only vouches for what it was made with" (seen: Sightings) {
  text = page(plan_of(batch(2, "ab./.../...", ".BA/.../...")), seen)
  expect record_in(text) == Record { seen, marks: [] }
  expect record_in(text[..text.size - 1]) is none and record_in("") is none
}

test "a page that an earlier version made vouches for nothing" (seen: Sightings) {
  expect record_in("<!-- {codec.hex(bytes.encode(seen))} -->\n") is none
}

// A title shows which card a picture should be of, but not which scan it came from.
fn belongs_to(crop: Str, stock: Str) -> Bool { crop[1..].trim_suffix("%2B") == stock[1..] }

fn has_wrong_picture(shown: Str) -> Bool {
  var stock: Str = ""
  for word in shown.words() {
    if word.starts_with("S") { stock = word } else if not belongs_to(word, stock) { return true }
  }

  false
}

// The collector only looks at the page's marked sheets, as the refusal to file asks.
test "if a ready card is wrong, a marked sheet shows a picture that isn't its stock number's" {
  set_time_limit(120s)
  var wrong = 0
  for seed in 0..3200 {
    var session =
      collector.scan_batch(u64(seed), 1 + seed % 7, Care.all[seed % 4], :skips_and_repeats)
    if seed % 3 == 0 { session.prefer_rescans(u64(seed + 4000)) }
    if seed % 5 < 2 {
      card = session.truth[seed % session.truth.size]
      if card != batches.unscanned { session.batch.known.push(KnownPair { place: none, card }) }
    }

    _ = session.answer_questions(:trust_counts)
    plan = plan_of(session.batch)
    ready = plan.ready().map(card => "{card.stock} {card.front} {card.back}")
    if not has_wrong_picture(ready.join(" ").replace("+", "%2B")) { continue }
    wrong += 1
    marked = page_of(plan).split_text("<h3>").filter(sheet => sheet.contains("<mark>"))
    expect marked.any(sheet => has_wrong_picture(contents_of(sheet)))
  }

  expect wrong > 50
}
