// Looks at a filing that's under way: which cards it has yet to publish, where their pictures are,
// and whether those still hold what was previewed. Nothing here changes a file.
import error
import io
import sha256
import system
import ./folders { crops_folder, listings_folder }
import ./listings { Ledger, Listing, picture_path }
import ./sheets { Side }
import ./sightings { Digest, Sighting, Sightings }

// Each card that's still to be published has a folder in this one, or in `borrowed_folder`.
pub const staging_folder = ".filing"

// What the preview showed of the filing's pictures. It's there for as long as any card's staging
// folder is. No stock number starts with a dot.
pub const record_file = ".filing/.previewed"

// Where a folder of the collector's waits while it gets its pictures.
pub const borrowed_folder = ".filing/.borrowed"

pub fn is_unfinished(folder: io.Folder) -> Bool { folder.exists(staging_folder) }

// Lists the ledger's listings that are still to be published.
pub fn pending_listings(folder: io.Folder, ledger: Ledger) -> List<Listing> {
  claim if succeeds {
    every listing in result { ledger.listings.has(listing) }
  }

  staged = Set.of(folder.list_names(staging_folder) + borrowed_names(folder))
  ledger.listings.filter(listing => staged.has(listing.stock))
}

pub fn borrowed_names(folder: io.Folder) -> List<Text> {
  folder.list_names(borrowed_folder) catch io.Error { reason: :missing, .. } { [] }
}

// Returns what was previewed of each of those, and fails if one wasn't.
pub fn pending_cards(folder: io.Folder, ledger: Ledger, seen: Sightings) -> List<Sighting> {
  claim if succeeds {
    every card in result { seen.cards.has(card) and ledger.listings.has(card.listing) }
  }

  pending = Set.of(pending_listings(folder, ledger))
  previewed = Set.of(seen.cards.map(card => card.listing))
  for listing in pending {
    if not previewed.has(listing) {
      was = seen.cards.first_where(card => card.listing.stock == listing.stock)?.listing
      fail changed(folder, "{listing.stock}'s row of {listings.ledger_file}", was else listing)
    }
  }

  seen.cards.filter(card => pending.has(card.listing))
}

// Returns where a picture of a pending listing is now.
pub fn locate(folder: io.Folder, stock: Str, crop: Str, side: Side) -> Text {
  for parent in [staging_folder, borrowed_folder] {
    staged = picture_path("{parent}/{stock}", crop, side)
    if folder.exists(staged) { return staged }
  }

  "{crops_folder}/{crop}"
}

// Whether both pictures have been read in this staging folder, and held what was previewed.
pub spec fn was_found_in(staged: Str, card: Sighting) -> Bool {
  was_read(picture_path(staged, card.listing.front, :front), card.front)
    and was_read(picture_path(staged, card.listing.back, :back), card.back)
}

spec fn was_read(path: Str, digest: Digest) -> Bool {
  any io.Folder.read(_, name, _) returned contents {
    name == path and sha256.sha256(contents) == digest
  }
}

pub fn check_staged(folder: io.Folder, card: Sighting, staged: Str) {
  claim if succeeds { was_found_in(staged, card) }

  listing = card.listing
  check_picture(folder, picture_path(staged, listing.front, :front), card.front, listing)
  check_picture(folder, picture_path(staged, listing.back, :back), card.back, listing)
}

// Fails unless these cards' pictures hold what was previewed, whether or not they've been staged.
pub fn check_unchanged(folder: io.Folder, cards: [Sighting]) {
  for card in cards {
    for side in Side.all {
      (crop, digest) = card.picture(side)
      check_picture(folder, locate(folder, card.listing.stock, crop, side), digest, card.listing)
    }
  }
}

fn check_picture(folder: io.Folder, path: Str, digest: Digest, listing: Listing) {
  claim if succeeds { was_read(path, digest) }

  if sightings.digest(folder, path) != digest { fail changed(folder, path, listing) }
}

// A card can only be taken out of a filing once its staged pictures are crops again, and any folder
// that was borrowed for it is back.
fn changed(folder: io.Folder, what: Str, listing: Listing) -> error.Error {
  var steps = moves_back(folder, listing)
  borrowed = "{borrowed_folder}/{listing.stock}"
  if folder.exists(borrowed) {
    steps.push("move {borrowed} to {listings_folder}/{listing.stock}")
  }

  steps.push("take {listing.stock} out of {listings.ledger_file}")
  advice = "put it back, or {steps.join(" and ")}"
  error.other(system.unquoted_line("{what} has changed since the preview: {advice}"))
}

// Says how to make a card's staged pictures crops again.
pub fn moves_back(folder: io.Folder, listing: Listing) -> List<Text> {
  var steps = List<Text>()
  for (side, crop) in [(Side.front, listing.front), (Side.back, listing.back)] {
    path = locate(folder, listing.stock, crop, side)
    source = "{crops_folder}/{crop}"
    if path != source { steps.push("move {path} to {source}") }
  }

  steps
}
