// Works out whether an interrupted filing can be finished, and if not, what the collector has to
// do. Nothing here changes a file.
import bytes
import error
import io
import system
import ./folders { kind_of, listings_folder }
import ./listings { Ledger }
import ./names
import ./previews
import ./sightings { Sighting, Sightings }
import ./staging { borrowed_folder, record_file, staging_folder }

// Returns what was previewed of the filing's cards, or fails with advice if something stops it.
pub fn diagnose(folder: io.Folder, ledger: Ledger) -> Sightings {
  check_borrowed_can_go_back(folder, ledger)
  seen = read_record(folder, ledger)
  check_none_left_behind(folder, ledger, seen)
  pending = staging.pending_cards(folder, ledger, seen)
  staging.check_unchanged(folder, pending)
  for card in pending { folders.check_has_room(folder, card.listing) }
  seen
}

// A borrowed folder only goes back with its card's pictures, and only if its place is still free.
fn check_borrowed_can_go_back(folder: io.Folder, ledger: Ledger) {
  for stock in staging.borrowed_names(folder) {
    home = "{listings_folder}/{stock}"
    borrowed = "{borrowed_folder}/{stock}"
    problem = if folder.exists(home) {
      "{home} was made again while your folder was in {borrowed}: put your things there, and remove {home}"
    } else if not ledger.has(stock) {
      "{stock} is out of {listings.ledger_file}, but its folder isn't back: move {borrowed} to {home}"
    } else {
      continue
    }

    fail error.other(system.unquoted_line(problem))
  }
}

// A card's staging folder has to be empty before it can be taken out of the filing.
fn check_none_left_behind(folder: io.Folder, ledger: Ledger, seen: Sightings) {
  for stock in folder.list_names(staging_folder) {
    staged = "{staging_folder}/{stock}"
    if ledger.has(stock) or not names.is_stock_number(stock) { continue }
    if kind_of(folder, staged) != :folder or folder.list_names(staged).is_empty() { continue }

    moves = seen.cards
      .filter(card => card.listing.stock == stock)
      .flat_map(card => staging.moves_back(folder, card.listing))
    otherwise = if moves.is_empty() {
      Text("move what's in it back to where it came from")
    } else {
      moves.join(" and ")
    }

    problem = "{stock} is out of {listings.ledger_file}, but {staged} isn't empty"
    fail error.other(system.unquoted_line("{problem}: put its row back, or {otherwise}"))
  }
}

// A filing that an earlier version began has no record. So its pictures are taken as they are now,
// unless the preview is still there to say what they held.
pub fn read_record(folder: io.Folder, ledger: Ledger) -> Sightings {
  claim before sightings.digest(_, _) { io.Folder.exists(path: record_file) returned false }

  if folder.exists(record_file) {
    return bytes.try_decode<Sightings>(folder.read(record_file))
      else fail folder.error(record_file, :invalid)
  }

  previewed = previews.read_record(folder)?.seen.cards else []
  numbers = Set.of(previewed.map(card => Text(card.listing.stock)))
  others =
    staging.pending_listings(folder, ledger).filter(listing => not numbers.has(listing.stock))
  Sightings {
    cards: previewed + others.map(listing => Sighting {
      listing,
      front: sightings.digest(folder, staging.locate(folder, listing.stock, listing.front, :front)),
      back: sightings.digest(folder, staging.locate(folder, listing.stock, listing.back, :back)),
    }),
  }
}
