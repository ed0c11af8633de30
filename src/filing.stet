// Renames crops into their listing folders, in a way that a crash can't leave half done.
//
// Each listing is put together in a staging folder, which is renamed into the listings once it has
// both pictures. The staging folders are made first, and then saving the ledger commits us to the
// whole filing. So a staging folder that's in the ledger has to be finished, and one that isn't is
// an empty leftover.
import bytes
import error
import io
import sha256
import system
import ./folders { crops_folder, listings_folder }
import ./listings { Ledger, Listing }
import ./names
import ./plans { Plan }
import ./previews
import ./sheets { Side }
import ./sightings { Digest, Sighting, Sightings }

const staging_folder = ".filing"

// What the preview showed of the filing's pictures. No stock number starts with a dot.
const record_file = ".filing/.previewed"

pub fn is_unfinished(folder: io.Folder) -> Bool { folder.exists(staging_folder) }

// Whether both pictures have been read in this staging folder, and held what was previewed.
spec fn was_found_in(staged: Str, card: Sighting) -> Bool {
  was_read(staged_name(card.listing.front, :front, staged), card.front)
    and was_read(staged_name(card.listing.back, :back, staged), card.back)
}

spec fn was_read(path: Str, digest: Digest) -> Bool {
  any io.Folder.read(_, name, _) returned contents {
    name == path and sha256.sha256(contents) == digest
  }
}

// Any earlier filing has to be finished first.
pub fn file(folder: io.Folder, plan: Plan, seen: Sightings) {
  // Nothing moves until the plan's ledger has been saved, and then only what that ledger lists.
  claim before finish(_, ledger) {
    ledger.listings == plan.ledger.listings and any listings.to_csv(rows) returned text {
      rows == ledger.listings and any io.Folder.save(_, name, saved, _, _) returned _ {
        name == listings.ledger_file and saved == text
      }
    }
  }

  claim before reveal_listing(_, staged, stock) {
    any card in seen.cards { card.listing.stock == stock and was_found_in(staged, card) }
  }

  folder.make_folders(listings_folder)
  folder.make_folders(staging_folder)
  for listing in plan.ready() { folder.make_folders("{staging_folder}/{listing.stock}") }
  folder.save(record_file, bytes.encode(seen))
  folder.save(listings.ledger_file, listings.to_csv(plan.ledger.listings))
  _ = finish(folder, plan.ledger)
}

// Finishes any filing that was interrupted, and returns how many listings that published.
pub fn resume(folder: io.Folder, ledger: Ledger) -> Size {
  claim before finish(_, _) { check_unchanged returned _ }

  if not is_unfinished(folder) { return 0 }
  check_unchanged(folder, ledger)
  finish(folder, ledger)
}

// Fails unless the pictures that are still to be moved hold what was previewed. A filing that an
// earlier version began has no record to check.
fn check_unchanged(folder: io.Folder, ledger: Ledger) {
  if not folder.exists(record_file) { return }
  seen = bytes.try_decode<Sightings>(folder.read(record_file))
    else fail folder.error(record_file, :invalid)
  for card in seen.cards {
    stock = card.listing.stock
    staged = "{staging_folder}/{stock}"
    if not ledger.has(stock) or not folder.exists(staged) { continue }
    for side in Side.all {
      (crop, digest) = card.picture(side)
      if folder.exists(staged_name(crop, side, staged)) { continue }
      if sightings.digest(folder, crop) != digest {
        advice = "put it back, or take {stock} out of {listings.ledger_file}"
        fail error.other(system.unquoted_line("{crop} has changed since the preview: {advice}"))
      }
    }
  }
}

fn finish(folder: io.Folder, ledger: Ledger) -> Size {
  claim before publish(_, listing) {
    ledger.listings.has(listing) and remove_outdated_preview returned _
  }

  // A run that was killed may have saved the ledger, or published a listing, without syncing it.
  folder.sync_all(["", listings_folder])
  remove_outdated_preview(folder, ledger)
  staged = Set.of(folder.list_names(staging_folder))
  pending = ledger.listings.filter(listing => staged.has(listing.stock))
  for listing in pending { publish(folder, listing) }
  remove_staging(folder)
  pending.size
}

// This fails, rather than lose a picture, if a listing's folder isn't empty.
fn remove_staging(folder: io.Folder) {
  claim before io.Folder.remove(_, name, _) { name == ".filing" or name.starts_with(".filing/") }

  for name in folder.list_names(staging_folder) { folder.remove("{staging_folder}/{name}") }
  folder.remove(staging_folder)
}

// The preview goes before its pictures do. One that was made for other cards since the filing was
// interrupted is still good.
fn remove_outdated_preview(folder: io.Folder, ledger: Ledger) {
  claim before io.Folder.remove(_, name, _) { name == "preview.html" }

  is_current = previews.read_record(folder) is some(seen)
    and not seen.cards.any(card => ledger.has(card.listing.stock))
  if not is_current { folder.remove(previews.file) }
}

fn publish(folder: io.Folder, listing: Listing) {
  claim before stage(_, crop, side, _) {
    crop == if side is :front { listing.front } else { listing.back }
  }

  // A folder only becomes a listing once this listing's front and back have been put in it.
  claim before reveal_listing(_, revealed, stock) {
    stock == listing.stock
      and stage(crop: listing.front, side: :front, staged: revealed) returned _
      and stage(crop: listing.back, side: :back, staged: revealed) returned _
  }

  staged = "{staging_folder}/{listing.stock}"
  stage(folder, listing.front, :front, staged)
  stage(folder, listing.back, :back, staged)
  reveal_listing(folder, staged, listing.stock)
}

fn reveal_listing(folder: io.Folder, staged: Str, stock: Str) {
  claim before io.Folder.rename_new(_, from, to, _, _) {
    from == staged and to == "listings/{stock}"
  }

  folder.rename_new(staged, "{listings_folder}/{stock}")
}

fn staged_name(crop: Str, side: Side, staged: Str) -> Text {
  "{staged}/{side.name}{names.extension(crop)}"
}

fn stage(folder: io.Folder, crop: Str, side: Side, staged: Str) {
  // It moves just this crop, to this side's name in the staging folder.
  claim before io.Folder.rename_new(_, from, to, _, _) {
    from == "crops/{crop}" and to == "{staged}/{side.name}{names.extension(crop)}"
  }

  // If it succeeds, the picture is there.
  claim if succeeds {
    io.Folder.rename_new returned _ or any io.Folder.exists(_, name) returned found {
      found and name == staged_name(crop, side, staged)
    }
  }

  // A crop is only removed if the staging folder has the same bytes.
  claim before io.Folder.remove(_, removed, _) {
    any io.Folder.read(_, name, _) returned contents {
      name == removed and any io.Folder.read(_, other, _) returned kept {
        other == staged_name(crop, side, staged) and kept == contents
      }
    }
  }

  source = "{crops_folder}/{crop}"
  destination = staged_name(crop, side, staged)
  if not folder.exists(destination) {
    folder.rename_new(source, destination)
    return
  }

  // An earlier run began this rename, and may not have made it durable. A power cut can even leave
  // the picture under both names.
  folder.sync(staged)
  if folder.exists(source) and folder.read(source) == folder.read(destination) {
    folder.remove(source)
  }

  folder.sync(source.cut_last('/').0)
}
