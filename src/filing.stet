// Renames crops into their listing folders, in a way that a crash can't leave half done.
//
// Each listing is put together in a staging folder, which is renamed into the listings once it has
// both pictures. The staging folders are made first, and then saving the ledger commits us to the
// whole filing. So a staging folder that's in the ledger has to be finished, and one that isn't is
// still empty, and is removed.
//
// A folder that the collector made can't be given both pictures in one step. So once they're
// staged, it's borrowed from the listings, takes over as the card's staging folder, and goes back
// with both.
import bytes
import io
import ./folders { crops_folder, listings_folder }
import ./interruptions
import ./ledger_files { LedgerFile }
import ./leftovers
import ./listings { Ledger, Listing, picture_path }
import ./names
import ./plans { Plan }
import ./previews
import ./sheets { Side }
import ./sightings { Sighting, Sightings }
import ./staging { borrowed_folder, record_file, staging_folder, was_found_in }
import ./tables { Mistake }

// Any earlier filing has to be finished first.
pub fn file(folder: io.Folder, plan: Plan, seen: Sightings) {
  // Nothing moves until the plan's ledger has been saved, and then only what that ledger lists.
  claim before finish(_, ledger, _) {
    ledger.listings == plan.ledger.listings
      and any LedgerFile.to_csv(written) returned text {
        written.listings() == ledger.listings
          and any io.Folder.save(_, name, saved, _, _) returned _ {
            name == listings.ledger_file and saved == text
          }
      }
  }

  // No card counts as filed until the repeats that it leaves have been saved.
  claim before io.Folder.save(_, name, _, _, _) {
    name != listings.ledger_file
      or any io.Folder.save(_, earlier, _, _, _) returned _ { earlier == leftovers.file }
  }

  // A listing only ever has the pictures that were previewed for its stock number.
  claim before reveal_listing(_, staged, stock) {
    any card in seen.cards { card.listing.stock == stock and was_found_in(staged, card) }
  }

  folder.make_folders(listings_folder)
  folder.make_folders(staging_folder)
  folder.save(record_file, bytes.encode(seen))
  for listing in plan.ready() { folder.make_folders("{staging_folder}/{listing.stock}") }
  folder.save(leftovers.file, folders.read_leftovers(folder).after(plan).to_json())
  save_ledger(folder, plan)
  _ = finish(folder, plan.ledger, seen)
}

// The file is read afresh, since the collector may have edited it while the pictures were read.
fn save_ledger(folder: io.Folder, plan: Plan) {
  // What's saved has every heading and row that the file had when it was last read.
  claim before io.Folder.save(_, _, saved, _, _) {
    last folders.read_if_present(name: listings.ledger_file) returned typed
      and last ledger_files.read(text: typed) returned had
      and any LedgerFile.to_csv(written) returned text {
        saved == text and written.headings == had.headings and written.rows.starts_with(had.rows)
      }
  }

  var updated = ledger_files.read(folders.read_if_present(folder, listings.ledger_file))
  updated.append(plan.ready())
  if updated.listings() != plan.ledger.listings {
    fail Mistake {
      origin: listings.ledger_file,
      message: "its cards have just changed: run file again",
    }
  }

  folder.save(listings.ledger_file, updated.to_csv())
}

// Finishes any filing that was interrupted, and returns how many listings that published.
pub fn resume(folder: io.Folder, ledger: Ledger) -> Size {
  claim before finish(_, _, seen) {
    last interruptions.read_record returned recorded and recorded == seen
  }

  claim before finish(_, _, _) { staging.check_unchanged returned _ }

  if not staging.is_unfinished(folder) { return 0 }
  seen = interruptions.diagnose(folder, ledger)
  folder.make_folders(listings_folder)  // It may have been moved away since the interruption.
  finish(folder, ledger, seen)
}

fn finish(folder: io.Folder, ledger: Ledger, seen: Sightings) -> Size {
  claim before publish(_, card) {
    ledger.listings.has(card.listing)
      and seen.cards.has(card)
      and remove_outdated_preview returned _
  }

  claim before reveal_listing(_, staged, stock) {
    any card in seen.cards { card.listing.stock == stock and was_found_in(staged, card) }
  }

  // The folders of other cards stay where they are.
  claim before borrow(_, listing) {
    ledger.listings.has(listing) and any card in seen.cards { card.listing == listing }
  }

  // A run that was killed may have saved the ledger, or moved or removed a folder, without a sync.
  folder.sync_all(["", listings_folder, staging_folder, borrowed_folder])
  remove_outdated_preview(folder, ledger)
  pending = staging.pending_cards(folder, ledger, seen)
  for card in pending { publish(folder, card) }
  clean_up(folder)
  pending.size
}

// Ends a filing by removing all of .filing. It fails, rather than lose a picture, if a card's
// folder there isn't empty.
fn clean_up(folder: io.Folder) {
  claim before io.Folder.remove(_, name, _) { name == ".filing" or name.starts_with(".filing/") }

  for name in folder.list_names(staging_folder) {
    if "{staging_folder}/{name}" != record_file { remove_from_staging(folder, name) }
  }

  folder.remove(record_file)
  folder.remove(staging_folder)
}

// Removes one file or empty folder.
fn remove_from_staging(folder: io.Folder, name: Str) {
  claim before io.Folder.remove(_, removed, _) { removed.starts_with(".filing/") }

  folder.remove("{staging_folder}/{name}")
}

// The preview goes before its pictures do. One that was made for other cards since the filing was
// interrupted is still good.
fn remove_outdated_preview(folder: io.Folder, ledger: Ledger) {
  claim before io.Folder.remove(_, name, _) { name == "preview.html" }

  is_current = previews.read_record(folder) is some(record)
    and not record.seen.cards.any(card => ledger.has(card.listing.stock))
  if not is_current { folder.remove(previews.file) }
}

fn publish(folder: io.Folder, card: Sighting) {
  claim before stage(_, crop, side, _) {
    crop == if side is :front { card.listing.front } else { card.listing.back }
  }

  // A folder only becomes a listing once this listing's front and back have been put in it.
  claim before reveal_listing(_, revealed, stock) {
    stock == card.listing.stock
      and stage(crop: card.listing.front, side: :front, staged: revealed) returned _
      and stage(crop: card.listing.back, side: :back, staged: revealed) returned _
      and was_found_in(revealed, card)
  }

  // A folder of the collector's only becomes one if it has no other front or back.
  claim before reveal_listing(_, revealed, stock) {
    revealed == ".filing/{stock}"
      or folders.check_none_in_the_way(
        path: revealed,
        listing: card.listing,
        added: card.listing.picture_names(),
      ) returned _
  }

  // Only this card's folder is borrowed, and only once its pictures are staged and known to be
  // right.
  claim before borrow(_, lent) {
    lent == card.listing and was_found_in(".filing/{lent.stock}", card)
  }

  // A picture that isn't taken from the crops is taken from this card's own staging folder.
  claim before stage(_, _, _, _, earlier) {
    if earlier is some(other) { other == ".filing/{card.listing.stock}" }
  }

  // If it succeeds, no folder that it borrowed is left out of the listings.
  claim if succeeds { reveal_listing(stock: card.listing.stock) returned _ }
  claim before reveal_listing(_, revealed, stock) {
    borrow never called or revealed == ".filing/.borrowed/{stock}"
  }

  listing = card.listing
  staged = "{staging_folder}/{listing.stock}"
  borrowed = "{borrowed_folder}/{listing.stock}"
  staging.check_unchanged(folder, [card])
  if not folder.exists(borrowed) {
    stage(folder, listing.front, :front, staged)
    stage(folder, listing.back, :back, staged)

    // Another program could have replaced a crop just before it was moved.
    staging.check_staged(folder, card, staged)
    if not folder.exists("{listings_folder}/{listing.stock}") {
      reveal_listing(folder, staged, listing.stock)
      return
    }

    borrow(folder, listing)
  }

  stage(folder, listing.front, :front, borrowed, earlier: staged)
  stage(folder, listing.back, :back, borrowed, earlier: staged)
  staging.check_staged(folder, card, borrowed)

  // Something could have been put in the folder just before it was borrowed, or since.
  folders.check_none_in_the_way(folder, borrowed, listing, listing.picture_names())

  // This comes first, since a card that has a staging folder is still to be published.
  remove_from_staging(folder, listing.stock)
  reveal_listing(folder, borrowed, listing.stock)
}

fn borrow(folder: io.Folder, listing: Listing) {
  claim before io.Folder.rename_new(_, from, to, _, _) {
    from == "listings/{listing.stock}" and to == ".filing/.borrowed/{listing.stock}"
  }

  folders.check_has_room(folder, listing)
  folder.make_folders(borrowed_folder)
  folder.rename_new("{listings_folder}/{listing.stock}", "{borrowed_folder}/{listing.stock}")
}

fn reveal_listing(folder: io.Folder, staged: Str, stock: Str) {
  claim before io.Folder.rename_new(_, from, to, _, _) {
    from == staged and to == "listings/{stock}"
  }

  folder.rename_new(staged, "{listings_folder}/{stock}")
}

// `earlier` is another staging folder, which the picture may have been moved to already.
fn stage(folder: io.Folder, crop: Str, side: Side, staged: Str, earlier: Str? = none) {
  // It moves just this crop, to this side's name in the staging folder.
  claim before io.Folder.rename_new(_, from, to, _, _) {
    (from == "crops/{crop}" or (earlier is some(other) and from == picture_path(other, crop, side)))
      and to == "{staged}/{side.name}{names.extension(crop)}"
  }

  // If it succeeds, the picture is there.
  claim if succeeds {
    io.Folder.rename_new returned _ or any io.Folder.exists(_, name) returned found {
      found and name == picture_path(staged, crop, side)
    }
  }

  // A crop is only removed if the staging folder has the same bytes.
  claim before io.Folder.remove(_, removed, _) {
    any io.Folder.read(_, name, _) returned contents {
      name == removed and any io.Folder.read(_, other, _) returned kept {
        other == picture_path(staged, crop, side) and kept == contents
      }
    }
  }

  source = if earlier is some(other) and folder.exists(picture_path(other, crop, side)) {
    picture_path(other, crop, side)
  } else {
    "{crops_folder}/{crop}"
  }

  destination = picture_path(staged, crop, side)
  if not folder.exists(destination) {
    folder.rename_new(source, destination)
    return
  }

  // An earlier run began this rename, and may not have made it durable. A power cut can even leave
  // the picture under both names.
  folder.sync(staged)
  if folder.exists(source) and folder.read(source) == folder.read(destination) {
    folder.remove(source)
  }

  folder.sync(source.cut_last('/').0)
}
