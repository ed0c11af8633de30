// Renames crops into their listing folders, in a way that a crash can't leave half done.
//
// Each listing is put together in a staging folder, which is renamed into the listings once it has
// both pictures. The staging folders are made first, and then saving the ledger commits us to the
// whole filing. So a staging folder that's in the ledger has to be finished, and one that isn't is
// an empty leftover.
import io
import ./folders { crops_folder, listings_folder }
import ./listings { Ledger, Listing }
import ./names
import ./plans { Plan }
import ./previews
import ./sheets { Side }

const staging_folder = ".filing"

pub fn is_unfinished(folder: io.Folder) -> Bool { folder.exists(staging_folder) }

// Any earlier filing has to be finished first.
pub fn file(folder: io.Folder, plan: Plan) {
  folder.make_folders(listings_folder)
  folder.make_folders(staging_folder)
  for listing in plan.ready() { folder.make_folders("{staging_folder}/{listing.stock}") }
  folder.save(listings.ledger_file, listings.to_csv(plan.ledger.listings))
  _ = finish(folder, plan.ledger)
}

// Returns how many listings it published.
pub fn finish(folder: io.Folder, ledger: Ledger) -> Size {
  if not is_unfinished(folder) { return 0 }

  // A run that was killed may have saved the ledger, or published a listing, without syncing it.
  folder.sync_all(["", listings_folder])
  remove_outdated_preview(folder, ledger)
  staged = Set.of(folder.list_names(staging_folder))
  pending = ledger.listings.filter(listing => staged.has(listing.stock))
  for listing in pending { publish(folder, listing) }

  // These fail, rather than lose a picture, if a folder isn't empty.
  for name in folder.list_names(staging_folder) { folder.remove("{staging_folder}/{name}") }
  folder.remove(staging_folder)
  pending.size
}

// The preview goes before its pictures do. One that was made for other cards since the filing was
// interrupted is still good.
fn remove_outdated_preview(folder: io.Folder, ledger: Ledger) {
  is_current = previews.read_record(folder) is some(seen)
    and not seen.cards.any(card => ledger.has(card.listing.stock))
  if not is_current { folder.remove(previews.file) }
}

fn publish(folder: io.Folder, listing: Listing) {
  // A folder only becomes a listing once this listing's front and back have been put in it.
  claim before reveal_listing(_, revealed, stock) {
    stock == listing.stock
      and stage(crop: listing.front, side: :front, staged: revealed) returned _
      and stage(crop: listing.back, side: :back, staged: revealed) returned _
  }

  staged = "{staging_folder}/{listing.stock}"
  stage(folder, listing.front, :front, staged)
  stage(folder, listing.back, :back, staged)
  reveal_listing(folder, staged, listing.stock)
}

fn reveal_listing(folder: io.Folder, staged: Str, stock: Str) {
  folder.rename_new(staged, "{listings_folder}/{stock}")
}

fn stage(folder: io.Folder, crop: Str, side: Side, staged: Str) {
  source = "{crops_folder}/{crop}"
  destination = "{staged}/{side.name}{names.extension(crop)}"
  if not folder.exists(destination) {
    folder.rename_new(source, destination)
    return
  }

  // An earlier run began this rename, and may not have made it durable. A power cut can even leave
  // the picture under both names.
  folder.sync(staged)
  if folder.exists(source) and folder.read(source) == folder.read(destination) {
    folder.remove(source)
  }

  folder.sync(source.cut_last('/').0)
}
