// Checks that the cards in the ledger really were filed, or are about to be. Nothing here changes a
// file.
import io
import ./folders { crops_folder, kind_of, listings_folder }
import ./listings { Ledger, Listing, picture_path }
import ./sheets { Side }
import ./staging { borrowed_folder, staging_folder }
import ./tables { Mistake }

// Fails if the ledger has cards that no filing will move, as it does once a staging folder is lost.
pub fn check_none_stuck(folder: io.Folder, ledger: Ledger) {
  stuck = ledger.listings.filter(listing => is_stuck(folder, listing))
  first = stuck.first() else return
  count = stuck.size.with_noun("such card", "such cards")
  problem = "{first.stock} still has a crop in {crops_folder}/, and no listing that matches ({count} in all)"
  refile = "taking out their rows lets them be filed again, once both crops are there and nothing is in the way at {listings_folder}/{first.stock}"
  strays = [first.front, first.back].filter(crop => has_crop(folder, crop)).join(" and ")
  keep = "if its listing is right and the crop is a stray, move {strays} out of {crops_folder}/"
  fail Mistake { origin: listings.ledger_file, message: "{problem}: {refile}; or {keep}" }
}

// A listing may have been moved away, but then its crops are gone too.
fn is_stuck(folder: io.Folder, listing: Listing) -> Bool {
  (has_crop(folder, listing.front) or has_crop(folder, listing.back))
    and kind_of(folder, "{staging_folder}/{listing.stock}") != :folder
    and kind_of(folder, "{borrowed_folder}/{listing.stock}") != :folder
    and not has_listing(folder, listing)
}

// A front or a back may just be the collector's own, so each has to match any crop that's left.
fn has_listing(folder: io.Folder, listing: Listing) -> Bool {
  [(Side.front, listing.front), (Side.back, listing.back)].all(((side, crop)) => {
    picture = picture_path("{listings_folder}/{listing.stock}", crop, side)
    source = "{crops_folder}/{crop}"
    if kind_of(folder, picture) != :file { return false }
    kind = kind_of(folder, source) else return true
    kind is :file and folder.read(source) == folder.read(picture)
  })
}

fn has_crop(folder: io.Folder, crop: Str) -> Bool {
  kind_of(folder, "{crops_folder}/{crop}") is not none
}
