// Reads a job's folder.
import error
import io
import system
import ./deduction { Caution }
import ./jobs { Job }
import ./leftovers { Leftovers }
import ./listings { Ledger }
import ./lists
import ./names
import ./plans { Plan }

pub const crops_folder = "crops"
pub const listings_folder = "listings"

pub fn read_ledger(folder: io.Folder) -> Ledger {
  listings.read_ledger(read_if_present(folder, listings.ledger_file))
}

pub fn read_leftovers(folder: io.Folder) -> Leftovers {
  if not folder.exists(leftovers.file) { return Leftovers {} }
  leftovers.from_json(folder.read_text(leftovers.file))
}

pub fn read_plan(folder: io.Folder, caution: Caution, left: Leftovers) -> Plan {
  ledger = read_ledger(folder)
  job = read_job(folder, ledger, left)
  plan = plans.make(job.batches, ledger, caution)
  for listing in plan.ready() { check_can_be_filed(folder, listing) }
  plan
}

fn read_job(folder: io.Folder, ledger: Ledger, left: Leftovers) -> Job {
  listed = lists.parse(
    folder.read_text(lists.stock_file),
    folder.read_text(lists.crops_file),
    read_if_present(folder, lists.pairs_file),
  )

  // This comes first, since a leftover can cause other mistakes, such as a crop with no batch.
  if left.has_repeats() { left.check(ledger, listed) }

  Job(listed, ledger, left.stacks)
}

// Finds what would otherwise stop the filing halfway.
fn check_can_be_filed(folder: io.Folder, listing: listings.Listing) {
  for crop in [listing.front, listing.back] { _ = folder.open("{crops_folder}/{crop}") }
  check_has_room(folder, listing)
}

// Fails unless the listing's place is free, or has a folder that its pictures can be added to.
pub fn check_has_room(folder: io.Folder, listing: listings.Listing) {
  path = "{listings_folder}/{listing.stock}"
  if not folder.exists(path) { return }
  if kind_of(folder, path) != :folder { fail folder.error(path, :exists) }
  check_none_in_the_way(folder, path, listing, [])
}

// Fails if a folder has something in a picture's place, or what would be a second front or back.
// `added` are the names of pictures that a filing has put there.
pub fn check_none_in_the_way(
  folder: io.Folder,
  path: Str,
  listing: listings.Listing,
  added: [Text],
) {
  claim if succeeds {
    any io.Folder.list_names(_, listed) returned found {
      listed == path and every name in found { is_harmless(path, name, added) }
    }
  }

  // Names that differ only in case are the same file on many disks.
  needed = listing.picture_names().map(name => name.lower_ascii())
  entries = folder.list_names(path)
  for at, name in entries {
    invariant every earlier in entries[..at] { is_harmless(path, earlier, added) }

    if added.has(name) { continue }
    inside = "{path}/{name}"
    if needed.has(name.lower_ascii())
        or (names.is_front_or_back(name) and kind_of(folder, inside) != :folder) {
      advice = "rename it, since the card's own pictures are called front and back"
      fail error.other(system.unquoted_line("{folder.error(inside, :exists)}: {advice}"))
    }
  }
}

// Whether this name in the folder has been seen not to be a second front or back.
spec fn is_harmless(parent: Str, name: Str, added: [Text]) -> Bool {
  added.has(name)
    or not names.is_front_or_back(name)
    or kind_of(path: "{parent}/{name}") returned some(:folder)
}

// Returns none if nothing is there. A link to a folder isn't one, so nothing is below it.
pub fn kind_of(folder: io.Folder, path: Str) -> system.FileKind? {
  stat = folder.stat(path) catch io.Error { reason: :link | :not_folder, .. } { none }
  stat?.kind
}

pub fn read_if_present(folder: io.Folder, name: Str) -> Text {
  folder.read_text(name) catch io.Error { reason: :missing, .. } { "" }
}
