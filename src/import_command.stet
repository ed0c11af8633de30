// Adds the new crops in a job's boxes.csv to its crops.csv, in one save.
import io
import ./boxes { CropBox }
import ./folders { crops_folder }
import ./import_plans { Import, KnownCrops }
import ./import_rows
import ./jobs { Job }
import ./listings { Ledger }
import ./lists { crops_file }
import ./tables { Mistake }

pub fn add_new_crops(folder: io.Folder) -> Import {
  // It saves at most once, and moves and removes nothing.
  claim io.Folder.save.calls.size <= 1
  claim io.Folder.rename_new never called and io.Folder.remove never called

  // What's saved is all that the file had when it was last read, and then the plan's rows.
  claim before io.Folder.save(_, _, saved, _, _) {
    last folders.read_if_present(name: crops_file) returned had
      and (had.is_blank() or saved.starts_with(had))
      and last import_plans.plan returned made
      and last import_rows.with_crops(text: had, rows: made.rows) returned updated
      and saved == updated
  }

  // No filed card or leftover comes back, in any case.
  claim before import_rows.with_crops(_, rows) {
    last folders.read_ledger returned ledger
      and last folders.read_leftovers returned left
      and every row in rows { not import_plans.is_filed_or_left(row.crop, ledger, left) }
  }

  all = boxes.read(folder.read_text(boxes.file))
  typed = folders.read_if_present(folder, crops_file)

  // The pairs, and whether the filed cards agree with the lists, are left to the other commands.
  listed = lists.parse(folder.read_text(lists.stock_file), typed, pairs: "")
  job = Job(listed, filed: Ledger(), stacks: [])
  known = KnownCrops(job.batches, folders.read_ledger(folder), folders.read_leftovers(folder))
  for box in all {
    if known.is_new(box.crop) { check_new_crop(folder, job, box) }
  }

  planned = import_plans.plan(all, job.batches, known)
  if planned.rows.is_empty() {
    folder.sync()  // A run that was killed may have saved its rows without syncing them.
  } else {
    save_crops(folder, typed, import_rows.with_crops(typed, planned.rows))
  }

  planned
}

fn check_new_crop(folder: io.Folder, job: Job, box: CropBox) {
  jobs.check_crop_name(box.crop, box.origin)
  _ = job.find_batch(box.image.batch, box.origin)
  _ = folder.open("{crops_folder}/{box.crop}") catch e {
    fail Mistake { origin: box.origin, message: "its picture can't be opened: {e.unquoted()}" }
  }
}

// The collector may have edited the file while the pictures were looked for.
fn save_crops(folder: io.Folder, typed: Str, updated: Str) {
  if folders.read_if_present(folder, crops_file) != typed {
    fail Mistake { origin: crops_file, message: "it has just changed: run import again" }
  }

  folder.save(crops_file, updated)
}
