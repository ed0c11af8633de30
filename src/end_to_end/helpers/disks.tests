// Reads and changes the files on the simulated machine.
import server/scenarios { main_host, read_file, write_file }

// Lists the pictures below a folder, each with the name of the crop that it came from.
pub fn pictures(folder: Str) -> List<Text> {
  paths = main_host().edit_disk(disk => disk.files.keys())
  var found = List<Text>()
  for path in paths {
    (_, some(below)) = path.cut_text("job/{folder}/") else continue
    found.push("{below}={read_file("job/{folder}/{below}") else "?"}")
  }

  found.sorted()
}

pub fn append(path: Str, rows: Str) { write_file(path, "{read_file(path) else ""}{rows}") }

pub fn retype(list: Str, was: Str, now: Str) {
  write_file(list, (read_file(list) else panic("the list is there")).replace(was, now))
}

pub fn move_crop(crop: Str, to: Str) {
  write_file("job/{to}", crop)
  main_host().edit_disk(disk => { _ = disk.files.swap_remove("job/crops/{crop}") })
}

pub fn remove_file(path: Str) {
  main_host().edit_disk(disk => { _ = disk.files.swap_remove(path) })
}

pub fn make_folder(path: Str) {
  main_host().edit_disk(disk => { disk.folders[path] = true })
}

pub fn remove_folder(path: Str) {
  main_host().edit_disk(disk => {
    disk.files.retain((name, _) => not name.starts_with("{path}/"))
    disk.folders.retain((name, _) => name != path and not name.starts_with("{path}/"))
  })
}

// Writes these files in listings/, and returns them as `pictures` lists them.
pub fn keep_in_listings(paths: Str) -> List<Text> {
  for path in paths.words() { write_file("job/listings/{path}", "mine") }
  paths.words().map(path => "{path}=mine").sorted()
}
