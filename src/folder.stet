// Saves the sheets, in a folder for each catch mix, and finds those left by other runs.
import io
import ./plan { Schedule }
import ./sheets { Place, Sheet }

pub type WouldReplaceSource {}

// `path` is that of a mix's or a stage's folder, from the output folder.
pub data FolderIsLink { path: Text }

// `folder` is a name directly inside the output folder.
pub type Warning = old_sheets(folder: Text) | not_looked_through(io.Error)

// `source` is the foreman's file, which is never replaced.
pub fn save(out: Path, schedules: [Schedule], source: Path) -> List<Warning> {
  claim never uses files except [files.read, io.make_folders, io.lock, save_mix]
  claim before save_mix(folder, _, _, _) {
    any schedule in schedules { identical(folder, folder_of(schedule, out)) }
  }

  // No mix is touched until all of them have been looked at for links.
  claim before save_mix(_, _, _, _) {
    every schedule in schedules { refuse_links(schedule, out) returned _ }
  }

  io.make_folders(out)
  _lock = io.lock("{out}/")
  for schedule in schedules { refuse_links(schedule, out) }

  for schedule in schedules {
    mix_folder = folder_of(schedule, out)
    io.make_folders(mix_folder)
    save_mix(mix_folder, find_stage_folders(mix_folder), sheets.all_for(schedule), source)
  }

  find_old_sheets(out, schedules) catch e { [:not_looked_through(e)] }
}

// Returns the names to look for stages by, in a folder that lists these. Only on a disk that
// ignores case does stage-2 then lead to one that's listed as Stage-2.
fn stage_names(listed: [Text]) -> List<Text> {
  listed.map(name => name.lower_ascii()).filter(name => sheets.is_stage_folder(name))
}

// Through a link, saving one mix or stage could replace or remove another's sheets.
fn refuse_links(schedule: Schedule, out: Path) {
  opened = io.Folder.open_to_read(out)
  mix = schedule.mix_name()
  stat = opened.stat(mix) else return
  if stat.kind == :link { fail FolderIsLink { path: mix } }
  if stat.kind != :folder { return }
  for stage in stage_names(opened.list_names(mix)) {
    path = "{mix}/{stage}"
    if opened.stat(path)?.kind == :link { fail FolderIsLink { path } }
  }
}

// Returns the names of the stage folders that a mix's folder has.
fn find_stage_folders(folder: Path) -> List<Text> {
  claim never uses files except [files.read]
  claim if succeeds {
    every name in result { sheets.is_stage_folder(name) }
  }

  stage_names(io.list_names(folder)).filter(name => io.stat(inside(folder, name))?.kind == :folder)
}

spec fn is_at(file: Path, folder: Path, places: [Place]) -> Bool {
  any place in places { identical(file, path_of(place, folder)) }
}

fn save_mix(folder: Path, old_stages: [Text], mix_sheets: [Sheet], source: Path) {
  // Nothing is removed or written but this mix's own sheets, and its stage folders once empty.
  claim never uses files except [
    files.read,
    io.make_folders,
    io.remove,
    io.remove_folder_if_empty,
    io.save,
  ]
  claim before io.remove(file, _) { is_at(file, folder, sheets.all_places(old_stages)) }
  claim before io.remove_folder_if_empty(emptied, _) {
    any name in old_stages { identical(emptied, inside(folder, name)) }
  }

  claim before io.save(file, _, _) {
    any sheet in mix_sheets { identical(file, path_of(sheet.place, folder)) }
  }

  claim before io.remove(file, _) { io.is_same_file(file, source) returned false }
  claim before io.save(file, _, _) { io.is_same_file(file, source) returned false }

  // The old sheets all go before any new one comes. A run that's cut short may then leave a sheet
  // missing, but never new settings beside old labels, or a stage of an earlier plan.
  claim before io.save(_, _, _) {
    every place in sheets.all_places(old_stages) {
      io.remove(path_of(place, folder), _) returned _
        or io.is_same_file(path_of(place, folder), source) returned true
    }
  }

  for index, sheet in mix_sheets {
    invariant every done in mix_sheets[..index] {
      io.is_same_file(path_of(done.place, folder), source) returned false
    }

    if io.is_same_file(path_of(sheet.place, folder), source) { fail WouldReplaceSource {} }
  }

  old_places = sheets.all_places(old_stages)
  for index, place in old_places {
    invariant every done in old_places[..index] {
      io.remove(path_of(done, folder), _) returned _
        or io.is_same_file(path_of(done, folder), source) returned true
    }

    file = path_of(place, folder)
    if not io.is_same_file(file, source) { io.remove(file) }
  }

  for name in old_stages { _ = io.remove_folder_if_empty(inside(folder, name)) }
  for sheet in mix_sheets {
    if sheet.place.stage_folder is some(name) { io.make_folders(inside(folder, name)) }
    io.save(path_of(sheet.place, folder), sheet.text)
  }
}

fn folder_of(schedule: Schedule, out: Path) -> Path { "{out}/{schedule.mix_name()}" }

fn inside(folder: Path, name: Str) -> Path { "{folder}/{name}" }

fn path_of(place: Place, folder: Path) -> Path {
  stage = place.stage_folder else return inside(folder, place.file_name)
  inside(inside(folder, stage), place.file_name)
}

fn find_old_sheets(out: Path, schedules: [Schedule]) -> List<Warning> {
  claim never uses files except [files.read]

  // A name can't tell whether this run wrote to a folder, since a disk may ignore case.
  written = schedules.filter_map(schedule => io.stat(folder_of(schedule, out)))
  opened = io.Folder.open_to_read(out)
  var warnings = List<Warning>()
  for entry in opened.list() {
    if not is_other_folder(entry.stat, written) { continue }
    has_sheets = holds_old_sheets(opened, entry.name) catch e {
      warnings.push(:not_looked_through(e))
      continue
    }

    if has_sheets { warnings.push(:old_sheets(entry.name)) }
  }

  warnings
}

// `written` has the folders that this run saved a mix to.
fn is_other_folder(stat: io.Stat, written: [io.Stat]) -> Bool {
  stat.kind == :folder and not written.any(other => other.is_same_file(stat))
}

fn holds_sheets(out: io.Folder, name: Str) -> Bool {
  sheets.Kind.all.any(kind => out.stat("{name}/{kind.file_name}")?.kind == :file)
}

// Whether the folder holds any of the four sheets, a plan or a stage's sheets.
fn holds_old_sheets(out: io.Folder, name: Str) -> Bool {
  if holds_sheets(out, name) { return true }
  if out.stat("{name}/{sheets.plan_file_name}")?.kind == :file { return true }
  stage_names(out.list_names(name)).any(stage => {
    out.stat("{name}/{stage}")?.kind == :folder and holds_sheets(out, "{name}/{stage}")
  })
}
