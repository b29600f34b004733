// Saves the sheets, in a folder for each catch mix, and finds those left by other runs.
import io
import system
import ./plan { Schedule }
import ./sheets { Place, Sheet }

pub type WouldReplaceSource {}

// `path` is that of a mix's or a stage's folder, from the output folder.
pub data FolderIsLink { path: Text }

// `folder` is a name directly inside the output folder.
pub type Warning = old_sheets(folder: Text) | not_looked_through(io.Error)

// `source` is the foreman's file, which is never replaced.
pub fn save(out: Path, schedules: [Schedule], source: Path) -> List<Warning> {
  claim never uses files except [files.read, io.make_folders, io.lock, save_mix]
  claim before save_mix(folder, _, _, _) {
    any schedule in schedules { identical(folder, folder_of(schedule, out)) }
  }

  // No mix is touched until all of them have been looked at for links.
  claim before save_mix(_, _, _, _) {
    every schedule in schedules { refuse_links(schedule, out) returned _ }
  }

  io.make_folders(out)

  // Runs take turns by locking the folder itself. Without the slash, `lock` would create a file of
  // that name if the folder had just been removed.
  _lock = io.lock("{out}/")
  for schedule in schedules { refuse_links(schedule, out) }

  opened = io.Folder.open_to_read(out)
  for schedule in schedules {
    mix_folder = folder_of(schedule, out)
    io.make_folders(mix_folder)
    old_stages = find_stages(opened, schedule.mix_name(), :folder)
    save_mix(mix_folder, old_stages, sheets.all_for(schedule), source)
  }

  find_old_sheets(out, schedules) catch e { [:not_looked_through(e)] }
}

// Returns the stage names in a mix's folder that lead to this kind of thing. No link is followed.
fn find_stages(out: io.Folder, mix: Str, kind: system.FileKind) -> List<Text> {
  claim never uses files except [files.read]
  claim if succeeds {
    every name in result { sheets.is_stage_folder(name) }
  }

  // Each is looked up in lower case, so Stage-2 only counts on a disk that ignores case.
  out.list_names(mix)
    .map(name => name.lower_ascii())
    .filter(name => sheets.is_stage_folder(name))
    .filter(name => out.stat("{mix}/{name}")?.kind == kind)
}

// Through a link, saving one mix or stage could replace or remove another's sheets.
fn refuse_links(schedule: Schedule, out: Path) {
  opened = io.Folder.open_to_read(out)
  mix = schedule.mix_name()
  stat = opened.stat(mix) else return
  if stat.kind == :link { fail FolderIsLink { path: mix } }
  if stat.kind != :folder { return }
  if find_stages(opened, mix, :link).first() is some(stage) {
    fail FolderIsLink { path: "{mix}/{stage}" }
  }
}

spec fn is_at(file: Path, folder: Path, places: [Place]) -> Bool {
  any place in places { identical(file, path_of(place, folder)) }
}

fn save_mix(folder: Path, old_stages: [Text], mix_sheets: [Sheet], source: Path) {
  // Nothing is removed or written but this mix's own sheets, and its stage folders once empty.
  claim never uses files except [
    files.read,
    io.make_folders,
    io.remove,
    io.remove_folder_if_empty,
    io.save,
  ]
  claim before io.remove(file, _) { is_at(file, folder, sheets.all_places(old_stages)) }
  claim before io.remove_folder_if_empty(emptied, _) {
    any name in old_stages { identical(emptied, inside(folder, name)) }
  }

  claim before io.save(file, _, _) {
    any sheet in mix_sheets { identical(file, path_of(sheet.place, folder)) }
  }

  claim before io.remove(file, _) { io.is_same_file(file, source) returned false }
  claim before io.save(file, _, _) { io.is_same_file(file, source) returned false }

  // The old sheets all go before any new one comes. A run that's cut short may then leave a sheet
  // missing, but never new settings beside old labels, or a stage of an earlier plan.
  claim before io.save(_, _, _) {
    every place in sheets.all_places(old_stages) {
      io.remove(path_of(place, folder), _) returned _
        or io.is_same_file(path_of(place, folder), source) returned true
    }
  }

  for index, sheet in mix_sheets {
    invariant every done in mix_sheets[..index] {
      io.is_same_file(path_of(done.place, folder), source) returned false
    }

    if io.is_same_file(path_of(sheet.place, folder), source) { fail WouldReplaceSource {} }
  }

  old_places = sheets.all_places(old_stages)
  for index, place in old_places {
    invariant every done in old_places[..index] {
      io.remove(path_of(done, folder), _) returned _
        or io.is_same_file(path_of(done, folder), source) returned true
    }

    file = path_of(place, folder)
    if not io.is_same_file(file, source) { io.remove(file) }
  }

  for name in old_stages { _ = io.remove_folder_if_empty(inside(folder, name)) }
  for sheet in mix_sheets {
    if sheet.place.stage_folder is some(name) { io.make_folders(inside(folder, name)) }
    io.save(path_of(sheet.place, folder), sheet.text)
  }
}

fn folder_of(schedule: Schedule, out: Path) -> Path { "{out}/{schedule.mix_name()}" }

fn inside(folder: Path, name: Str) -> Path { "{folder}/{name}" }

fn path_of(place: Place, folder: Path) -> Path {
  stage = place.stage_folder else return inside(folder, place.file_name)
  inside(inside(folder, stage), place.file_name)
}

fn find_old_sheets(out: Path, schedules: [Schedule]) -> List<Warning> {
  claim never uses files except [files.read]

  // A name can't tell whether this run wrote to a folder, since a disk may ignore case.
  written = schedules.filter_map(schedule => io.stat(folder_of(schedule, out)))
  opened = io.Folder.open_to_read(out)
  var warnings = List<Warning>()
  for entry in opened.list() {
    if not is_other_folder(entry.stat, written) { continue }
    has_sheets = holds_old_sheets(opened, entry.name) catch e {
      warnings.push(:not_looked_through(e))
      continue
    }

    if has_sheets { warnings.push(:old_sheets(entry.name)) }
  }

  warnings
}

// `written` has the folders that this run saved a mix to.
fn is_other_folder(stat: io.Stat, written: [io.Stat]) -> Bool {
  stat.kind == :folder and not written.any(other => other.is_same_file(stat))
}

// Whether a sheet is directly in a mix's folder, or in this stage folder of it.
fn holds_sheets(out: io.Folder, mix: Str, stage_folder: Text?) -> Bool {
  folder = if stage_folder is some(stage) { "{mix}/{stage}" } else { "{mix}" }
  sheets.places_in(stage_folder).any(place => out.stat("{folder}/{place.file_name}")?.kind == :file)
}

fn holds_old_sheets(out: io.Folder, mix: Str) -> Bool {
  holds_sheets(out, mix, none)
    or find_stages(out, mix, :folder).any(stage => holds_sheets(out, mix, stage))
}
