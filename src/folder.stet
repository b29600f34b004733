// Saves the sheets, in a folder for each catch mix, and finds those left by other runs.
import io
import ./setup { Setup }
import ./sheets

pub type WouldReplaceSource {}

// `folder` is a name directly inside the output folder.
pub type Warning = old_sheets(folder: Text) | not_looked_through(io.Error)

// `source` is the foreman's file, which is never replaced.
pub fn save(out: Path, setups: [Setup], source: Path) -> List<Warning> {
  claim never uses files except [files.read, io.make_folders, io.lock, save_mix]
  claim before save_mix(folder, _, _) {
    any setup in setups { identical(folder, folder_of(setup, out)) }
  }

  io.make_folders(out)
  _lock = io.lock("{out}/")
  for setup in setups {
    save_mix(folder_of(setup, out), sheets.all_for(setup), source)
  }

  find_old_sheets(out, setups) catch e { [:not_looked_through(e)] }
}

spec fn is_sheet(file: Path, folder: Path, mix_sheets: [sheets.Sheet]) -> Bool {
  any sheet in mix_sheets { identical(file, path_of(sheet, folder)) }
}

fn save_mix(folder: Path, mix_sheets: [sheets.Sheet], source: Path) {
  // Nothing is removed or written but this mix's own sheets.
  claim never uses files except [files.read, io.make_folders, io.remove, io.save]
  claim before io.remove(file, _) { is_sheet(file, folder, mix_sheets) }
  claim before io.save(file, _, _) { is_sheet(file, folder, mix_sheets) }

  claim before io.remove(file, _) { io.is_same_file(file, source) returned false }
  claim before io.save(file, _, _) { io.is_same_file(file, source) returned false }

  // The old sheets all go before any new one comes. A run that's cut short may then leave a sheet
  // missing, but never new settings beside old labels.
  claim before io.save(_, _, _) {
    every sheet in mix_sheets { io.remove(path_of(sheet, folder), _) returned _ }
  }

  io.make_folders(folder)
  for index, sheet in mix_sheets {
    invariant every done in mix_sheets[..index] {
      io.is_same_file(path_of(done, folder), source) returned false
    }

    if io.is_same_file(path_of(sheet, folder), source) { fail WouldReplaceSource {} }
  }

  for index, sheet in mix_sheets {
    invariant every done in mix_sheets[..index] { io.remove(path_of(done, folder), _) returned _ }

    io.remove(path_of(sheet, folder))
  }

  for sheet in mix_sheets { io.save(path_of(sheet, folder), sheet.text) }
}

fn folder_of(setup: Setup, out: Path) -> Path { "{out}/{setup.mix.name}" }

fn path_of(sheet: sheets.Sheet, folder: Path) -> Path { "{folder}/{sheet.file_name}" }

fn find_old_sheets(out: Path, setups: [Setup]) -> List<Warning> {
  claim never uses files except [files.read]

  // A name can't tell whether this run wrote to a folder, since a disk may ignore case, and a mix's
  // folder may be a link to another.
  written = setups.filter_map(setup => io.stat(folder_of(setup, out)))
  opened = io.Folder.open_to_read(out)
  var warnings = List<Warning>()
  for entry in opened.list() {
    if entry.stat.kind != :folder or written.any(stat => stat.is_same_file(entry.stat)) { continue }
    has_sheets = holds_sheets(opened, entry.name) catch e {
      warnings.push(:not_looked_through(e))
      continue
    }

    if has_sheets { warnings.push(:old_sheets(entry.name)) }
  }

  warnings
}

fn holds_sheets(out: io.Folder, name: Str) -> Bool {
  sheets.Kind.all.any(kind => out.stat("{name}/{kind.file_name}")?.kind == :file)
}
