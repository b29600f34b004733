// Saves the sheets, in a folder for each catch mix.
import io
import ./setup { Setup }
import ./sheets

pub type WouldReplaceSource {}

// `source` is the foreman's file, which is never replaced.
pub fn save(out: Path, setups: [Setup], source: Path) {
  io.make_folders(out)
  _lock = io.lock("{out}/")
  for setup in setups {
    save_mix("{out}/{setup.mix.name}", sheets.all_for(setup), source)
  }
}

fn save_mix(folder: Path, mix_sheets: [sheets.Sheet], source: Path) {
  claim before io.remove(file, _) { io.is_same_file(file, source) returned false }
  claim before io.save(file, _, _) { io.is_same_file(file, source) returned false }

  // The old sheets all go before any new one comes. A run that's cut short may then leave a sheet
  // missing, but never new settings beside old labels.
  claim before io.save(_, _, _) {
    every sheet in mix_sheets { io.remove(path_of(sheet, folder), _) returned _ }
  }

  io.make_folders(folder)
  for index, sheet in mix_sheets {
    invariant every done in mix_sheets[..index] {
      io.is_same_file(path_of(done, folder), source) returned false
    }

    if io.is_same_file(path_of(sheet, folder), source) { fail WouldReplaceSource {} }
  }

  for index, sheet in mix_sheets {
    invariant every done in mix_sheets[..index] { io.remove(path_of(done, folder), _) returned _ }

    io.remove(path_of(sheet, folder))
  }

  for sheet in mix_sheets { io.save(path_of(sheet, folder), sheet.text) }
}

fn path_of(sheet: sheets.Sheet, folder: Path) -> Path { "{folder}/{sheet.file_name}" }
