// Saves the sheets, in a folder for each catch mix.
import io
import ./setup { Setup }
import ./sheets

pub type WouldReplaceSource {}

// `source` is the foreman's file, which is never replaced.
pub fn save(out: Path, setups: [Setup], source: Path) {
  io.make_folders(out)
  _lock = io.lock("{out}/")
  for setup in setups {
    save_mix("{out}/{setup.mix.name}", sheets.all_for(setup), source)
  }
}

fn save_mix(folder: Path, mix_sheets: [sheets.Sheet], source: Path) {
  io.make_folders(folder)
  for sheet in mix_sheets {
    if io.is_same_file("{folder}/{sheet.file_name}", source) { fail WouldReplaceSource {} }
  }

  // The old sheets all go before any new one comes. A run that's cut short may then leave a sheet
  // missing, but never new settings beside old labels.
  for sheet in mix_sheets { io.remove("{folder}/{sheet.file_name}") }
  for sheet in mix_sheets { io.save("{folder}/{sheet.file_name}", sheet.text) }
}
