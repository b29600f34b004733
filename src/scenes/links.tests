// Saving to an output folder that has links in it.
import file_details
import io
import server/scenarios { CommandResult, main_host, read_file, run_command, write_file }
import ../main { paths_in, sheets_in, staged_trip, with_tool }

// Saves two mixes of three stages over an earlier run's, with a link at this path in "out". Returns
// the result, and whether all else in "out" is as it was.
fn save_with_link(path: Str, target: Str) -> (CommandResult, Bool) {
  summer = "\n[mix summer]\ncatch 100 t\nCod | 1-6 kg | 80%\nSaithe | 1-5 kg | 20%"
  write_file("trip", staged_trip + summer)
  for folder in ["winter", "winter/stage-1", "winter/keep", "summer/stage-4"] {
    write_file("out/{folder}/cards.txt", "old")
  }

  out = io.Folder.open_to_edit("out")
  out.remove_tree(path)
  file_details.make_symlink_below(out, path, target)
  before = (paths_in("out"), sheets_in("out"))
  result = run_command("trip -o out")
  (result, (paths_in("out"), sheets_in("out")) == before)
}

// Returns where a link at this path in "out" might lead, each as seen from the link.
fn link_targets(path: Str) -> List<Text> {
  ["winter", "summer", "winter/stage-1", "winter/keep", "winter/keep/cards.txt", "missing"].map(
    target => "../".repeat(path.count("/")) + target
  )
}

test "a link for a mix or a stage stops the whole save, wherever it leads" with scenarios {
  path = each("winter", "summer", "winter/stage-2", "winter/stage-9", "summer/stage-1")
  target = each(link_targets(path))
  with_tool(() => {
    stderr = "chutes: nothing was saved, since out/{path} is a link: remove or rename it\n"
    expect save_with_link(path, target) == (CommandResult { exit_code: 3, stderr }, true)
  })
}

test "with a link of any other name, every mix and stage gets its own sheets" with scenarios {
  set_time_limit(120s)
  path = each("autumn", "stage-1", "winter/Stage-2", "winter/stage-02", "winter/keep/stage-1")
  target = each(link_targets(path))
  with_tool(() => {
    (result, _) = save_with_link(path, target)
    expect result == run_command("trip -o fresh")
    expect sheets_in("out").filter(sheet => sheet.0 != "winter/keep/cards.txt")
      == sheets_in("fresh")
    expect read_file("out/winter/keep/cards.txt") == "old"
  })
}

test "no sheet is saved through a link to another" with scenarios {
  // The link is replaced, unless it leads out of its folder.
  (target, exit_code) = each(("cards.txt", 0), ("../keep/cards.txt", 3))
  with_tool(() => {
    (result, is_unchanged) = save_with_link("winter/stage-1/labels.txt", target)
    expect (result.exit_code, is_unchanged) == (exit_code, exit_code == 3)
    expect run_command("trip -o fresh").exit_code == 0
    expect is_unchanged or sheets_in("out/winter/stage-1") == sheets_in("fresh/winter/stage-1")
  })
}

test "a link under another spelling stops the save on a disk that ignores case" with scenarios {
  path = each("SUMMER", "winter/Stage-2")
  with_tool(() => {
    main_host().edit_disk(disk => { disk.ignores_case = true })
    (result, is_unchanged) = save_with_link(path, "winter/stage-1")
    expect result.exit_code == 3 and is_unchanged
    expect result.stderr.contains("out/{path.lower_ascii()} is a link")
  })
}
