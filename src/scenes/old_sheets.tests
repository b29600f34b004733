// The warnings about sheets that a run didn't write.
import tasks
import server/scenarios { CommandResult, main_host, read_file, run_command, write_file }
import ../main { legend, old_sheets_in, paths_in, sheet_names, short_trip, summer_trip, with_tool }

test "a dropped mix's sheets are warned about, and left as they are" with scenarios {
  old_labels = "Humber\nOrder B-2\nCod, H&G\nGrade 4+ kg\nChute 2, setup 979B7F\n"
  expected = """
    MIX summer, setup A41363

    GRADER SETTINGS
    Species      Whole weight    Chute  Catch  Packed for
    Cod          0 to 1499 g         3   4.3%  (leftovers)
    Cod          1500 to 5997 g      1  38.6%  A-1
    Cod          5998 g and up       3  17.2%  (leftovers)
    Haddock      0 to 1428 g         3   8.6%  (leftovers)
    Haddock      1429 g and up       2  31.4%  H-3
    (any other)  0 g and up          3     0%  (leftovers)

    ORDERS
    Order  Priority  Product            Whole weight    Chutes  First  Later  Missed
    A-1           1  Cod H&G 1-4 kg     1500 to 5997 g  1       38.6%     0%      0%
    H-3           2  Haddock H&G 1+ kg  1429 g and up   2       31.4%     0%      0%
    {legend}

    Every order has a chute.

    """
  with_tool(() => {
    write_file("trip", summer_trip)
    write_file("sheets/winter/labels.txt", old_labels)
    expect run_command("trip --out sheets") == CommandResult {
      stdout: expected,
      stderr: "chutes: sheets/winter has sheets that this run didn't write\n",
    }

    expect read_file("sheets/winter/labels.txt") == old_labels
  })
}

// In order of their names.
const folder_names: List<Text> = ["Winter", "høst", "winter", "winter-2"]

const saved_names: List<Text> =
  sheet_names + ["plan.txt", "stage-1/cards.txt", "stage-10/settings.csv"]

const file_names: List<Text> = saved_names
  + ["notes.txt", "labels.txt.bak", "old/labels.txt", "stage-1/plan.txt", "stage-01/cards.txt"]

type FolderIndex = Int where 0 <= it <= 3
type FileIndex = Int where 0 <= it <= 11
type Action = save(first: FolderIndex, second: FolderIndex) | leave_file(FolderIndex, FileIndex)
type Actions = List<Action> where it.size <= 6

fn contents_of(folder: Str) -> List<Text?> {
  file_names.map(file => read_file("out/{folder}/{file}"))
}

fn expect_save_to_warn(mixes: [Text]) {
  others = folder_names.filter(name => not mixes.has(name))
  before = others.map(name => contents_of(name))
  stale = others.filter(name => saved_names.any(file => read_file("out/{name}/{file}") is not none))
  catches = mixes.map(name => "[mix {name}]\nCod | 1-6 kg | 80%\n").join("")
  write_file("trip", short_trip.cut_text("[mix").0 + catches)
  expect run_command("trip -o out") == CommandResult {
    stdout: run_command("trip").stdout,
    stderr: stale.map(name => old_sheets_in("out/{name}")).join(""),
  }

  expect others.map(name => contents_of(name)) == before
}

test "after any saves, each sheet is this run's or is warned about and unchanged" (actions: Actions)
    with scenarios {
  with_tool(() => {
    write_file("out/labels.txt", "This isn't in a mix's folder.")
    for action in actions + [:save(1, 1)] {
      match action {
        :leave_file(folder, file) =>
          write_file("out/{folder_names[folder]}/{file_names[file]}", "x")
        :save(first, second) => {
          var mixes: List<Text> = [folder_names[first], folder_names[second]]
          mixes.dedup_by(name => name.lower_ascii())
          expect_save_to_warn(mixes)
        }
      }
    }
  })
}

test "a dropped mix's plan or stages are warned about once, and left as they are" with scenarios {
  paths: List<Text> = each(["plan.txt"], ["stage-2/labels.txt"], saved_names)
  with_tool(() => {
    for path in paths { write_file("out/autumn/{path}", "old") }
    for path in ["stage-1", "stage-2/notes.txt", "plan.txt/page"] {
      write_file("out/spring/{path}", "x")
    }

    before = paths_in("out/autumn")
    expect run_command("trip -o out").stderr == old_sheets_in("out/autumn")
    expect paths_in("out/autumn") == before
    expect paths.all(path => read_file("out/autumn/{path}") == "old")
  })
}

test "a folder that's written under another spelling isn't warned about" with scenarios {
  with_tool(() => {
    main_host().edit_disk(disk => { disk.ignores_case = true })
    write_file("out/WINTER/labels.txt", "old")
    expect run_command("trip -o out").stderr == ""
    expect read_file("out/WINTER/labels.txt")?.contains("B02C89") == true
  })
}

test "a warning is one line, and a folder with a sheet's name isn't a sheet" with scenarios {
  with_tool(() => {
    for path in ["last year/cards.txt", "two\nlines/cards.txt", "scans/labels.txt/page"] {
      write_file("out/{path}", "x")
    }

    expect run_command("trip -o out/").stderr
      == old_sheets_in("out/last year") + old_sheets_in(`out/two\x0alines`)
  })
}

test "a folder that can't be looked into is warned of, and hides no other" with scenarios {
  with_tool(() => {
    for name in ["autumn", "spring"] { write_file("out/{name}/overview.txt", "old") }
    main_host().edit_disk(disk => { disk.denied = ["out/autumn/overview.txt"] })
    expect run_command("trip -o out") == CommandResult {
      stdout: run_command("trip").stdout,
      stderr: "chutes: couldn't look through out for old sheets: "
        + "\"out/autumn/overview.txt\": access is denied\n"
        + old_sheets_in("out/spring"),
    }
  })
}

test "a folder is warned about as soon as a sheet is found, though the rest is denied"
    with scenarios {
  (found, denied) =
    each(("settings.csv", "plan.txt"), ("stage-1/cards.txt", "stage-2/overview.txt"))
  with_tool(() => {
    for path in [found, denied] { write_file("out/autumn/{path}", "old") }
    main_host().edit_disk(disk => { disk.denied = ["out/autumn/{denied}"] })
    expect run_command("trip -o out").stderr == old_sheets_in("out/autumn")
  })
}

test "an output folder that can't be looked through is warned of instead" with scenarios {
  with_tool(() => {
    write_file("out/autumn/overview.txt", "old")
    main_host().edit_disk(disk => { disk.denied = ["out/autumn"] })
    expect run_command("trip -o out") == CommandResult {
      stdout: run_command("trip").stdout,
      stderr: "chutes: couldn't look through out for old sheets: \"out\": access is denied\n",
    }
  })
}

test "whatever fails, old sheets are unchanged, and only a save that succeeds warns"
    with scenarios {
  with_tool(() => {
    write_file("out/autumn/labels.txt", "old")
    var result = CommandResult {}
    simulate(() => { result = run_command("trip -o out") })

    expect read_file("out/autumn/labels.txt") == "old"
    if result.exit_code == 0 {
      expect result.stderr == old_sheets_in("out/autumn")
        or result.stderr.starts_with("chutes: couldn't look through out for old sheets: ")
    } else {
      expect not result.stderr.contains("didn't write")
    }
  })
}

test "of two runs at once with different mixes, the later warns of the other's" with scenarios {
  with_tool(() => {
    write_file("other", summer_trip)
    var warnings = List<Text>()
    simulate(only: [], () => {
      warnings = tasks.map(["trip", "other"], file => run_command("{file} -o out").stderr)
    })

    expect warnings == ["", old_sheets_in("out/winter")]
      or warnings == [old_sheets_in("out/summer"), ""]
  })
}
