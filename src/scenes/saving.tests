// What a save writes and removes, even if it fails or another run saves at the same time.
import server/scenarios {
  CommandResult, check_concurrent, main_host, read_file, run_command, write_file,
}
import ../main {
  paths_in, saved, shared_chute_trip, sheet_names, sheets_in, short_trip, staged_trip, with_tool,
}

test "each mix gets a folder with its own sheets" with scenarios {
  with_tool(() => {
    write_file("trip", short_trip + "\n[mix høst]\nSei | 0-2 kg | 100%\n")
    result = run_command("trip --out out")
    expect result == run_command("trip")
    expect result.stdout.starts_with(read_file("out/winter/overview.txt") else "missing")
    for name in sheet_names {
      expect read_file("out/winter/{name}")?.contains("B02C89") == true
      expect read_file("out/høst/{name}")?.contains("B02C89") == false
    }

    expect read_file("out/høst/settings.csv")?.contains("\nSei,500,999,2,") == true
  })
}

fn stage_paths(stages: Int) -> List<Text> {
  var paths: List<Text> = ["plan.txt"]
  for number in 1..=stages {
    paths += ["stage-{number}/"] + sheet_names.map(name => "stage-{number}/{name}")
  }

  paths.sorted()
}

test "a staged mix's folder has the plan as printed, and each stage's four sheets" with scenarios {
  with_tool(() => {
    write_file("trip", staged_trip)
    result = run_command("trip -o out")
    expect result == run_command("trip")
    expect paths_in("out/winter") == stage_paths(3)
    overviews = [1, 2, 3].map(number => saved("stage-{number}/overview.txt"))
    expect result.stdout == (overviews + [saved("plan.txt")]).join("\n\n")

    // Stage 2 has the sheets of a trip that has no A-1 and isn't planned in stages.
    second = sheet_names.map(name => saved("stage-2/{name}"))
    plain = staged_trip.replace("A-1", "# A-1").replace("catch", "# catch")
    write_file("trip", plain.replace(" | 24,5 t", "").replace(" | 12000 kg", ""))
    expect run_command("trip -o out").exit_code == 0
    expect second == sheet_names.map(name => saved(name).replace("winter,", "winter, stage 2,"))
    expect second[1].ends_with("\nMix winter, stage 2, setup C6D9C7\n")
  })
}

test "saving removes an earlier plan and its stages, and nothing else" with scenarios {
  old_sheets: List<Text> = ["plan.txt", "stage-3/labels.txt", "stage-12/cards.txt"]
    + sheet_names.map(name => "stage-1/{name}")
  others: List<Text> = [
    "notes.txt", "stage-2", "stage-3/notes.txt", "stage-3/plan.txt", "stage-3/old/cards.txt",
    "stage-0/cards.txt", "stage-01/cards.txt", "stage-1-old/cards.txt", "stage-/cards.txt",
    "Stage-4/cards.txt",
  ]

  with_tool(() => {
    for path in old_sheets + others { write_file("out/winter/{path}", "old") }
    expect run_command("trip -o out") == run_command("trip")
    paths = paths_in("out/winter")
    expect paths.filter(path => not path.ends_with("/")) == (others + sheet_names).sorted()
    expect not paths.has("stage-1/") and not paths.has("stage-12/") and paths.has("stage-3/")
    expect others.all(path => read_file("out/winter/{path}") == "old")
  })
}

test "a stage under another spelling is removed from a disk that ignores case" with scenarios {
  with_tool(() => {
    main_host().edit_disk(disk => { disk.ignores_case = true })
    write_file("out/winter/STAGE-4/Cards.txt", "old")
    expect run_command("trip -o out").exit_code == 0
    expect paths_in("out/winter") == sheet_names.sorted()
  })
}

test "the foreman's file is never replaced, and a failed save exits with 3" with scenarios {
  with_tool(() => {
    expect run_command("trip -o out").exit_code == 0
    write_file("out/winter/labels.txt", short_trip)
    expect run_command("out/winter/labels.txt -o out") == CommandResult {
      exit_code: 3,
      stderr: "chutes: the sheets weren't all saved: one would replace out/winter/labels.txt\n",
    }

    expect read_file("out/winter/labels.txt") == short_trip
    expect run_command("trip -o trip").exit_code == 3
  })
}

test "a save that would replace the foreman's file writes nothing beside it" with scenarios {
  source = "sheets/winter/labels.txt"
  with_tool(() => {
    write_file(source, shared_chute_trip)
    expect run_command("{source} --out sheets") == CommandResult {
      exit_code: 3,
      stderr: "chutes: the sheets weren't all saved: one would replace {source}\n",
    }

    expect sheets_in("sheets") == [("winter/labels.txt", shared_chute_trip)]
  })
}

test "a new sheet never replaces the foreman's file, and the old plan then stays" with scenarios {
  source = "out/winter/{each("plan.txt", "stage-3/labels.txt")}"
  with_tool(() => {
    write_file("trip", staged_trip)
    expect run_command("trip -o out").exit_code == 0
    write_file(source, staged_trip)
    expect run_command("{source} -o out") == CommandResult {
      exit_code: 3,
      stderr: "chutes: the sheets weren't all saved: one would replace {source}\n",
    }

    expect read_file(source) == staged_trip
    expect paths_in("out/winter") == stage_paths(3)
  })
}

test "the foreman's file stays if it only has the name of an old sheet" with scenarios {
  source = "out/winter/{each("plan.txt", "stage-2/cards.txt")}"
  with_tool(() => {
    write_file("out/winter/stage-2/labels.txt", "old")
    write_file(source, short_trip)
    expect run_command("{source} -o out") == run_command("trip")
    expect read_file(source) == short_trip
    expect read_file("out/winter/stage-2/labels.txt") is none
  })
}

test "whatever fails, a folder never has sheets from two setups" with scenarios {
  with_tool(() => {
    expect run_command("trip -o out").exit_code == 0
    write_file("trip", short_trip.replace("chutes 3", "chutes 4"))
    var exit_code = 0
    simulate(() => { exit_code = run_command("trip -o out").exit_code })

    left = sheet_names.filter_map(name => read_file("out/winter/{name}"))
    old_sheets = left.count(text => text.contains("B02C89"))
    expect old_sheets == 0 or old_sheets == left.size
    if exit_code == 0 { expect (left.size, old_sheets) == (4, 0) }
  })
}

// Returns trips that have no stages, one and three. The buyer's name changes every setup code.
fn trips_to_save(buyer: Str) -> List<Text> {
  [
    short_trip.replace("Vigo", buyer),
    staged_trip.replace("Aveiro", buyer).replace("100 t", "50 t"),
    staged_trip.replace("Aveiro", buyer).replace("Klipp", buyer),
  ]
}

test "whatever fails, a folder never has sheets from two plans, or a plan that lacks a stage"
    with scenarios {
  set_time_limit(120s)
  (before, after) = each((0, 2), (2, 0), (2, 1), (1, 2))
  with_tool(() => {
    write_file("earlier", trips_to_save("Lima")[before])
    write_file("trip", trips_to_save("Riga")[after])
    expect run_command("earlier -o out").exit_code == 0
    expect run_command("trip -o fresh").exit_code == 0
    (old_sheets, new_sheets) = (sheets_in("out/winter"), sheets_in("fresh/winter"))
    expect not old_sheets.any(sheet => new_sheets.has(sheet))

    var exit_code = 0
    simulate(() => { exit_code = run_command("trip -o out").exit_code })

    left = sheets_in("out/winter")
    expect left.all(sheet => old_sheets.has(sheet)) or left.all(sheet => new_sheets.has(sheet))
    if left.any(sheet => sheet.0 == "plan.txt") { expect left == old_sheets or left == new_sheets }
    if exit_code == 0 { expect left == new_sheets }

    expect run_command("trip -o out").exit_code == 0
    expect sheets_in("out/winter") == new_sheets
  })
}

test "two runs at once act as if one ran after the other" with scenarios {
  with_tool(() => {
    write_file("other", short_trip.replace("chutes 3", "chutes 4"))
    check_concurrent("trip -o out", "other -o out")
  })
}

test "two runs at once leave one plan, and only its stages" with scenarios {
  set_time_limit(120s)
  with_tool(() => {
    write_file("trip", trips_to_save("Lima")[2])
    write_file("other", trips_to_save("Riga")[1])
    check_concurrent("trip -o out", "other -o out")
  })
}
