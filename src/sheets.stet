// The files for one catch mix: the grader's settings, the chute cards, the label texts and any
// plan.
import csv
import unicode
import ./grader { Chute }
import ./notation { band_text, range_text }
import ./overview
import ./plan { Schedule }
import ./setup { Setup }
import ./trip { Order }

table Kind | file_name: Str {
  overview | "overview.txt"
  cards    | "cards.txt"
  labels   | "labels.txt"
  settings | "settings.csv"
}

// Where a sheet is kept in its mix's folder.
pub data Place { stage_folder: Text?, file_name: Text }

pub data Sheet { place: Place, text: Text }

fn plan_place() -> Place { Place { stage_folder: none, file_name: "plan.txt" } }

pub fn is_stage_folder(name: Str) -> Bool {
  number = name.strip_prefix("stage-") else return false
  not number.is_empty() and number[0] != '0' and number.bytes.all(byte => byte.is_digit())
}

spec fn is_for_a_sheet(place: Place, stage_folders: [Text]) -> Bool {
  is_one_of_four = any kind in Kind.all { place.file_name == kind.file_name }
  name = place.stage_folder else return is_one_of_four or place.file_name == "plan.txt"
  is_one_of_four and stage_folders.has(name)
}

// Returns every place where a sheet could be, in a mix's folder that has these stage folders. The
// plan comes first, so that it's gone before any of its stages are.
pub fn all_places(stage_folders: [Text]) -> List<Place> {
  claim every place: Place { result.has(place) == is_for_a_sheet(place, stage_folders) }

  var places: List<Place> = [plan_place()]
  for kind in Kind.all {
    places.push(Place { stage_folder: none, file_name: kind.file_name })
    for name in stage_folders {
      places.push(Place { stage_folder: name, file_name: kind.file_name })
    }
  }

  places
}

// Returns the places that are directly in one stage folder, or for none in the mix's own. They're
// in the order that they're saved, so the plan is last.
pub fn places_in(stage_folder: Text?) -> List<Place> {
  places = all_places(if stage_folder is some(name) { [name] } else { [] })
  places
    .filter(place => place.stage_folder == stage_folder)
    .sorted_by(place => place == plan_place())
}

const cut_line = "-".repeat(60) + "\n"

fn settings_csv(setup: Setup) -> Text {
  var out = csv.Writer.for_programs(',', line_ending: :lf)
  out.write_row(["species", "first_gram", "last_gram", "chute", "setup"])
  for setting in setup.settings {
    last = if setting.range.end is some(end) { "{end - 1}" } else { "" }
    out.write_row([setting.species, "{setting.range.low}", last, "{setting.chute}", setup.code])
  }

  out.take_text()
}

fn footer(setup: Setup) -> Text { "Mix {setup.title()}\n" }

fn card(setup: Setup, chute: Chute) -> Text {
  var rows = List<List<Text>>()
  for index, order in chute.labels {
    rows.push(["  {index + 1}.", order.name, order.buyer, "{order.trim} {band_text(order.band)}"])
  }

  instruction = if rows.size == 1 {
    "Trim, pack and label for:"
  } else {
    "Trim, pack and label for the first order that isn't filled:"
  }

  "CHUTE {chute.number}: {chute.species}\nWhole fish of {range_text(chute.range)}\n\n"
    + "{instruction}\n{unicode.format_table(rows, [:right])}\n{footer(setup)}"
}

fn leftovers_card(setup: Setup) -> Text {
  var rows = List<List<Text>>()
  for setting in setup.settings {
    if setting.chute == setup.grader.leftovers_chute {
      rows.push(["  {setting.species}", range_text(setting.range)])
    }
  }

  "CHUTE {setup.grader.leftovers_chute}: LEFTOVERS\nUse no buyer's label on these fish:\n"
    + "{unicode.format_table(rows, [])}\n{footer(setup)}"
}

fn cards(setup: Setup) -> Text {
  (setup.grader.chutes.map(chute => card(setup, chute)) + [leftovers_card(setup)]).join(cut_line)
}

fn label(setup: Setup, chute: Chute, order: Order) -> Text {
  """
    {order.buyer}
    Order {order.name}
    {order.species}, {order.trim}
    Grade {band_text(order.band)}
    Chute {chute.number}, setup {setup.code}

    """
}

fn labels(setup: Setup) -> Text {
  graded =
    setup.grader.chutes.flat_map(chute => chute.labels.map(order => label(setup, chute, order)))
  ungraded = "LEFTOVERS\nUngraded\nChute {setup.grader.leftovers_chute}, setup {setup.code}\n"
  (graded + [ungraded]).join(cut_line)
}

pub fn for_setup(setup: Setup) -> List<Sheet> {
  stage_folder = setup.stage.map(number => "stage-{number}")
  Kind.all.map(kind => {
    text = match kind {
      :overview => overview.text(setup)
      :cards => cards(setup)
      :labels => labels(setup)
      :settings => settings_csv(setup)
    }

    Sheet { place: Place { stage_folder, file_name: kind.file_name }, text }
  })
}

// The plan comes last, so that a folder which has one has all of its stages.
pub fn all_for(schedule: Schedule) -> List<Sheet> {
  match schedule {
    :single(setup) => for_setup(setup)
    :staged(plan) => plan.stages.flat_map(stage => for_setup(stage.setup))
      + [Sheet { place: plan_place(), text: overview.plan_text(plan) }]
  }
}
