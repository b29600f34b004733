// The files for one catch mix: the grader's settings, the chute cards and the label texts.
import csv
import unicode
import ./grader { Chute }
import ./notation { band_text, range_text }
import ./overview
import ./setup { Setup }
import ./trip { Order }

pub table Kind | file_name: Str {
  overview     | "overview.txt"
  cards        | "cards.txt"
  labels       | "labels.txt"
  settings     | "settings.csv"
}

pub data Sheet { file_name: Text, text: Text }

const cut_line = "-".repeat(60) + "\n"

fn settings_csv(setup: Setup) -> Text {
  var out = csv.Writer.for_programs(',', line_ending: :lf)
  out.write_row(["species", "first_gram", "last_gram", "chute", "setup"])
  for setting in setup.settings {
    last = if setting.range.end is some(end) { "{end - 1}" } else { "" }
    out.write_row([setting.species, "{setting.range.low}", last, "{setting.chute}", setup.code])
  }

  out.take_text()
}

fn footer(setup: Setup) -> Text { "Mix {setup.mix.name}, setup {setup.code}\n" }

fn card(setup: Setup, chute: Chute) -> Text {
  var rows = List<List<Text>>()
  for index, order in chute.labels {
    rows.push(["  {index + 1}.", order.name, order.buyer, "{order.trim} {band_text(order.band)}"])
  }

  instruction = if rows.size == 1 {
    "Trim, pack and label for:"
  } else {
    "Trim, pack and label for the first order that isn't filled:"
  }

  "CHUTE {chute.number}: {chute.species}\nWhole fish of {range_text(chute.range)}\n\n"
    + "{instruction}\n{unicode.format_table(rows, [:right])}\n{footer(setup)}"
}

fn leftovers_card(setup: Setup) -> Text {
  var rows = List<List<Text>>()
  for setting in setup.settings {
    if setting.chute == setup.grader.leftovers {
      rows.push(["  {setting.species}", range_text(setting.range)])
    }
  }

  "CHUTE {setup.grader.leftovers}: LEFTOVERS\nUse no buyer's label on these fish:\n"
    + "{unicode.format_table(rows, [])}\n{footer(setup)}"
}

fn cards(setup: Setup) -> Text {
  (setup.grader.chutes.map(chute => card(setup, chute)) + [leftovers_card(setup)]).join(cut_line)
}

fn label(setup: Setup, chute: Chute, order: Order) -> Text {
  """
    {order.buyer}
    Order {order.name}
    {order.species}, {order.trim}
    Grade {band_text(order.band)}
    Chute {chute.number}, setup {setup.code}

    """
}

fn labels(setup: Setup) -> Text {
  graded =
    setup.grader.chutes.flat_map(chute => chute.labels.map(order => label(setup, chute, order)))
  ungraded = "LEFTOVERS\nUngraded\nChute {setup.grader.leftovers}, setup {setup.code}\n"
  (graded + [ungraded]).join(cut_line)
}

pub fn all_for(setup: Setup) -> List<Sheet> {
  Kind.all.map(kind => {
    text = match kind {
      :overview => overview.text(setup)
      :cards => cards(setup)
      :labels => labels(setup)
      :settings => settings_csv(setup)
    }

    Sheet { file_name: kind.file_name, text }
  })
}
