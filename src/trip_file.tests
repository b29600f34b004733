const valid = """
  chutes 4
  [species]
  Blåkveite | H&G | 80%
  tusk
  [orders]
  A#1042 | Fisk & Sønn | BLÅKVEITE | h&g | 1-2,5 kg | 2
  # A comment.
  [mix vår]
  blåkveite | 1-4 kg | 60%
  """

// Returns the mistake as "line: message".
fn mistake_in(text: Str) -> Text {
  _ = read(text) catch e { return "{e.line else 0}: {e.message}" }
  "none"
}

test "a file is read, with each name spelled as it was first listed" {
  order = Order {
    name: "A#1042",
    buyer: "Fisk & Sønn",
    species: "Blåkveite",
    trim: "H&G",
    yield: 8000,
    band: Band { low: 1000, end: 2500, unit: :kg },
    priority: 2,
  }

  mix = Mix {
    name: "vår",
    share_lines: [ShareLine { species: "Blåkveite", low: 1000, end: 4000, share: 6000 }],
  }

  expect read(valid)
    == Trip { chutes: 4, species: ["Blåkveite", "tusk"], orders: [order], mixes: [mix] }
}

test "a file from Windows, with tabs, reads the same" {
  expect read("\u{feff}" + valid.replace("\n", "\r\n").replace(" |", "\t|")) == read(valid)
}

test "names that look alike on a sheet are one species" {
  alike = each("blue ling\u{200b}", "blue li\u{ad}ng", "blue\u{a0}ling", "blue  ling", "Blue Ling")
  trip = read(valid.replace("tusk", "blue ling\n{alike}\nblueling"))
  expect trip.species == ["Blåkveite", "blue ling", "blueling"]
}

test "a mistake is reported with its line" {
  (good, bad, expected) = each(
    ("chutes 4", "chutes 1", "1: the number of chutes has to be 2 or more"),
    ("chutes 4", "chutes many", "1: the number of chutes has to be 2 or more"),
    ("chutes 4", "chutes 4\nchutes 5", "2: the number of chutes is given twice"),
    ("[species]", "species", "2: expected the number of chutes"),
    ("[species]", "[fish]", "2: expected [species], [orders] or [mix NAME]"),
    ("80%", "0.8", "3: '0.8' isn't a percentage"),
    ("tusk", "tusk | H&G", "4: expected species | trim | yield"),
    ("tusk", "blåkveite | h&g | 70%", "4: Blåkveite already has a yield for h&g"),
    ("tusk", "(any other)", "4: '(any other)' can't be listed"),
    ("tusk", "(Any Other) | x | 50%", "4: '(Any Other)' can't be listed"),
    ("tusk", "(any\u{a0} other)\u{200b}", "4: '(any\u{a0} other)\u{200b}' can't be listed"),
    ("tusk", "tu\u{1b}sk", "4: the line has a control character"),
    ("Fisk & Sønn", "", "6: a column is empty"),
    ("BLÅKVEITE", "cod", "6: 'cod' isn't listed under [species] above"),
    ("BLÅKVEITE", "tusk", "6: tusk has no yield for 'h&g'"),
    ("1-2,5 kg", "3-2 kg", "6: '3-2 kg' isn't a band"),
    ("kg | 2", "kg | 0", "6: '0' isn't a priority"),
    ("kg | 2", "kg", "6: expected order | buyer"),
    ("# A comment.", "A#1042 | B | tusk | H&G | 1-2 kg | 1", "7: there's already an order A#1042"),
    ("A#1042", "A 1 | B | blåkveite | H&G | 1-2 kg | 1\na  1", "7: there's already an order a  1"),
    ("vår", "../up", "8: a mix's name can only have"),
    ("1-4 kg", "4+ kg", "9: a catch needs an upper weight"),
    (" | 60%", "", "9: expected species | whole weights"),
    ("60%", "60%\ntusk | 1-2 kg | 40.01%", "10: the shares of mix vår add up to more than 100%"),
    ("60%", "60%\n[mix VÅR]", "10: there's already a mix VÅR"),
    ("60%", "60%\n[mix høst]", "0: the file lacks a catch under [mix høst]"),
    ("chutes 4", "", "0: the file lacks the number of chutes"),
    ("A#1042", "# 1042", "0: the file lacks an order"),
    ("[mix vår]\n", "# ", "0: the file lacks an expected catch"),
  )
  expect mistake_in(valid.replace(good, bad)).first_bytes(expected.size) == expected
}

const staged = valid.replace("kg | 2", "kg | 2 | 2,5 t") + "\ncatch 400 t"

test "an order may have a quantity, and a mix a catch anywhere in its section" {
  trip = read(staged)
  expect (trip.orders[0].quantity, trip.mixes[0].catch_weight) == (2500, 400_000)
  expect read(staged.replace("\ncatch 400 t", "").replace("vår]", "vår]\nCATCH 400000kg")) == trip

  two_mixes = read(valid + "\n[mix høst]\ntusk | 1-2 kg | 5%\ncatch 1 kg\ntusk | 2-3 kg | 5%")
  expect two_mixes.mixes.map(mix => mix.catch_weight) == [none, 1]
}

test "a species' name may begin with the letters of catch" {
  trip = read(staged.replace("tusk", "catchfish") + "\ncatchfish | 1-2 kg | 5%")
  expect (trip.mixes[0].share_lines[1].species, trip.mixes[0].catch_weight)
    == ("catchfish", 400_000)
}

test "a mistake in a quantity or a catch is reported with its line" {
  (good, bad, expected) = each(
    ("2,5 t", "12,000 kg", "6: '12,000 kg' isn't a weight"),
    ("2,5 t", "", "6: a column is empty"),
    ("2,5 t", "2,5 t | 3 t", "6: expected order | buyer"),
    ("400 t", "400", "10: '400' isn't a weight"),
    ("400 t", "", "10: '' isn't a weight"),
    ("400 t", "| 400 t", "10: expected species | whole weights"),
    ("400 t", "400 t\ncatch 400 t", "11: the catch of mix vår is given twice"),
    ("# A comment.", "catch 400 t", "7: expected order | buyer"),
    ("[species]", "catch 400 t", "2: expected the number of chutes"),
    ("catch", "# catch", "0: the file lacks a catch like 'catch 400 t' under [mix vår]"),
    ("400 t", "400 t\n[mix b]\ncatch 1 t", "0: the file lacks a catch under [mix b] by species"),
  )
  expect mistake_in(staged.replace(good, bad)).first_bytes(expected.size) == expected
}

const stepped = valid.replace("chutes 4", "chutes 4\nstep 10 g")

test "a step of 1 to 1000 g may come before or after the chutes" {
  (line, step) = each(("step 1 g", 1), ("STEP 25G", 25), ("step\t1000 g", 1000))
  top = each("{line}\nchutes 4", "chutes 4\n{line}")
  expect read(valid.replace("chutes 4", top)) == Trip { ..read(valid), step }
}

test "a step of any other size or unit is a mistake on its line" {
  size =
    each("0 g", "1001 g", "-10 g", "2,5 g", "10.0 g", "1 kg", "0,01 kg", "10 mg", "10", "g", "")
  expect mistake_in(stepped.replace("10 g", size))
    == "2: the step has to be a whole number of grams from 1 to 1000, as in 'step 10 g'"
}

type ExtraDigits = Int where 0 <= it <= 40

test "any number that's too large to read is called that, or is told its upper limit" (
  extra: ExtraDigits,
) {
  huge = "9223372036854775808" + "0".repeat(extra)
  (good, bad, told) = each(
    ("chutes 4", "chutes {huge}", "too large"),
    ("kg | 2", "kg | {huge}", "too large"),
    ("step 10", "step {huge}", "to 1000,"),
    ("80%", "{huge}%", "to 100%"),
    ("60%", "{huge}%", "to 100%"),
    ("1-2,5 kg", "1-{huge} kg", "to 1000 kg"),
    ("1-4 kg", "1-{huge} kg", "to 1000 kg"),
    ("2,5 t", "{huge} t", "to 100000 t"),
    ("400 t", "{huge} t", "to 100000 t"),
  )
  expect mistake_in("step 10 g\n{staged}".replace(good, bad)).contains(told)
}

test "a count that's missing, negative or not whole isn't called too large" {
  count = each("", "-99999999999999999999", "2,5")
  expect mistake_in(valid.replace("chutes 4", "chutes {count}")).contains("has to be 2 or more")
}

test "a second step is a mistake, even if the first was 1 g" {
  twice = stepped.replace("chutes 4", "step {each(1, 10)} g\nchutes 4")
  expect mistake_in(twice) == "3: the step is given twice"
}

test "a step is only read above the first section" {
  expect mistake_in(valid.replace("tusk", "step 10 g")).starts_with("4: a line under [species]")
  expect mistake_in(valid.replace("# A comment.", "step 10 g")).starts_with("7: expected order")
  expect mistake_in(valid + "\nstep 10 g").starts_with("10: expected species")
}

test "a keyword or a broken heading is a mistake on any line where it wouldn't take effect" {
  // Each has the numbers of the lines on which it may be at home.
  (start, home): (Str, List<Int>) = each(
    ("step", [1, 2]),
    ("\u{a0}ST\u{200b}EP", [1, 2]),
    ("Chutes", [1, 2]),
    ("catch", [9, 10]),
    ("[", []),
    ("\u{feff} [mix winter", []),
    ("[orders] #", []),
  )
  rest = each("", " 10 g", "6", ": 4 t", "\u{ad}\t4 t", "-ling", " | H&G | 50%", "|1-2 kg|10%")

  lines = valid.lines()
  for at in 0..=lines.size {
    if home.has(at + 1) { continue }
    line = "{start}{rest}"
    expect mistake_in((lines[..at] + [line[..]] + lines[at..]).join("\n")).starts_with("{at + 1}: ")
  }
}

test "a keyword under [species] is told where it belongs" {
  (line, home) =
    each(("Chutes 6", "above the first section"), ("catch 4 t", "under its [mix NAME]"))
  expect mistake_in(valid.replace("tusk", line))
    .ends_with(": move it {home}, or rename the species")
}

test "where a keyword belongs, even a longer word that begins with it is read as its line" {
  (good, bad, expected) = each(
    ("step 10 g", "steps 10 g", "2: the step has to be a whole number"),
    ("chutes 4", "chutesx 4", "1: the number of chutes has to be 2 or more"),
    ("catch 400 t", "Catchfish", "11: 'fish' isn't a weight"),
  )
  text = staged.replace("chutes 4", "chutes 4\nstep 10 g")
  expect mistake_in(text.replace(good, bad)).first_bytes(expected.size) == expected
}

test "any other line of one column under [species] is a species" {
  name = each("Steppe", "stepå", "step\u{301}", "catch\u{ad}fish", "chute 6", "by-catch", "a [b]")
  expect read(valid.replace("tusk", name)).species == ["Blåkveite", name]
}

test "a # alone is a comment, and one later in a line is ordinary text" {
  expect read(valid.replace("# A comment.", "#")) == read(valid)
  trip = read(valid.replace("Fisk & Sønn", "#1 # Fisk").replace("tusk", "tusk #2"))
  expect (trip.orders[0].buyer, trip.species[1]) == ("#1 # Fisk", "tusk #2")
}

test "a stray line break doesn't hide an order in a comment" {
  (line_break, code) = each(
    ("\r", "000D"),
    ("\u{b}", "000B"),
    ("\u{c}", "000C"),
    ("\u{85}", "0085"),
    ("\u{2028}", "2028"),
    ("\u{2029}", "2029"),
  )
  hiding = valid.replace("comment.", "comment.{line_break}B | Vigo | blåkveite | H&G | 3+ kg | 1")
  expect mistake_in(hiding) == "7: the line has a control character, U+{code}"
  expect read(valid.replace("comment.", "comment \u{200e}\u{1b} may have others.")) == read(valid)
}

test "a damaged file is read or refused, without a crash" (position: u16, new_byte: u8?) {
  var input = copy valid.bytes
  index = Int(position) % input.size
  if new_byte is some(byte) { input[index] = byte } else { input.truncate(index) }
  _ = mistake_in(input.utf8_lossy())
}

test "an order stays commented out behind a no-break space or a byte-order mark" {
  comment = each("#\u{a0}", "\u{feff}# ")
  canceled = "{comment}B | Vigo | blåkveite | H&G | 3+ kg | 1"
  expect read(valid.replace("# A comment.", canceled)) == read(valid)
}

test "a no-break space before a unit is a space" {
  expect mistake_in(valid.replace(" kg", "\u{a0}kg").replace("%", "\u{a0}%")) == "none"
}

test "a column with nothing to see in it is empty" {
  expect mistake_in(valid.replace("Fisk & Sønn", "\u{200b}")) == "6: a column is empty"
}

// Names are kept as they're typed, so they're compared by their keys.
fn Order.keyed(self) -> Order {
  Order {
    ..self,
    name: name_key(@name),
    buyer: name_key(@buyer),
    species: name_key(@species),
    trim: name_key(@trim),
  }
}

// Returns none if the file is refused.
fn keyed_trip(text: Str) -> Trip? {
  trip = read(text) catch _ { return none }
  Trip {
    ..trip,
    species: trip.species.map(name => name_key(name)),
    orders: trip.orders.map(order => order.keyed()),
    mixes: trip.mixes.map(mix => Mix {
      ..mix,
      share_lines: mix.share_lines.map(line => ShareLine {
        ..line,
        species: name_key(line.species),
      }),
    }),
  }
}

test "files that look the same are read the same, wherever an odd character is" {
  (odd, looks_like) = each(
    ("\u{a0}", " "),
    ("\u{202f}", " "),
    ("\u{3000}", " "),
    ("\u{ad}", ""),
    ("\u{200b}", ""),
    ("\u{2060}", ""),
    ("\u{feff}", ""),
  )

  // One file has a blank line and an order that's commented out, and another lacks a buyer.
  file = each(
    valid.replace("# A comment.", "\n# B | Vigo | blåkveite | H&G | 3+ kg | 1"),
    valid.replace("Fisk & Sønn", ""),
    staged,
    stepped,
  )

  for (at, c) in unicode.char_indices(file) {
    // The character goes before each one in the file, and in place of each space.
    for rest in [file[at..], if c == ' ' { file[at + 1..] } else { file[at..] }] {
      expect keyed_trip("{file[..at]}{odd}{rest}") == keyed_trip("{file[..at]}{looks_like}{rest}")
    }
  }
}

test "a pasted direction mark changes no name and no message, wherever it is" {
  mark = each("\u{200e}", "\u{202a}", "\u{202c}")
  file = each(stepped, "\u{feff}" + staged.replace("\n", "\r\n"), valid.replace("80%", "0.8"))
  for (at, _) in unicode.char_indices("{file}\n") {
    marked = "{file[..at]}{mark}{file[at..]}"
    expect mistake_in(marked) == mistake_in(file)
    if mistake_in(file) == "none" { expect read(marked) == read(file) }
  }
}

test "every other character that's unsafe to print is refused by its code" {
  for code in 0..=0x2fff {
    c = Char.of(u32(code)) else continue
    if not c.is_unsafe_to_print() or c is '\t' | '\n' | '\u{200e}' | '\u{202a}' | '\u{202c}' {
      continue
    }

    mistake = mistake_in(valid.replace("Fisk", "Fi{c}sk"))
    (message, digits) = mistake.cut_text(", U+")
    expect (message, digits?.size) == ("6: the line has a control character", 4)
    expect digits?.parse_digits(16) == code
  }
}

test "a line that begins with # is a comment or a mistake, wherever it is and whatever follows" {
  lead = each("", " \t", "\u{a0}", "\u{feff}", "\u{200b} ")
  (gap, is_comment) = each((" ", true), ("\u{ad}\t", true), ("", false), ("\u{200b}", false))
  rest = each(
    "chutes 5",
    "step 10 g",
    "[species]",
    "ling",
    "ling | H&G | 70%",
    "B | Vigo | blåkveite | H&G | 3+ kg | 1",
    "tusk | 1-2 kg | 10%",
    "catch 400 t",
    "# ling",
    "| |",
    "ling\u{1b}",
  )

  lines = valid.lines()
  for at in 0..=lines.size {
    line = "{lead}#{gap}{rest}"
    text = (lines[..at] + [line[..]] + lines[at..]).join("\n")
    if is_comment {
      expect read(text) == read(valid)
    } else {
      expect mistake_in(text) == "{at + 1}: a comment needs a space after its #"
    }
  }
}
