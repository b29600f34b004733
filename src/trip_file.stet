// Reads the foreman's file. README.md describes its format.
import unicode
import ./notation
import ./trip { ShareLine, ChuteCount, Mix, Order, Priority, Trip, other_species }
import ./weights { Band, Kilos, Percent, Step }

// The line is none if the mistake is something that the file lacks.
pub data Mistake { line: Int?, message: Text }

// A mistake in the line that's being read.
type BadLine { message: Text }

type Section = top | species | orders | mix

// The words that begin a line such as "step 10 g", and where that line belongs.
table Keyword | home: Str {
  step        | "above the first section"
  chutes      | "above the first section"
  catch       | "under its [mix NAME]"
}

type Trim { species: Text, name: Text, yield: Percent }

type Reader {
  section: Section = :top,
  chutes: ChuteCount? = none,
  step: Step? = none,
  species: List<Text> = [],
  trims: List<Trim> = [],
  orders: List<Order> = [],
  order_keys: Set<Text> = Set(),
  mixes: List<Mix> = [],
}

// Leaves out what nobody can see: invisible characters, and how words are spaced.
fn as_seen(text: Str) -> Text {
  var visible = ""
  for c in text.chars {
    if not unicode.is_default_ignorable(c) { visible.push_char(c) }
  }

  unicode.words(visible).join(" ")
}

fn name_key(name: Str) -> Text { unicode.name_key(as_seen(name)) }

fn is_same_name(first: Str, second: Str) -> Bool { name_key(first) == name_key(second) }

fn read_band(text: Str) -> Band {
  notation.read_band(as_seen(text)) else fail BadLine {
    message: "'{text}' isn't a band like 1-2.5 kg, 400-600 g or 4+ kg "
      + "(lighter limit first, in whole grams, up to 1000 kg)",
  }
}

fn read_percent(text: Str) -> Percent {
  notation.read_percent(as_seen(text)) else fail BadLine {
    message: "'{text}' isn't a percentage like 66.7% (0.01% to 100%, with up to two decimals)",
  }
}

fn read_kilos(text: Str) -> Kilos {
  notation.read_kilos(as_seen(text)) else fail BadLine {
    message: "'{text}' isn't a weight like 2.5 t or 800 kg "
      + "(1 kg to 100000 t, with no decimals in kg and up to three in t)",
  }
}

fn read_priority(text: Str) -> Priority {
  if notation.read_whole_number(as_seen(text)) is some(number) and number >= 1 { return number }
  if notation.is_too_large(as_seen(text)) {
    fail BadLine { message: "'{text}' isn't a priority, since it's too large" }
  }

  fail BadLine { message: "'{text}' isn't a priority (a whole number, where 1 is the most urgent)" }
}

fn read_chute_count(text: Str) -> ChuteCount {
  if notation.read_whole_number(text) is some(number) and number >= 2 { return number }
  if notation.is_too_large(text) {
    fail BadLine { message: "the number of chutes is too large" }
  }

  fail BadLine { message: "the number of chutes has to be 2 or more, counting the leftovers" }
}

fn Reader.find_species(self, name: Str) -> Text? {
  @species.first_where(listed => is_same_name(listed, name))
}

fn Reader.listed_species(self, name: Str) -> Text {
  @find_species(name) else fail BadLine { message: "'{name}' isn't listed under [species] above" }
}

fn Reader.find_trim(self, species: Str, name: Str) -> Trim? {
  @trims.first_where(trim => trim.species == species and is_same_name(trim.name, name))
}

fn Reader.read_chutes(edit self, line: Str) {
  lower = line.lower_ascii()
  count = lower.strip_prefix("chutes") else fail BadLine {
    message: "expected the number of chutes, as in 'chutes 6', or a heading such as [species]",
  }

  if @chutes is not none {
    fail BadLine { message: "the number of chutes is given twice" }
  }

  @chutes = read_chute_count(count)
}

fn Reader.read_step(edit self, size: Str) {
  if @step is not none { fail BadLine { message: "the step is given twice" } }
  @step = notation.read_step(size) else fail BadLine {
    message: "the step has to be a whole number of grams from 1 to 1000, as in 'step 10 g'",
  }
}

fn Reader.read_top(edit self, line: Str) {
  if line.lower_ascii().strip_prefix("step") is some(size) { return @read_step(size) }
  @read_chutes(line)
}

// Returns the species as it was first spelled.
fn Reader.add_species(edit self, name: Str) -> Text {
  if is_same_name(name, other_species) {
    fail BadLine {
      message: "'{name}' can't be listed, since the sheets use it for the species that aren't",
    }
  }

  if @find_species(name) is some(listed) { return listed }
  @species.push(name)
  name
}

// Returns the keyword that the line begins with, unless it's only the start of a longer word.
fn leading_keyword(line: Str) -> Keyword? {
  key = name_key(line)
  Keyword.all.first_where(keyword => {
    rest = key.strip_prefix(keyword.name) else return false
    not (rest.chars.first() is some(next) and unicode.is_letter(next))
  })
}

// Nearly any line would do as a species, so one that belongs elsewhere could be lost unnoticed.
fn refuse_if_misplaced(line: Str) {
  if line.starts_with("[") {
    fail BadLine {
      message: "a line that begins with [ has to be a heading: "
        + "end it with ], as in [mix winter], and put any comment on a line of its own",
    }
  }

  if leading_keyword(line) is some(keyword) {
    fail BadLine {
      message: "a line under [species] can't begin with '{keyword.name}': "
        + "move it {keyword.home}, or rename the species",
    }
  }
}

fn Reader.read_species(edit self, line: Str, cells: [Str]) {
  refuse_if_misplaced(line)
  match cells {
    [name] => _ = @add_species(name)
    [name, trim, yield] => {
      species = @add_species(name)
      if @find_trim(species, trim) is not none {
        fail BadLine { message: "{species} already has a yield for {trim}" }
      }

      @trims.push(Trim { species, name: trim, yield: read_percent(yield) })
    }
    else => fail BadLine { message: "expected species | trim | yield, or a species alone" }
  }
}

fn wrong_order_columns() -> BadLine {
  BadLine { message: "expected order | buyer | species | trim | band | priority, and any quantity" }
}

fn Reader.read_order(edit self, cells: [Str]) {
  [name, buyer, species_name, trim_name, band, priority_text] =
    cells.first_items(6) else fail wrong_order_columns()
  if cells.size > 7 { fail wrong_order_columns() }
  if not @order_keys.add(name_key(name)) {
    fail BadLine { message: "there's already an order {name}" }
  }

  species = @listed_species(species_name)
  trim = @find_trim(species, trim_name)
    else fail BadLine { message: "{species} has no yield for '{trim_name}' under [species] above" }
  priority = read_priority(priority_text)
  @orders.push(Order {
    name,
    buyer,
    species,
    trim: trim.name,
    yield: trim.yield,
    band: read_band(band),
    priority,
    quantity: if cells.get(6) is some(cell) { read_kilos(cell) } else { none },
  })
}

// Returns the rest of a line such as "catch 400 t". A line with columns is about a species,
// whatever that's called.
fn catch_weight_in(cells: [Str]) -> Text? {
  [cell] = cells else return none
  (try as_seen(cell).lower_ascii().strip_prefix("catch")).trim()
}

fn Reader.read_catch_weight(edit self, text: Str) {
  edit mix = @mixes[@mixes.size - 1]
  if mix.catch_weight is not none {
    fail BadLine { message: "the catch of mix {mix.name} is given twice" }
  }

  mix.catch_weight = read_kilos(text)
}

fn Reader.read_mix_line(edit self, cells: [Str]) {
  if catch_weight_in(cells) is some(weight) { return @read_catch_weight(weight) }
  @read_share_line(cells)
}

fn Reader.read_share_line(edit self, cells: [Str]) {
  [species_name, sizes, share] = cells
    else fail BadLine { message: "expected species | whole weights | share of the catch" }
  species = @listed_species(species_name)
  band = read_band(sizes)
  end = band.end else fail BadLine { message: "a catch needs an upper weight, as in 4-10 kg" }
  edit mix = @mixes[@mixes.size - 1]
  mix.share_lines.push(ShareLine { species, low: band.low, end, share: read_percent(share) })
  if mix.share_lines.sum(line => line.share) > weights.hundred_percent {
    fail BadLine { message: "the shares of mix {mix.name} add up to more than 100%" }
  }
}

fn Reader.start_mix(edit self, name: Str) {
  // The name becomes a folder's, on a disk that may ignore case.
  if not unicode.nfc(name).chars.all(c => unicode.is_letter(c) or c is '0'..='9' | '-' | '_') {
    fail BadLine { message: "a mix's name can only have letters, digits, - and _" }
  }

  if @mixes.any(mix => is_same_name(mix.name, name)) {
    fail BadLine { message: "there's already a mix {name}" }
  }

  @mixes.push(Mix { name, share_lines: [] })
  @section = :mix
}

fn Reader.read_heading(edit self, heading: Str) {
  match unicode.words(heading) {
    [word] if is_same_name(word, "species") => @section = :species
    [word] if is_same_name(word, "orders") => @section = :orders
    [word, name] if is_same_name(word, "mix") => @start_mix(name)
    else => fail BadLine {
      message: "expected [species], [orders] or [mix NAME], with a name of one word",
    }
  }
}

// An editor may start a new line at any of these, so an order after one doesn't look commented out.
fn is_line_break(c: Char) -> Bool { c is '\n'..='\r' | '\u{85}' | '\u{2028}' | '\u{2029}' }

fn control_character(c: Char) -> BadLine {
  BadLine { message: "the line has a control character, U+{Int(c).hex(4).upper_ascii()}" }
}

fn Reader.read_line(edit self, raw_line: Str) {
  // A line that begins with # adds nothing, and only a comment passes without a word.
  claim if as_seen(raw_line).starts_with("#") { identical(self, old self) }
  claim if as_seen(raw_line).starts_with("#") and succeeds {
    as_seen(raw_line) == "#" or as_seen(raw_line).starts_with("# ")
  }

  spaced = raw_line.replace("\t", " ")
  line = unicode.trim(spaced)
  seen = as_seen(raw_line)
  if seen.is_empty() { return }
  if seen.starts_with("#") {
    // Without the space, it could be a struck-out order or one that's named #1042.
    if seen != "#" and not seen.starts_with("# ") {
      fail BadLine { message: "a comment needs a space after its #" }
    }

    if line.chars.first_where(c => is_line_break(c)) is some(found) {
      fail control_character(found)
    }

    return
  }

  if line.chars.first_where(c => c.is_unsafe_to_print()) is some(found) {
    fail control_character(found)
  }

  if seen.strip_prefix("[")?.strip_suffix("]") is some(heading) { return @read_heading(heading) }

  cells = line.split('|').map(cell => unicode.trim(cell))
  if cells.any(cell => as_seen(cell).is_empty()) { fail BadLine { message: "a column is empty" } }
  match @section {
    :top => @read_top(seen)
    :species => @read_species(seen, cells)
    :orders => @read_order(cells)
    :mix => @read_mix_line(cells)
  }
}

fn lacks(what: Str) -> Mistake { Mistake { line: none, message: "the file lacks {what}" } }

// Pasted text often has these marks for left-to-right. The other direction marks are refused, since
// they could make a line look different from how it's read.
fn without_pasted_marks(text: Str) -> Text {
  text.replace("\u{200e}", "").replace("\u{202a}", "").replace("\u{202c}", "")
}

pub fn read(text: Str) -> Trip {
  var reader = Reader {}
  for index, line in without_pasted_marks(text).trim_prefix("\u{feff}").lines() {
    reader.read_line(line) catch e { fail Mistake { line: index + 1, message: e.message } }
  }

  chutes = reader.chutes else fail lacks("the number of chutes at its top, as in 'chutes 6'")
  if reader.orders.is_empty() { fail lacks("an order under [orders]") }
  if reader.mixes.is_empty() { fail lacks("an expected catch, under [mix NAME]") }
  has_quantities = reader.orders.any(order => order.quantity is not none)
  for mix in reader.mixes {
    if mix.share_lines.is_empty() {
      by_species = if mix.catch_weight is none {
        ""
      } else {
        " by species, as in 'Cod | 1-4 kg | 60%'"
      }

      fail lacks("a catch under [mix {mix.name}]{by_species}")
    }

    if has_quantities and mix.catch_weight is none {
      fail lacks("a catch like 'catch 400 t' under [mix {mix.name}], since orders have quantities")
    }
  }

  Trip {
    chutes,
    step: reader.step else 1,
    species: reader.species,
    orders: reader.orders,
    mixes: reader.mixes,
  }
}
