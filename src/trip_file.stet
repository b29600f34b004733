// Reads the foreman's file. README.md describes its format.
import unicode
import ./notation
import ./trip { ChuteCount, Mix, Order, Priority, ShareLine, Trip, other_species }
import ./weights { Band, Kilos, Percent, Step }

// The line is none if the mistake is something that the file lacks.
pub data Mistake { line: Int?, message: Text }

// A mistake in the line that's being read.
type BadLine { message: Text }

type Section = top | species | orders | mix

// The words that begin a line such as "step 10 g". `section` is the one that reads that line, and
// `home` tells the foreman where that is.
table Keyword | section: Section | home: Str {
  step        | :top             | "above the first section"
  chutes      | :top             | "above the first section"
  catch       | :mix             | "under its [mix NAME]"
}

// A line, or a part of one. Names are kept and mistakes are quoted as `typed`. All else is read
// from `seen`, so that two files which look the same mean the same.
type Snippet { typed: Text, seen: Text }

type Trim { species: Text, name: Text, yield: Percent }

type Reader {
  section: Section = :top,
  chutes: ChuteCount? = none,
  step: Step? = none,
  species: List<Text> = [],
  trims: List<Trim> = [],
  orders: List<Order> = [],
  order_keys: Set<Text> = Set(),
  mixes: List<Mix> = [],
}

// Leaves out what nobody can see: invisible characters, and how words are spaced.
fn as_seen(text: Str) -> Text {
  var visible = ""
  for c in text.chars {
    if not unicode.is_default_ignorable(c) { visible.push_char(c) }
  }

  unicode.words(visible).join(" ")
}

fn Snippet.new(text: Str) -> Snippet { Snippet { typed: unicode.trim(text), seen: as_seen(text) } }

fn name_key(name: Str) -> Text { unicode.name_key(as_seen(name)) }

fn is_same_name(first: Str, second: Str) -> Bool { name_key(first) == name_key(second) }

fn read_band(cell: Snippet) -> Band {
  notation.read_band(cell.seen) else fail BadLine {
    message: "'{cell.typed}' isn't a band like 1-2.5 kg, 400-600 g or 4+ kg "
      + "(lighter limit first, in whole grams, up to 1000 kg)",
  }
}

fn read_percent(cell: Snippet) -> Percent {
  notation.read_percent(cell.seen) else fail BadLine {
    message: "'{cell.typed}' isn't a percentage like 66.7% (0.01% to 100%, with up to two decimals)",
  }
}

fn read_kilos(cell: Snippet) -> Kilos {
  notation.read_kilos(cell.seen) else fail BadLine {
    message: "'{cell.typed}' isn't a weight like 2.5 t or 800 kg "
      + "(1 kg to 100000 t, with no decimals in kg and up to three in t)",
  }
}

fn read_priority(cell: Snippet) -> Priority {
  notation.read_count(cell.seen, least: 1) catch e {
    why = match e {
      :not_a_count => " (a whole number, where 1 is the most urgent)"
      :too_large => ", since it's too large"
    }

    fail BadLine { message: "'{cell.typed}' isn't a priority{why}" }
  }
}

fn Reader.find_species(self, name: Str) -> Text? {
  @species.first_where(listed => is_same_name(listed, name))
}

fn Reader.listed_species(self, name: Str) -> Text {
  @find_species(name) else fail BadLine { message: "'{name}' isn't listed under [species] above" }
}

fn Reader.find_trim(self, species: Str, name: Str) -> Trim? {
  @trims.first_where(trim => trim.species == species and is_same_name(trim.name, name))
}

// Returns the keyword that a line in lower case begins with, and the rest of the line.
fn cut_keyword(lower: Str) -> (Keyword, Str)? {
  keyword = try Keyword.all.first_where(candidate => lower.starts_with(candidate.name))
  (keyword, lower[keyword.name.size..])
}

// Returns the line's keyword and its value, if this section reads them. Whatever follows a keyword
// counts as its value, so "steps 10 g" is told what a step has to be.
fn keyword_line(section: Section, line: Snippet) -> (Keyword, Snippet)? {
  // In a mix, a line with columns is about a species, even one that's called Catchfish.
  if section == :mix and line.seen.has('|') { return none }
  lower = line.seen.lower_ascii()
  (keyword, value) = try cut_keyword(lower)
  if keyword.section == section { (keyword, Snippet(value)) } else { none }
}

fn Reader.read_step(edit self, size: Snippet) {
  if @step is not none { fail BadLine { message: "the step is given twice" } }
  @step = notation.read_step(size.seen) else fail BadLine {
    message: "the step has to be a whole number of grams from 1 to 1000, as in 'step 10 g'",
  }
}

fn Reader.read_chutes(edit self, count: Snippet) {
  if @chutes is not none {
    fail BadLine { message: "the number of chutes is given twice" }
  }

  @chutes = notation.read_count(count.seen, least: 2) catch e {
    problem = match e {
      :not_a_count => "has to be 2 or more, counting the leftovers"
      :too_large => "is too large"
    }

    fail BadLine { message: "the number of chutes {problem}" }
  }
}

fn Reader.read_catch_weight(edit self, weight: Snippet) {
  edit mix = @mixes[@mixes.size - 1]
  if mix.catch_weight is not none {
    fail BadLine { message: "the catch of mix {mix.name} is given twice" }
  }

  mix.catch_weight = read_kilos(weight)
}

fn Reader.read_keyword(edit self, keyword: Keyword, value: Snippet) {
  match keyword {
    :step => @read_step(value)
    :chutes => @read_chutes(value)
    :catch => @read_catch_weight(value)
  }
}

// Returns the species as it was first spelled.
fn Reader.add_species(edit self, name: Str) -> Text {
  if is_same_name(name, other_species) {
    fail BadLine {
      message: "'{name}' can't be listed, since the sheets use it for the species that aren't",
    }
  }

  if @find_species(name) is some(listed) { return listed }
  @species.push(name)
  name
}

// Returns the keyword that a line under [species] begins with. It's compared as names are, and the
// start of a longer word doesn't count, since Catchfish and Steppe are fair names for a species.
fn misplaced_keyword(line: Snippet) -> Keyword? {
  key = name_key(line.seen)
  (keyword, rest) = try cut_keyword(key)
  if rest.chars.first() is some(next) and unicode.is_letter(next) { none } else { keyword }
}

// Nearly any line would do as a species, so one that belongs elsewhere could be lost unnoticed.
fn refuse_if_misplaced(line: Snippet) {
  if line.seen.starts_with("[") {
    fail BadLine {
      message: "a line that begins with [ has to be a heading: "
        + "end it with ], as in [mix winter], and put any comment on a line of its own",
    }
  }

  if misplaced_keyword(line) is some(keyword) {
    fail BadLine {
      message: "a line under [species] can't begin with '{keyword.name}': "
        + "move it {keyword.home}, or rename the species",
    }
  }
}

fn Reader.read_species(edit self, line: Snippet, cells: [Snippet]) {
  refuse_if_misplaced(line)
  match cells {
    [name] => _ = @add_species(name.typed)
    [name, trim, yield] => {
      species = @add_species(name.typed)
      if @find_trim(species, trim.typed) is not none {
        fail BadLine { message: "{species} already has a yield for {trim.typed}" }
      }

      @trims.push(Trim { species, name: trim.typed, yield: read_percent(yield) })
    }
    else => fail BadLine { message: "expected species | trim | yield, or a species alone" }
  }
}

fn wrong_order_columns() -> BadLine {
  BadLine { message: "expected order | buyer | species | trim | band | priority, and any quantity" }
}

fn Reader.read_order(edit self, cells: [Snippet]) {
  [name, buyer, species_name, trim_name, band, priority_text] =
    cells.first_items(6) else fail wrong_order_columns()
  if cells.size > 7 { fail wrong_order_columns() }
  if not @order_keys.add(name_key(name.typed)) {
    fail BadLine { message: "there's already an order {name.typed}" }
  }

  species = @listed_species(species_name.typed)
  trim = @find_trim(species, trim_name.typed) else fail BadLine {
    message: "{species} has no yield for '{trim_name.typed}' under [species] above",
  }

  priority = read_priority(priority_text)
  @orders.push(Order {
    name: name.typed,
    buyer: buyer.typed,
    species,
    trim: trim.name,
    yield: trim.yield,
    band: read_band(band),
    priority,
    quantity: if cells.get(6) is some(cell) { read_kilos(cell) } else { none },
  })
}

fn Reader.read_share_line(edit self, cells: [Snippet]) {
  [species_name, sizes, share] = cells
    else fail BadLine { message: "expected species | whole weights | share of the catch" }
  species = @listed_species(species_name.typed)
  band = read_band(sizes)
  end = band.end else fail BadLine { message: "a catch needs an upper weight, as in 4-10 kg" }
  edit mix = @mixes[@mixes.size - 1]
  mix.share_lines.push(ShareLine { species, low: band.low, end, share: read_percent(share) })
  if mix.share_lines.sum(line => line.share) > weights.hundred_percent {
    fail BadLine { message: "the shares of mix {mix.name} add up to more than 100%" }
  }
}

fn Reader.start_mix(edit self, name: Str) {
  // The name becomes a folder's, on a disk that may ignore case.
  if not unicode.nfc(name).chars.all(c => unicode.is_letter(c) or c is '0'..='9' | '-' | '_') {
    fail BadLine { message: "a mix's name can only have letters, digits, - and _" }
  }

  if @mixes.any(mix => is_same_name(mix.name, name)) {
    fail BadLine { message: "there's already a mix {name}" }
  }

  @mixes.push(Mix { name, share_lines: [] })
  @section = :mix
}

fn Reader.read_heading(edit self, heading: Str) {
  match unicode.words(heading) {
    [word] if is_same_name(word, "species") => @section = :species
    [word] if is_same_name(word, "orders") => @section = :orders
    [word, name] if is_same_name(word, "mix") => @start_mix(name)
    else => fail BadLine {
      message: "expected [species], [orders] or [mix NAME], with a name of one word",
    }
  }
}

// An editor may start a new line at any of these, so an order after one doesn't look commented out.
fn is_line_break(c: Char) -> Bool { c is '\n'..='\r' | '\u{85}' | '\u{2028}' | '\u{2029}' }

fn refuse_characters(line: Snippet, is_refused: fn(Char) -> Bool) {
  found = line.typed.chars.first_where(is_refused) else return
  fail BadLine { message: "the line has a control character, U+{Int(found).hex(4).upper_ascii()}" }
}

// Takes a line that begins with #.
fn check_comment(line: Snippet) {
  // Without the space, it could be a struck-out order or one that's named #1042.
  if line.seen != "#" and not line.seen.starts_with("# ") {
    fail BadLine { message: "a comment needs a space after its #" }
  }

  refuse_characters(line, is_line_break)
}

fn split_columns(line: Snippet) -> List<Snippet> {
  cells = line.typed.split('|').map(cell => Snippet(cell))
  if cells.any(cell => cell.seen.is_empty()) { fail BadLine { message: "a column is empty" } }
  cells
}

fn Reader.read_line(edit self, raw_line: Str) {
  // A line that begins with # adds nothing, and only a comment passes without a word.
  claim if as_seen(raw_line).starts_with("#") { identical(self, old self) }
  claim if as_seen(raw_line).starts_with("#") and succeeds {
    as_seen(raw_line) == "#" or as_seen(raw_line).starts_with("# ")
  }

  line = Snippet(raw_line)
  if line.seen.is_empty() { return }
  if line.seen.starts_with("#") { return check_comment(line) }

  refuse_characters(line, c => c.is_unsafe_to_print())
  if line.seen.strip_prefix("[")?.strip_suffix("]") is some(heading) {
    return @read_heading(heading)
  }

  cells = split_columns(line)
  if keyword_line(@section, line) is some((keyword, value)) { return @read_keyword(keyword, value) }
  match @section {
    :top => fail BadLine {
      message: "expected the number of chutes, as in 'chutes 6', or a heading such as [species]",
    }
    :species => @read_species(line, cells)
    :orders => @read_order(cells)
    :mix => @read_share_line(cells)
  }
}

fn lacks(what: Str) -> Mistake { Mistake { line: none, message: "the file lacks {what}" } }

// Pasted text often has these marks for left-to-right. The other direction marks are refused, since
// they could make a line look different from how it's read.
fn without_pasted_marks(text: Str) -> Text {
  text.replace("\u{200e}", "").replace("\u{202a}", "").replace("\u{202c}", "")
}

pub fn read(text: Str) -> Trip {
  var reader = Reader {}
  plain = without_pasted_marks(text).replace("\t", " ")
  for index, line in plain.trim_prefix("\u{feff}").lines() {
    reader.read_line(line) catch e { fail Mistake { line: index + 1, message: e.message } }
  }

  chutes = reader.chutes else fail lacks("the number of chutes at its top, as in 'chutes 6'")
  if reader.orders.is_empty() { fail lacks("an order under [orders]") }
  if reader.mixes.is_empty() { fail lacks("an expected catch, under [mix NAME]") }
  has_quantities = reader.orders.any(order => order.quantity is not none)
  for mix in reader.mixes {
    if mix.share_lines.is_empty() {
      by_species = if mix.catch_weight is none {
        ""
      } else {
        " by species, as in 'Cod | 1-4 kg | 60%'"
      }

      fail lacks("a catch under [mix {mix.name}]{by_species}")
    }

    if has_quantities and mix.catch_weight is none {
      fail lacks("a catch like 'catch 400 t' under [mix {mix.name}], since orders have quantities")
    }
  }

  Trip {
    chutes,
    step: reader.step else 1,
    species: reader.species,
    orders: reader.orders,
    mixes: reader.mixes,
  }
}
