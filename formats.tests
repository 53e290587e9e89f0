import random
import ./samples { ask, padded, range }

const header = "name,temp_min,temp_max,ph_min,ph_max,hardness_min,hardness_max,"
  + "min_shoal,territory_cm2,adult_cm,largest_prey_cm\n"

// Returns the error's message, or none if the text is read.
fn complaint<T>(read: fn() -> T fails FormatError) -> Text? {
  _ = read() catch e { return e.message }
  none
}

// `line` has no quotes.
fn cells_in(line: Str) -> List<Text> { line.trim().split(',').map(cell => "{cell}") }

// Returns the position of a column of the species table.
fn column(name: Str) -> Int {
  cells_in(header).find_where(heading => heading == name) else panic("the header has that column")
}

fn one_of(choices: [Text], edit rng: random.Rng) -> Text { choices[rng.below(choices.size)] }

test "a tank needs only its floor" {
  expect read_tank(`{"floor_cm2": 1800.5}`) == Tank { floor: 1800.5 }
  expect read_tank(`{"floor_cm2": 1, "water": {"ph": {"min": 6.8, "max": 8}}}`)
    == Tank { floor: 1, water: Water { ph: range(6.8, 8) } }
}

test "each limit of the tank goes to its own condition" {
  text = `{"floor_cm2": 0, "water": {"temperature": {"min": -1.5, "max": 22},`
    + `"ph": {"min": 0, "max": 14}, "hardness": {"min": 0, "max": 9.25}}}`
  expect read_tank(text) == Tank {
    floor: 0,
    water: Water { temperature: range(-1.5, 22), ph: range(0, 14), hardness: range(0, 9.25) },
  }
}

test "mistakes in a tank" {
  (text, message) = each(
    (`{}`, `"floor_cm2": is needed`),
    (`{"floor_cm2": -1}`, `"floor_cm2": can't be negative`),
    (`{"floor_cm2": 1, "water": {"temp": {"min": 1, "max": 2}}}`, "Did you mean temperature?"),
    (`{"floor_cm2": 1, "water": {"ph": {"min": 8, "max": 7}}}`, "the minimum is above the maximum"),
    (`{"floor_cm2": 1, "water": {"ph": {"min": 6, "max": 75}}}`, "must be from 0 to 14"),
    (`{"floor_cm2": 1, "water": {"ph": {"min": 6, "max": 14.01}}}`, "must be from 0 to 14"),
    (`{"floor_cm2": 1, "water": {"ph": {"min": -0.01, "max": 7}}}`, "must be from 0 to 14"),
    (`{"floor_cm2": 1, "water": {"hardness": {"min": -0.01, "max": 7}}}`, "can't be negative"),
    (`{"floor_cm2": 1, "water": {"ph": {"min": 6}}}`, `"water.ph.max": is needed`),
    (`{"floor_cm2": 1, "floor_cm2": 2}`, "appears twice"),
    (`{"floor_cm2": 1.005}`, "must have at most 2 digits after the point"),
  )
  expect complaint(() => read_tank(text)) is some(told) and told.ends_with(message)
}

test "each column of the species table goes to its own field" {
  expect read_species(header + "Ram,26,30.5,5,7,1,10,2,600,7,1.5\n").by_key.values() == [
    Species {
      name: "Ram",
      water: Water { temperature: range(26, 30.5), ph: range(5, 7), hardness: range(1, 10) },
      min_shoal: 2,
      territory: 600,
      adult_size: 7,
      largest_prey: 1.5,
    },
  ]
}

test "mistakes in a species table" {
  (row, message) = each(
    (" ,20,26,6,7,1,10,6,0,3,0", "name: can't be blank"),
    ("\u{a0},20,26,6,7,1,10,6,0,3,0", "name: can't be blank"),
    ("Neon,27,26,6,7,1,10,6,0,3,0", "temp_min is above temp_max"),
    ("Neon,20,26,8,7,1,10,6,0,3,0", "ph_min is above ph_max"),
    ("Neon,20,26,6,70,1,10,6,0,3,0", "pH must be from 0 to 14"),
    ("Neon,20,26,6,14.01,1,10,6,0,3,0", "pH must be from 0 to 14"),
    ("Neon,20,26,-0.01,7,1,10,6,0,3,0", "pH must be from 0 to 14"),
    ("Neon,20,26,6,7,1,10,6,0,3,-0.01", "largest_prey_cm: can't be negative"),
    ("Neon,20,26,6.125,7,1,10,6,0,3,0", "ph_min: must be a number with at most 2 decimal places"),
    ("Neon,20,26,6,7,11,10,6,0,3,0", "hardness_min is above hardness_max"),
    ("Neon,20,26,6,7,-1,10,6,0,3,0", "hardness can't be negative"),
    ("Neon,20,26,6,7,1,10,0,0,3,0", "min_shoal: must be at least 1"),
    ("Neon,20,26,6,7,1,10,6,-1,3,0", "territory_cm2: can't be negative"),
    ("Neon,20,26,6,7,1,10,6,0,0,0", "adult_cm: must be more than 0"),
    (
      "Neon,20,26,6,7,1,10,6,0,3,",
      "largest_prey_cm: is empty, but must be a number with at most 2 decimal places",
    ),
    ("Neon,20,26,6,7,1,10,6,0,3", "a row has a different number of cells than the header"),
    ("RAM,20,26,6,7,1,10,6,0,3,0", "\"RAM\" is listed again"),
  )
  text = header + "Ram,26,30,5,7,1,10,2,600,7,0\n" + row
  expect complaint(() => read_species(text)) == "{message}, on line 3"
}

test "a bad cell comes before its row's ranges, and any bad row before a repeated name" {
  ram = "Ram,26,30,5,7,1,10,2,600,7,0\n"
  expect complaint(() => read_species("{header}Neon,27,26,6,7,1,10,6,0,3,-1"))
    == "largest_prey_cm: can't be negative, on line 2"
  expect complaint(() => read_species("{header}{ram}{ram}Neon,27,26,6,7,1,10,6,0,3,0"))
    == "temp_min is above temp_max, on line 4"
}

test "no cell of a species table may be empty, and no column left out" {
  var names = cells_in(header)
  var cells = cells_in("Ram,26,30,5,7,1,10,2,600,7,0")
  at = each(0..names.size)
  cells[at] = ""
  expect complaint(() => read_species(header + cells.join(","))) is some(told)
    and told.starts_with("{names[at]}: ")

  name = names.remove(at)
  expect complaint(() => read_species(names.join(","))) == "the header has no column \"{name}\""
}

test "only zeros may follow the second decimal place, in any measurement but a territory" {
  cells = cells_in("Ram,26,30,5,7,1,10,2,600,7,1")
  at = column(
    each(
      "temp_min",
      "temp_max",
      "ph_min",
      "ph_max",
      "hardness_min",
      "hardness_max",
      "adult_cm",
      "largest_prey_cm",
    )
  )
  (before, after) =
    (header + cells[..at + 1].join(","), cells[at + 1..].map(cell => ",{cell}").join(""))
  expect complaint(() => read_species("{before}.001{after}")) is some(told)
    and told.contains("at most 2 decimal places")
  expect read_species("{before}.500{after}") == read_species("{before}.5{after}")
}

fn with_territory(cell: Str) -> Text { "{header}Oscar,22,27,6,8,5,20,1,{cell},35,10\n" }

fn thousands_on(line: Int) -> Text {
  "territory_cm2: has three digits after its point "
    + "(write it without a thousands separator), on line {line}"
}

type DigitGroup = Int where 0 <= it <= 999

test "a territory that could have a point between its thousands is refused, in any layout" (
  drawn: Species,
  thousands: DigitGroup,
  ones: DigitGroup,
  seed: u64,
) {
  var rng = random.new(seed), cells = cells_of(Species { ..drawn, name: "Oscar" })

  // Those that end in 0 are the dangerous ones, since they're valid decimals too.
  cells[column("territory_cm2")] =
    padded("{thousands}.{each(ones / 10 * 10, Int(ones)).zero_pad(3)}", edit rng)
  text = lay_out(header, [cells], seed)
  line = text.cut_text("Oscar").0.count("\n") + 1
  expect complaint(() => read_species(text)) == thousands_on(line)
}

test "no other mark between a territory's thousands is taken for a point" (
  thousands: DigitGroup,
  ones: DigitGroup,
) {
  cell = "\"{thousands}{each(",", " ", "'", "\u{a0}", "\u{202f}")}{ones.zero_pad(3)}\""
  expect complaint(() => read_species(with_territory(cell)))
    == "territory_cm2: must be a number with at most 2 decimal places, on line 2"
}

test "a territory with any other number of digits after its point is a decimal" {
  known = read_species(with_territory(each("1.2", "1.20", "1.2000")))
  expect known.by_key.values()[0].territory == 1.2
}

test "three digits after a territory's point are refused, whatever is before it" {
  cell = each("0.500", ".500", "600.001", "1200.000", "-1.200", "1.200.000")
  expect complaint(() => read_species(with_territory(cell))) == thousands_on(2)
}

test "a thousands separator takes its turn among a table's mistakes" {
  text = with_territory("1.200")
  expect complaint(() => read_species(text + "Ram,26,30,5,7,1,10,0,600,7,0")) == thousands_on(2)
  expect complaint(() => read_species(text + "Ram,26"))
    == "a row has a different number of cells than the header, on line 3"
  expect complaint(() => read_species(text.replace("Oscar", "")))
    == "name: can't be blank, on line 2"
  expect complaint(() => read_species(with_territory("1.2cm")))
    == "territory_cm2: must be a number with at most 2 decimal places, on line 2"
}

test "a later mistake in the row comes first, unless the territory is also a bad number" {
  (cell, message) = each(
    ("1.200", "adult_cm: must be more than 0, on line 6"),
    ("1.234", thousands_on(6)),
    ("-1.200", thousands_on(6)),
  )
  text =
    "\n{header}Neon tetra,21,27,5,7.5,1,12,6,0,3.5,0\n,,\n\nOscar,22,27,6,8,5,20,1,{cell},0,10\n"
  expect complaint(() => read_species(text)) == message
}

test "in a proposal, a territory is just an extra column" {
  expect read_proposal("species,count,territory_cm2\nOscar,4,1.200") == [ask("Oscar", 4)]
}

test "a proposal may be laid out as a spreadsheet would save it" {
  text =
    "\u{feff}Count, Species,Note\r\n6, Neon tetra ,\r\n,,\r\n\r\n2,\"Pleco, bristlenose\",shy\r\n"
  expect read_proposal(text) == [ask("Neon tetra", 6), ask("Pleco, bristlenose", 2)]
}

test "a blank row is ignored wherever it is, however many cells it has" {
  blank = each("", "  ", "\t", ",", ",,,", `" ",""`)
  expect read_proposal("{blank}\nspecies,count\n{blank}\nGuppy,6\n{blank}") == [ask("Guppy", 6)]
  expect complaint(() => read_proposal("{blank}\nspecies,count\n{blank}\nGuppy,0"))
    == "count: must be at least 1, on line 4"
  expect complaint(() => read_proposal(blank)) == "the header has no column \"species\""
}

test "a row that's only partly blank is never skipped" {
  (row, message) = each(
    (",6,", "species: can't be blank"),
    ("Guppy,,", "count: is empty, but must be a whole number"),
    (",,six guppies", "species: can't be blank"),
    ("Guppy,6", "a row has a different number of cells than the header"),
    ("Guppy,1,000,", "a row has a different number of cells than the header"),
    ("Guppy,6,\"shy\nMolly,2,", "a quote isn't closed"),
  )
  expect complaint(() => read_proposal("species,count,note\n{row}")) == "{message}, on line 2"
}

fn line_break_on(line: Int) -> Text {
  "a quoted cell holds a line break, on line {line} "
    + "(remove any stray quote or ditto mark, or put the cell on one line)"
}

test "a note may not run over several lines, whatever is in it" {
  note = each("very\nshy", "Bags of\n6, 12, 24", "shy, small,\n\ncalm", "2,\n3")
  text = each(
    "note,species,count\n\"{note}\",Guppy,6",
    "species,note,count\nGuppy,\"{note}\",6",
    "species,count,note\nGuppy,6,\"{note}\"",
  )
  expect complaint(() => read_proposal(text)) == line_break_on(2)
}

test "nor may a cell that's used, a heading or a blank cell" {
  end = each("\n", "\r", "\r\n")
  (text, line) = each(
    ("species,count\n\"Neon{end}tetra\",6", 2),
    ("species,count\nGuppy,\"6{end}\"", 2),
    ("\"species{end}\",count\nGuppy,6", 1),
    ("\"spe{end}cies\",count\nGuppy,6", 1),
    ("\nspecies,count,\"my{end}notes\"\nGuppy,6,", 2),
    ("\"{end}\"\nspecies,count\nGuppy,6", 1),
    ("species,count\nGuppy,6\n\n,\"{end}\"", 4),
  )
  expect complaint(() => read_proposal(text)) == line_break_on(line)
}

test "a species table's notes are held to one line too" {
  text = "{header.trim()},notes\nNeon tetra,21,27,5,7.5,1,12,6,0,3.5,0,peaceful\n\n"
    + "Bronze cory,22,27,6,8,2,15,5,0,7,0,\"Likes sand.\nKeep it clean.\"\n"
  expect complaint(() => read_species(text)) == line_break_on(4)
}

test "a note on one line may have commas, numbers and doubled quotes" {
  note = each("Bags of 6, 12, 24", `about 1"" long`, "sizes 2, 3, 4", ",Molly,2,")
  expect read_proposal("species,count,note\r\nGuppy,6,\"{note}\"\r\n") == [ask("Guppy", 6)]
}

test "a ditto mark is blamed, and not the row that it runs into" {
  row = each(
    `Molly,,"`,
    `Molly,two,"`,
    `Molly,2,",extra`,
    `Molly,2,"shy, small"`,
    `Molly,2,1" long`,
  )
  expect complaint(() => read_proposal("species,count,note\nGuppy,6,\"\n{row}")) == line_break_on(2)
}

test "a malformed row is reported before an earlier bad value, but not an earlier malformed row" {
  rest = "\nMolly,2,\"very\nshy\""
  expect complaint(() => read_proposal("species,count,note\nGuppy,0,{rest}")) == line_break_on(3)
  expect complaint(() => read_proposal("species,count,note\nGuppy,6{rest}"))
    == "a row has a different number of cells than the header, on line 2"
}

test "extra columns are ignored, even if they have the same name" {
  expect read_proposal("note,species,{each("note", "Note", "")},count,\na,Guppy,b,6,c")
    == [ask("Guppy", 6)]
}

test "a column that's used can't be there twice" {
  expect complaint(() => read_proposal("species,count,{each("count", " Count")}\nGuppy,6,1"))
    == "two columns have the same name, on line 1"
}

test "any kind of space around a heading or a cell is ignored" {
  space = each(" ", "\t", "\u{a0}", "\u{202f}", "\u{3000}")
  expect read_proposal("{space}species,count{space}\nGuppy{space},{space}6{space}")
    == [ask("Guppy", 6)]

  row = "Ram,26,30.5,5,7,1,10,2,600,7,1.5"
  expect read_species((header + row).replace(",", "{space},{space}")) == read_species(header + row)
}

test "a no-break space doesn't hide a second column of counts" {
  expect complaint(() => read_proposal("species,count,count\u{a0}\nGuppy,6,1"))
    == "two columns have the same name, on line 1"
}

test "a proposal with no header isn't taken for an empty one" {
  expect complaint(() => read_proposal(each("", "Guppy,6")))
    == "the header has no column \"species\""
  expect read_proposal("species,count\n").is_empty()
}

test "a header that lacks a column and has a semicolon gets advice" {
  (text, name) = each(("species;count\nNeon tetra;6\n", "species"), ("species,count;note", "count"))
  expect complaint(() => read_proposal(text))
    == "the header has no column \"{name}\" (save it as CSV with commas)"
  expect complaint(() => read_species(header.replace(",", ";") + "Ram;26;30,5;5;7;1;10;2;600;7;0"))
    == "the header has no column \"name\" (save it as CSV with commas)"
}

test "any other semicolon is just text" {
  expect read_proposal("species,count,size; color\nGuppy,6,small; red") == [ask("Guppy", 6)]
  expect complaint(() => read_proposal("species,number\nGuppy;6"))
    == "the header has no column \"count\""
}

test "a head count is a whole number of at least 1" {
  expect complaint(() => read_proposal("species,count\nGuppy,{each(0, -3)}"))
    == "count: must be at least 1, on line 2"
  expect complaint(() => read_proposal("species,count\nGuppy,1.5"))
    == "count: must be a whole number, on line 2"
}

test "any number may have a sign, and spare zeros on either side" {
  six = each("+6", "006", "6.0", "6.0000")
  expect read_proposal_with_owned("species,count,owned\nGuppy,{six},{six}")
    == [ask("Guppy", 6, owned: 6)]
  expect read_species(with_territory(six)).by_key.values()[0].territory == 6
}

test "a whole number can't end in a point, or in a point and three zeros" {
  expect complaint(() => read_proposal("species,count\nGuppy,{each("6.", "1.000")}"))
    == "count: must be a whole number, on line 2"
}

test "no number may have an exponent, or be too large to hold" {
  cell = each("6e0", "1.2E+3", "9223372036854775808")
  expect complaint(() => read_proposal("species,count\nGuppy,{cell}"))
    == "count: must be a whole number, on line 2"
  expect complaint(() => read_species(with_territory(cell)))
    == "territory_cm2: must be a number with at most 2 decimal places, on line 2"
}

test "an empty cell, or no such column, means that none are owned" {
  expect read_proposal_with_owned("species,count,Owned\nGuppy,6,6\nMolly,3, \nGuppy,2,0\nRam,2,1")
    == [
      ask("Guppy", 6, owned: 6),
      ask("Molly", 3, owned: 0),
      ask("Guppy", 2, owned: 0),
      ask("Ram", 2, owned: 1),
    ]
  expect read_proposal_with_owned("species,count\nGuppy,6") == [ask("Guppy", 6, owned: 0)]
  expect complaint(() => read_proposal_with_owned("species,owned\nGuppy,6"))
    == "the header has no column \"count\""
}

test "the number owned is a whole number from 0 to its own line's count, if it's read at all" {
  (cell, message) = each(
    ("7", "must be from 0 to the line's count"),
    ("-1", "must be from 0 to the line's count"),
    ("1.5", "must be a whole number"),
    ("yes", "must be a whole number"),
    ("99999999999999999999", "must be a whole number"),
  )
  text = "species,count,owned\nGuppy,10,\n\nGuppy,6,{cell}"
  expect complaint(() => read_proposal_with_owned(text)) == "owned: {message}, on line 4"
  expect read_proposal(text) == [ask("Guppy", 10), ask("Guppy", 6)]
}

test "a second column of owned fish is only a mistake if they're read" {
  text = "species,count,owned,OWNED\nGuppy,6,1,2"
  expect complaint(() => read_proposal_with_owned(text))
    == "two columns have the same name, on line 1"
  expect read_proposal(text) == [ask("Guppy", 6)]
}

test "damaged text is read or refused, and never panics" (position: u16, new_byte: u8?) {
  var bytes = copy each(
    header + "Ram,26,30.5,5,7,1,10,2,600,7,1.5\n",
    "species,count\n\"Ram\",2\n",
    "species,count,owned\nRam,2,1\n",
    `{"floor_cm2": 1, "water": {"hardness": {"min": 6.8, "max": 8}}}`,
  ).bytes
  at = Int(position) % bytes.size
  if new_byte is some(byte) { bytes[at] = byte } else { bytes.truncate(at) }
  text = bytes.utf8_lossy()
  _ = complaint(() => read_species(text))
  _ = complaint(() => read_proposal(text))
  _ = complaint(() => read_proposal_with_owned(text))
  _ = complaint(() => read_tank(text))
}

// ## Files in any layout
// Writes the rows with their columns shuffled, an extra column, and blank rows here and there.
fn lay_out(names: Str, rows: [List<Text>], seed: u64) -> Text {
  var rng = random.new(seed), text = ""
  heading =
    cells_in(names).map(name => if rng.below(2) == 0 { name.upper_ascii() } else { " {name}" })
  var order = List.filled_by(heading.size + 1, at => at)
  rng.shuffle(edit order)
  for row in [heading] + rows {
    if rng.below(3) == 0 { text.add(" ,".repeat(rng.below(4)) + "\n") }
    cells = order.map(at => row.get(at) else "a \"note\", with a comma")
    text.add(cells.map(cell => "\"{cell.replace("\"", "\"\"")}\"").join(","))
    text.add(if rng.below(2) == 0 { "\n" } else { "\r\n" })
  }

  text
}

// A cell loses the spaces around it and can't hold a line break, so these names have neither.
fn bracketed(name: Str) -> Text { "[{name.replace("\n", " ").replace("\r", " ")}]" }

test "every line of a proposal is read, in order" (drawn: List<Request>, seed: u64) {
  lines = drawn.map(line => Request { ..line, species: bracketed(line.species) })
  proposal = lines + lines  // A line that's repeated counts twice.
  unowned = proposal.map(line => Request { ..line, owned: 0 })
  rows: List<List<Text>> = proposal.map(line => [line.species, "{line.count}", "{line.owned}"])
  expect read_proposal(lay_out("species,count", rows.map(row => copy row[..2]), seed)) == unowned

  text = lay_out("species,count,owned", rows, seed)
  expect read_proposal(text) == unowned
  expect read_proposal_with_owned(text) == proposal
}

fn cells_of(species: Species) -> List<Text> {
  water = species.water
  [
    species.name,
    "{water.temperature.min}",
    "{water.temperature.max}",
    "{water.ph.min}",
    "{water.ph.max}",
    "{water.hardness.min}",
    "{water.hardness.max}",
    "{species.min_shoal}",
    "{species.territory}",
    "{species.adult_size}",
    "{species.largest_prey}",
  ]
}

test "every row of a species table is read exactly, in order" (drawn: List<Species>, seed: u64) {
  listed = List.filled_by(drawn.size, at => Species {
    ..drawn[at],
    name: bracketed("{drawn[at].name} {at}"),
  })

  expect read_species(lay_out(header, listed.map(cells_of), seed)).by_key.values() == listed
}

// ## Spaces around cells
// Spoils a cell or a heading now and then, since a mistake has to get the same error too.
fn expect_spaces_ignored<T: Equal + Owned>(
  text: Str,
  seed: u64,
  read: fn(Str) -> T fails FormatError,
) {
  var rng = random.new(seed), plain = "", spaced = ""
  for line in text.lines() {
    for at, sound in line.split(',').list() {
      cell = if rng.below(30) == 0 {
        one_of(["", "0", "owned", "Ram"], edit rng)
      } else {
        "{sound}"
      }

      (comma, quote) = (if at == 0 { "" } else { "," }, one_of(["", "\""], edit rng))
      plain.add("{comma}{cell}")
      spaced.add("{comma}{quote}{padded(cell, edit rng)}{quote}")
    }

    plain.add("\n")
    spaced.add("\n")
  }

  message = complaint(() => read(plain))
  expect complaint(() => read(spaced)) == message
  if message is none { expect read(spaced) == read(plain) }
}

test "no mix of spaces around headings and cells changes how a proposal is read" (seed: u64) {
  text = ",\nspecies,count,owned,note\nNeon tetra,3,3,shy\n\nAngelfish,1,,"
  expect_spaces_ignored(text, seed, read_proposal)
  expect_spaces_ignored(text, seed, read_proposal_with_owned)
}

test "no mix of spaces around headings and cells changes how a table is read" (seed: u64) {
  rows = "Ram,26,30.5,5,7,1,10,2,600,7,1.5\n,,\n{each("Neon tetra", "ram")},21,27,5,7,1,9,6,0,3,0"
  expect_spaces_ignored(header + rows, seed, read_species)
}

// ## Files typed by hand
const sound_notes: List<Text> = ["", "shy", `"shy, small"`, `"6, 12, 24"`, `"about 2"""`]

// Quotes as people type them, and cells that don't end on the line where they begin.
const faulty_notes: List<Text> = [
  `"`,
  ` "`,
  `"shy`,
  `"shy, small`,
  `about 2"`,
  "\"Bags of\n6, 12, 24\"",
  "\"very\rshy\"",
  "\"\r\n\"",
]

data TypedFile { text: Text, first_faulty_line: Int? }

// Adds blank rows, and up to three columns of notes. Any line may get a faulty note.
fn with_typed_notes(names: Str, rows: [List<Text>], seed: u64) -> TypedFile {
  var rng = random.new(seed), lines = List<List<Text>>()
  heading = cells_in(names)
  columns = List.filled_by(1 + rng.below(3), _ => rng.below(heading.size + 1)).sorted()
  for row in [heading] + rows {
    if rng.below(4) == 0 { lines.push([]) }
    lines.push(row)
  }

  var file = TypedFile { text: "", first_faulty_line: none }
  for at, line in lines {
    var notes = columns.map(_ => if line.is_empty() { "" } else { one_of(sound_notes, edit rng) })
    if rng.below(4) == 0 {
      notes[rng.below(notes.size)] = one_of(faulty_notes, edit rng)
      file.first_faulty_line = file.first_faulty_line else (at + 1)
    }

    var cells = copy line
    for note_at, place in reverse columns { cells.insert(min(place, line.size), notes[note_at]) }
    file.text.add(cells.join(",") + if rng.below(2) == 0 { "\n" } else { "\r\n" })
  }

  file
}

test "whatever quotes its notes have, a proposal is read whole or refused" (
  counts: [HeadCount; 3],
  seed: u64,
) {
  proposal = List.filled_by(3, at => ask("Fish {at}", counts[at]))
  rows: List<List<Text>> = proposal.map(line => [line.species, "{line.count}"])
  file = with_typed_notes("species,count", rows, seed)
  if file.first_faulty_line is some(line) {
    expect complaint(() => read_proposal(file.text)) is some(told)
      and told.contains(", on line {line}")
  } else {
    expect read_proposal(file.text) == proposal
  }
}

test "whatever quotes its notes have, a table is read whole or refused" (
  drawn: [Species; 3],
  seed: u64,
) {
  listed = List.filled_by(3, at => Species { ..drawn[at], name: "Fish {at}" })
  file = with_typed_notes(header, listed.map(cells_of), seed)
  if file.first_faulty_line is some(line) {
    expect complaint(() => read_species(file.text)) is some(told)
      and told.contains(", on line {line}")
  } else {
    expect read_species(file.text).by_key.values() == listed
  }
}

// ## Files with semicolons
// Saves the lines with semicolons, as a spreadsheet might: after blank rows, and with any cells
// quoted.
fn with_semicolons(text: Str, seed: u64) -> Text {
  var rng = random.new(seed)
  end = one_of(["\n", "\r\n"], edit rng)
  var saved = one_of(["", "\u{feff}"], edit rng)
  for _ in 0..rng.below(3) {
    saved.add(one_of(["", " ", ";", `""`, `"";""`], edit rng) + end)
  }

  for line in text.lines() {
    cells = line.split(',').map(cell => one_of(["{cell}", "\"{cell}\""], edit rng))
    saved.add((cells + [one_of(sound_notes, edit rng)]).join(";") + end)
  }

  saved
}

test "however a file with semicolons is quoted, its only hint is to use commas" (seed: u64) {
  proposal = with_semicolons("species,count\nNeon tetra,6", seed)
  listed = with_semicolons(header + "Ram,26,30,5,7,1,10,2,600,7,0", seed)
  message = each(
    complaint(() => read_proposal(proposal)),
    complaint(() => read_proposal_with_owned(proposal)),
    complaint(() => read_species(listed)),
  )
  expect message is some(told) and told.cut('(').1 == "save it as CSV with commas)"
}

test "a semicolon changes no other hint" {
  doubled = "(a quote inside a quoted cell has to be doubled)"
  (text, ending) = each(
    ("species,count,notes\nNeon tetra,6,\"about 1\" long; shy\"\n", "line 2 {doubled}"),
    ("species,count,size; color\n\"Neon tetra\";6\n", "line 2 {doubled}"),
    ("\n\"species\"s,count\nNeon tetra;6\n", "line 2 {doubled}"),
    ("species;count\rNeon tetra;6\r", "line 1 (a line has to end in LF or CRLF)"),
    ("\"species;count\n", "a quote isn't closed, on line 1"),
    ("\"species;\n\"count\"\n", line_break_on(1)),
  )
  expect complaint(() => read_proposal(text)) is some(told) and told.ends_with(ending)
}
