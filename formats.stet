// Reads a tank from JSON, and a species table and a proposal from CSV.

pub module

import csv
import json
import ./plans { Request }
import ./rules { Tank }
import ./spaces { trim_spaces }
import ./species { Area, BodyLength, HeadCount, Length, Name, Species, SpeciesTable }
import ./water { Range, Reading, Water }

// The message says where in the text the mistake is.
pub data FormatError { message: Text }

FormatError is Shown {
  fn text(self) -> Text { @message }
}

// An unknown field is refused, or a misspelled limit would silently be no limit.
pub fn read_tank(text: Str) -> Tank fails FormatError {
  json.decode_strict<Tank>(text) catch e { fail FormatError { message: "{e}" } }
}

data SpeciesRow {
  name: Name,
  temp_min: Reading,
  temp_max: Reading,
  ph_min: Reading,
  ph_max: Reading,
  hardness_min: Reading,
  hardness_max: Reading,
  min_shoal: HeadCount,
  territory_cm2: Area,
  adult_cm: BodyLength,
  largest_prey_cm: Length,
}
  where temp_min <= temp_max, "temp_min is above temp_max",
    ph_min <= ph_max, "ph_min is above ph_max",
    0 <= ph_min and ph_max <= 14, "pH must be from 0 to 14",
    hardness_min <= hardness_max, "hardness_min is above hardness_max",
    0 <= hardness_min, "hardness can't be negative"

SpeciesRow is csv.Csv

fn SpeciesRow.species(self) -> Species {
  Species {
    name: @name,
    water: Water {
      temperature: Range { min: @temp_min, max: @temp_max },
      ph: Range { min: @ph_min, max: @ph_max },
      hardness: Range { min: @hardness_min, max: @hardness_max },
    },
    min_shoal: @min_shoal,
    territory: @territory_cm2,
    adult_size: @adult_cm,
    largest_prey: @largest_prey_cm,
  }
}

pub fn read_species(text: Str) -> SpeciesTable fails FormatError {
  var known = SpeciesTable.empty()
  for (line, row) in read_rows<SpeciesRow>(text) {
    known.add(row.species()) catch duplicate {
      fail FormatError { message: "\"{duplicate.name}\" is listed again, on line {line}" }
    }
  }

  known
}

data ProposalRow { species: Name, count: HeadCount }
ProposalRow is csv.Csv

// This ignores a column `owned`, like any other extra column.
pub fn read_proposal(text: Str) -> List<Request> fails FormatError {
  read_rows<ProposalRow>(text).map(((_, row)) => Request { species: row.species, count: row.count })
}

data OwnedRow { species: Name, count: HeadCount, owned: Int? }
  where 0 <= (owned else 0) <= count, "owned: must be from 0 to the line's count"

OwnedRow is csv.Csv

// Reads a proposal for advice. An empty cell under `owned`, or no such column, means 0.
pub fn read_proposal_with_owned(text: Str) -> List<Request> fails FormatError {
  read_rows<OwnedRow>(text, optional: ["owned"])
    .map(((_, row)) => Request { species: row.species, count: row.count, owned: row.owned else 0 })
}

// Returns each row with the number of its line. The header may leave out the `optional` columns.
fn read_rows<Row: csv.Csv + Owned>(text: Str, optional: [Str] = []) -> List<(Int, Row)> {
  var rows = List<(Int, Row)>()
  {
    sheet = tidy(text, csv.column_names<Row>(), optional)
    var reader = csv.named_reader(sheet.text, ',')
    records = csv.RecordOptions { allow_missing: optional }
    while reader.next() {
      line = sheet.lines[rows.size]
      row = decode_row<Row>(reader, records) catch e { fail csv.RecordError { ..e, line } }

      rows.push((line, row))
    }
  } catch e {
    fail FormatError { message: "{e}" }
  }

  rows
}

const territory_column = "territory_cm2"

// Some suppliers write 1200 as 1.200, and a territory of 1.2 would let an overcrowded tank pass.
// A mistake in another of the row's cells keeps its own error.
fn decode_row<Row: csv.Csv + Owned>(reader: csv.Reader, records: csv.RecordOptions) -> Row {
  is_ambiguous = reader.get(territory_column) is some(cell) and has_three_places(cell)
  row = reader.decode<Row>(records) catch e {
    if is_ambiguous and e.column == territory_column { fail thousands_error(reader.line) }
    fail e
  }

  if is_ambiguous { fail thousands_error(reader.line) }
  row
}

fn has_three_places(cell: Str) -> Bool {
  cell.cut_last('.').1 is some(places) and places.size == 3 and places.bytes.all(c => c.is_digit())
}

fn thousands_error(line: Size) -> csv.RecordError {
  csv.RecordError {
    column: territory_column,
    line,
    message: "has three digits after its point",
    hint: "write it without a thousands separator",
  }
}

// CSV text with a header, and the line of the user's file that each of its rows came from.
data Sheet { text: Text, lines: List<Int> }

// Drops the blank rows, the spaces around cells, and all but the wanted columns. `csv.named_reader`
// would refuse a blank row of the wrong width, and extra columns that share a name.
fn tidy(text: Str, wanted: [Text], optional: [Str]) -> Sheet {
  var reader = csv.reader(text, ',')
  has_header = next_filled_row(edit reader) catch csv.ParseError(e) { fail header_error(e, text) }
  names = if has_header { reader.row.map(name => trim_spaces(name).lower_ascii()) } else { [] }
  used = wanted.filter(name => names.has(name) or not optional.has(name))
  columns = used.map(name => find_column(names, name, reader.line))

  var writer = csv.Writer.for_programs(','), lines = List<Int>()
  writer.write_row(used)
  while next_filled_row(edit reader) {
    if reader.row.size != names.size {
      fail csv.ParseError { line: reader.line, kind: :wrong_cell_count }
    }

    for at in columns { writer.write_cell(trim_spaces(reader.row[at])) }
    writer.end_row()
    lines.push(reader.line)
  }

  Sheet { text: writer.take_text(), lines }
}

// Skips blank rows, which spreadsheets write. Returns false at the end of the text.
fn next_filled_row(edit reader: csv.Reader) -> Bool {
  while next_row(edit reader) {
    if not reader.row.all(cell => cell.is_blank()) { return true }
  }

  false
}

const line_breaks = ascii_set("\n\r")

// A row is one line. CSV lets a quoted cell run on, but then a stray quote, such as a ditto mark,
// would swallow every row up to the next quote.
fn next_row(edit reader: csv.Reader) -> Bool {
  has_row = reader.next() catch e {
    // A cell that runs on often ends badly too, on a later line that isn't to blame.
    if e.line > reader.line { fail line_break_error(reader.line) }
    fail e
  }

  if has_row and reader.row.any(cell => cell.find_in(line_breaks) is not none) {
    fail line_break_error(reader.line)
  }

  has_row
}

fn line_break_error(line: Size) -> FormatError {
  FormatError {
    message: "a quoted cell holds a line break, on line {line} "
      + "(remove any stray quote or ditto mark, or put the cell on one line)",
  }
}

fn find_column(names: [Text], name: Str, line: Size) -> Int {
  // Without this, a lone row with no header would be taken for an empty proposal.
  at = names.find_where(each => each == name) else fail missing_column_error(names, name)
  if names[at + 1..].any(each => each == name) {
    fail csv.ParseError { line, kind: :duplicate_column }
  }

  at
}

// In many countries, spreadsheets save CSV with semicolons between the cells.
const commas_hint = "(save it as CSV with commas)"

// Quotes beside such a semicolon seem to be inside a cell, but doubling them wouldn't help.
fn header_error(e: csv.ParseError, text: Str) -> FormatError {
  has_semicolon = text.split('\n').get(e.line - 1) is some(header) and header.has(';')
  if has_semicolon and e.kind is :bare_quote | :text_after_quote {
    return FormatError { message: "{e.kind.message()}, on line {e.line} {commas_hint}" }
  }

  FormatError { message: "{e}" }
}

fn missing_column_error(names: [Text], name: Str) -> FormatError {
  advice = if names.any(each => each.has(';')) { " {commas_hint}" } else { "" }
  FormatError { message: "the header has no column \"{name}\"{advice}" }
}
