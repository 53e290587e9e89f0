// Reads CSV as people type it, and as spreadsheets save it. What the columns mean is left to
// formats.stet.
import csv
import ./spaces { trim_spaces }

// A mistake in a file's layout that the csv package doesn't see, or wouldn't explain well.
pub data LayoutError { message: Text }

LayoutError is Shown {
  fn text(self) -> Text { @message }
}

// Returns what `decode` makes of each row that isn't blank, with the number of its line. The header
// may leave out the `optional` columns, whose cells are then empty. The layout of the whole file is
// checked before any row is decoded.
pub fn read_rows<Row: csv.Csv + Owned>(
  text: Str,
  decode: fn(csv.Reader) -> Row fails csv.RecordError,
  optional: [Str],
) -> List<(Int, Row)> {
  trimmed = trimmed_columns(text, csv.column_names<Row>(), optional)
  var reader = csv.named_reader(trimmed, ','), rows = List<(Int, Row)>()
  while reader.next() { rows.push((reader.line, decode(reader))) }

  rows
}

// Returns the file with just the wanted columns, and no spaces around their cells. Each row stays
// on its line, so an error about it has the user's line number.
//
// This has to be text, since the csv package decodes only rows that it has parsed itself. Given the
// user's text, it would keep zero-width spaces, and refuse short blank rows and repeated headings.
fn trimmed_columns(text: Str, wanted: [Text], optional: [Str]) -> Text {
  var reader = csv.reader(text, ',')
  header = read_header(edit reader, text)
  columns = wanted.map(name => header.find(name, is_optional: optional.has(name)))

  var trimmed = "", next_line = 2, cells = copy wanted
  csv.add_exact_row(edit trimmed, cells, ',', line_ending: :lf)
  while next_filled_row(edit reader) {
    if reader.row.size != header.names.size {
      fail csv.ParseError { line: reader.line, kind: :wrong_cell_count }
    }

    // Refilling the same cells saves making new ones for each row of a large file.
    for at, column in columns {
      cells[at].clear()
      if column is some(source) { cells[at].add(trim_spaces(reader.row[source])) }
    }

    for _ in next_line..reader.line { trimmed.push('\n') }
    csv.add_exact_row(edit trimmed, cells, ',', line_ending: :lf)
    next_line = reader.line + 1
  }

  trimmed
}

// ## The header
// `names` are trimmed and in lower case. A file of only blank rows has none.
data Header { names: List<Text>, line: Size, has_semicolon: Bool }

// In many countries, spreadsheets save CSV with semicolons between the cells.
const commas_hint = "(save it as CSV with commas)"

// `reader` is at the start of `text`.
fn read_header(edit reader: csv.Reader, text: Str) -> Header {
  has_row = next_filled_row(edit reader) catch csv.ParseError(e) {
    // Quotes beside a semicolon seem to be inside a cell, but doubling them wouldn't help.
    if has_semicolon(text, e.line) and e.kind is :bare_quote | :text_after_quote {
      fail LayoutError { message: "{e.kind.message()}, on line {e.line} {commas_hint}" }
    }

    fail e
  }

  Header {
    names: if has_row { reader.row.map(name => trim_spaces(name).lower_ascii()) } else { [] },
    line: reader.line,
    has_semicolon: has_semicolon(text, reader.line),
  }
}

fn has_semicolon(text: Str, line: Size) -> Bool {
  text.split('\n').get(line - 1) is some(found) and found.has(';')
}

// Returns the column's position, or none if it's optional and isn't there.
fn Header.find(self, name: Str, is_optional: Bool) -> Int? {
  at = @names.find_where(each => each == name) else {
    if is_optional { return none }
    hint = if @has_semicolon { " {commas_hint}" } else { "" }
    fail LayoutError { message: "the header has no column \"{name}\"{hint}" }
  }

  if @names[at + 1..].any(each => each == name) {
    fail csv.ParseError { line: @line, kind: :duplicate_column }
  }

  at
}

// ## Rows
// Skips blank rows, which spreadsheets write. Returns false at the end of the text.
fn next_filled_row(edit reader: csv.Reader) -> Bool {
  while next_row(edit reader) {
    if not reader.row.all(cell => cell.is_blank()) { return true }
  }

  false
}

const line_breaks = ascii_set("\n\r")

// A row is one line. CSV lets a quoted cell run on, but then a stray quote, such as a ditto mark,
// would swallow every row up to the next quote.
fn next_row(edit reader: csv.Reader) -> Bool {
  has_row = reader.next() catch e {
    // A cell that runs on often ends badly too, on a later line that isn't to blame.
    if e.line > reader.line { fail line_break_error(reader.line) }
    fail e
  }

  if has_row and reader.row.any(cell => cell.find_in(line_breaks) is not none) {
    fail line_break_error(reader.line)
  }

  has_row
}

fn line_break_error(line: Size) -> LayoutError {
  LayoutError {
    message: "a quoted cell holds a line break, on line {line} "
      + "(remove any stray quote or ditto mark, or put the cell on one line)",
  }
}
