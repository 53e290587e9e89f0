// Reads a tank from JSON, and a species table and a proposal from CSV. This says what each file
// holds, and sheets.stet deals with how CSV is laid out.

pub module

import csv
import json
import ./plans { Request }
import ./rules { Tank }
import ./sheets
import ./species { Area, BodyLength, HeadCount, Length, Name, Species, SpeciesTable }
import ./water { Range, Reading, Water }

// The message says where in the text the mistake is.
pub data FormatError { message: Text }

FormatError is Shown {
  fn text(self) -> Text { @message }
}

fn read_csv<Row: csv.Csv + Owned>(
  text: Str,
  decode: fn(csv.Reader) -> Row fails csv.RecordError,
  optional: [Str] = [],
) -> List<(Int, Row)> {
  sheets.read_rows(text, decode, optional) catch e { fail FormatError { message: "{e}" } }
}

// ## The tank
// An unknown field is refused, or a misspelled limit would silently be no limit.
pub fn read_tank(text: Str) -> Tank fails FormatError {
  json.decode_strict<Tank>(text) catch e { fail FormatError { message: "{e}" } }
}

// ## The species table
data SpeciesRow {
  name: Name,
  temp_min: Reading,
  temp_max: Reading,
  ph_min: Reading,
  ph_max: Reading,
  hardness_min: Reading,
  hardness_max: Reading,
  min_shoal: HeadCount,
  territory_cm2: Area,
  adult_cm: BodyLength,
  largest_prey_cm: Length,
}
  where temp_min <= temp_max, "temp_min is above temp_max",
    ph_min <= ph_max, "ph_min is above ph_max",
    0 <= ph_min and ph_max <= 14, "pH must be from 0 to 14",
    hardness_min <= hardness_max, "hardness_min is above hardness_max",
    0 <= hardness_min, "hardness can't be negative"

SpeciesRow is csv.Csv

fn SpeciesRow.species(self) -> Species {
  Species {
    name: @name,
    water: Water {
      temperature: Range { min: @temp_min, max: @temp_max },
      ph: Range { min: @ph_min, max: @ph_max },
      hardness: Range { min: @hardness_min, max: @hardness_max },
    },
    min_shoal: @min_shoal,
    territory: @territory_cm2,
    adult_size: @adult_cm,
    largest_prey: @largest_prey_cm,
  }
}

pub fn read_species(text: Str) -> SpeciesTable fails FormatError {
  var known = SpeciesTable.empty()
  for (line, row) in read_csv(text, decode_species) {
    known.add(row.species()) catch duplicate {
      fail FormatError { message: "\"{duplicate.name}\" is listed again, on line {line}" }
    }
  }

  known
}

const territory_column = "territory_cm2"

// Some suppliers write 1200 as 1.200, and a territory of 1.2 would let an overcrowded tank pass.
fn decode_species(reader: csv.Reader) -> SpeciesRow {
  is_ambiguous = reader.get(territory_column) is some(cell) and has_three_places(cell)
  if not is_ambiguous { return reader.decode<SpeciesRow>() }

  // If decoding finds a mistake elsewhere in the row, that one is reported instead.
  _ = reader.decode<SpeciesRow>() catch e {
    if e.column != territory_column { fail e }
  }

  fail csv.RecordError {
    column: territory_column,
    line: reader.line,
    message: "has three digits after its point",
    hint: "write it without a thousands separator",
  }
}

fn has_three_places(cell: Str) -> Bool {
  cell.cut_last('.').1 is some(places) and places.size == 3 and places.bytes.all(c => c.is_digit())
}

// ## The proposal
data ProposalRow { species: Name, count: HeadCount }
ProposalRow is csv.Csv

// This ignores a column `owned`, like any other extra column.
pub fn read_proposal(text: Str) -> List<Request> fails FormatError {
  read_csv(text, reader => reader.decode<ProposalRow>())
    .map(((_, row)) => Request { species: row.species, count: row.count })
}

data OwnedRow { species: Name, count: HeadCount, owned: Int? }
  where 0 <= (owned else 0) <= count, "owned: must be from 0 to the line's count"

OwnedRow is csv.Csv

// Reads a proposal for advice. An empty cell under `owned`, or no such column, means 0.
pub fn read_proposal_with_owned(text: Str) -> List<Request> fails FormatError {
  read_csv(text, reader => reader.decode<OwnedRow>(), optional: ["owned"])
    .map(((_, row)) => Request { species: row.species, count: row.count, owned: row.owned else 0 })
}
