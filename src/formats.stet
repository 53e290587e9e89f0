// Reads a tank from JSON, and a species table and a proposal from CSV.
import csv
import json
import ./plans { Request }
import ./rules { Tank }
import ./species { Area, BodyLength, HeadCount, Length, Name, Species, SpeciesTable }
import ./water { Range, Reading, Water }

// The message says where in the text the mistake is.
pub data FormatError { message: Text }

FormatError is Shown {
  fn text(self) -> Text { @message }
}

// An unknown field is refused, or a misspelled limit would silently be no limit.
pub fn read_tank(text: Str) -> Tank {
  json.decode_strict<Tank>(text) catch e { fail FormatError { message: "{e}" } }
}

data SpeciesRow {
  name: Name,
  temp_min: Reading,
  temp_max: Reading,
  ph_min: Reading,
  ph_max: Reading,
  hardness_min: Reading,
  hardness_max: Reading,
  min_shoal: HeadCount,
  territory_cm2: Area,
  adult_cm: BodyLength,
  largest_prey_cm: Length,
}
  where temp_min <= temp_max, "temp_min is above temp_max",
    ph_min <= ph_max, "ph_min is above ph_max",
    0 <= ph_min and ph_max <= 14, "pH must be from 0 to 14",
    hardness_min <= hardness_max, "hardness_min is above hardness_max",
    0 <= hardness_min, "hardness can't be negative"

SpeciesRow is csv.Csv

fn SpeciesRow.species(self) -> Species {
  Species {
    name: @name,
    water: Water {
      temperature: Range { min: @temp_min, max: @temp_max },
      ph: Range { min: @ph_min, max: @ph_max },
      hardness: Range { min: @hardness_min, max: @hardness_max },
    },
    min_shoal: @min_shoal,
    territory: @territory_cm2,
    adult_size: @adult_cm,
    largest_prey: @largest_prey_cm,
  }
}

pub fn read_species(text: Str) -> SpeciesTable {
  var known = SpeciesTable.empty()
  for (line, row) in read_rows<SpeciesRow>(text) {
    known.add(row.species()) catch duplicate {
      fail FormatError { message: "\"{duplicate.name}\" is listed again, on line {line}" }
    }
  }

  known
}

data ProposalRow { species: Name, count: HeadCount }
ProposalRow is csv.Csv

pub fn read_proposal(text: Str) -> List<Request> {
  read_rows<ProposalRow>(text).map(((_, row)) => Request { species: row.species, count: row.count })
}

// Returns each row with the number of its line.
fn read_rows<Row: csv.Csv + Owned>(text: Str) -> List<(Int, Row)> {
  var rows = List<(Int, Row)>()
  {
    var reader = csv.named_reader(text, ',')
    reader.rename_columns(name => name.trim().lower_ascii())

    // Without this, a lone row with no header would be taken for an empty proposal, which passes.
    for column in csv.column_names<Row>() {
      if not reader.names.has(column) {
        fail FormatError { message: "the header has no column \"{column}\"" }
      }
    }

    while reader.next() {
      if reader.row.all(cell => cell.is_blank()) { continue }  // Spreadsheets write these.
      rows.push((reader.line, reader.decode<Row>(csv.RecordOptions { trim_cells: true })))
    }
  } catch e {
    fail FormatError { message: "{e}" }
  }

  rows
}
