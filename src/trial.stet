// The measurements from a storage trial, and how they're read from CSV.

import csv

pub table Attribute | rises_with_age: Bool {
  crunch            | false
  rancidity         | true
  vitamin           | false
}

pub type Degrees = Decimal(2)

// The range refuses kelvins, which would give far too late a date if they were read as Celsius.
pub type Celsius = Degrees where -100 <= it <= 200, "must be from -100 to 200 degrees Celsius"

// The range keeps the squares in a fit from overflowing, or from vanishing.
pub type Amount = F64 where it == 0.0 or 1e-30 <= it <= 1e30

pub data Measurement {
  batch: Text,
  temperature: Celsius,
  day: Amount,
  attribute: Attribute,
  value: Amount,
}

type Column = batch | temperature | day | attribute | value

table requirement(column: Column) -> LogLine {
  :batch         => "a name"
  :temperature   => "from -100 to 200 degrees Celsius"
  :day or :value => "0 or a positive number (1e-30 to 1e30)"
  :attribute     => "crunch, rancidity or vitamin"
}

pub type ReadError =
  | not_utf8
  | missing_column(Column)
  | bad_cell(line: Int, column: Column, cell: Text)

pub ReadError is Shown {
  fn text(self) -> LogLine {
    match self {
      :not_utf8 => "the input isn't UTF-8 text"
      :missing_column(column) => "the header has no {column.name} column"
      :bad_cell(line, column, cell) =>
        "line {line}: {column.name} must be {requirement(column)}, but it is {cell}"
    }
  }
}

fn parse_celsius(cell: Str) -> Celsius? {
  Celsius.of(try Degrees.from_float(try cell.to_float(), :half_even))
}

fn parse_amount(cell: Str) -> Amount? { Amount.of(try cell.to_float()) }

fn parse_name(cell: Str) -> Text? {
  if cell.is_empty() { none } else { cell }
}

fn read_cell<T: Owned>(reader: csv.Reader, column: Column, parse: fn(Str) -> T?) -> T {
  cell = reader.get(column.name) else panic("the header was checked for every column")
  parse(cell.trim()) else fail ReadError.bad_cell(reader.line, column, cell)
}

// Columns are found by name, and any others are ignored.
pub fn read(text: Str) -> List<Measurement> {
  var reader = csv.named_reader(text, ',')
  reader.rename_columns(name => name.trim().lower_ascii())
  for column in Column.all {
    if not reader.names.has(column.name) { fail ReadError.missing_column(column) }
  }

  var measurements = List<Measurement>()
  while reader.next() {
    // A spreadsheet saves an empty row as a line of commas.
    if reader.row.all(cell => cell.is_blank()) { continue }
    measurements.push(Measurement {
      batch: read_cell(reader, :batch, parse_name),
      temperature: read_cell(reader, :temperature, parse_celsius),
      day: read_cell(reader, :day, parse_amount),
      attribute: read_cell(reader, :attribute, cell => Attribute.from_name(cell.lower_ascii())),
      value: read_cell(reader, :value, parse_amount),
    })
  }

  measurements
}
