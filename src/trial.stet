// The measurements from a storage trial, and how they're read from CSV.

import csv

pub table Attribute | rises_with_age: Bool {
  crunch            | false
  rancidity         | true
  vitamin           | false
}

pub type Degrees = Decimal(2)

// The range refuses kelvins, which would give far too late a date if they were read as Celsius.
pub type Celsius = Degrees where -100 <= it <= 200, "must be from -100 to 200 degrees Celsius"

// The range keeps the squares in a fit from overflowing, or from vanishing.
pub type Amount = F64 where it == 0.0 or 1e-30 <= it <= 1e30

pub data Measurement {
  line: Int,  // where its row starts in the file
  batch: Text,
  temperature: Celsius,
  day: Amount,
  attribute: Attribute,
  value: Amount,
}

type Column = batch | temperature | day | attribute | value

table requirement(column: Column) -> LogLine {
  :batch         => "a name"
  :temperature   => "from -100 to 200 degrees Celsius"
  :day or :value => "0 or a positive number (1e-30 to 1e30)"
  :attribute     => "crunch, rancidity or vitamin"
}

pub type ReadError =
  | not_utf8
  | missing_column(Column)
  | rows_in_quotes(line: Int)
  | bad_cell(line: Int, column: Column, cell: Text)

pub ReadError is Shown {
  fn text(self) -> LogLine {
    match self {
      :not_utf8 => "the input isn't UTF-8 text"
      :missing_column(column) => "the header has no {column.name} column"
      :rows_in_quotes(line) =>
        "line {line}: a quote takes in what looks like another row, so check for a stray one"
      :bad_cell(line, column, cell) =>
        "line {line}: {column.name} must be {requirement(column)}, but it is {cell}"
    }
  }
}

fn parse_celsius(cell: Str) -> Celsius? {
  Celsius.of(try Degrees.from_float(try cell.to_float(), :half_even))
}

fn parse_amount(cell: Str) -> Amount? {
  number = try cell.to_float()

  // A number such as 1e-400 is too small for a float, which takes it for 0.
  if number == 0.0 and cell.lower_ascii().cut('e').0.bytes.any(c => c is '1'..='9') { return none }
  Amount.of(number)
}

fn parse_attribute(cell: Str) -> Attribute? { Attribute.from_name(cell.lower_ascii()) }

fn parse_name(cell: Str) -> Text? {
  if cell.is_empty() { none } else { cell }
}

// Two stray quotes, such as ditto marks, are valid CSV that makes one cell of the rows between.
fn holds_several_rows(cells: [Text]) -> Bool {
  cells.any(cell => cell.contains("\n"))
    and cells.join(",").lines().count(line => line.split(',').count() >= Column.all.size) > 1
}

// Moves to the next row that isn't blank. A spreadsheet saves an empty row as a line of commas.
fn next_row(edit reader: csv.Reader) -> Bool {
  while reader.next() {
    if reader.row.all(cell => cell.is_blank()) { continue }
    if holds_several_rows(reader.row) { fail ReadError.rows_in_quotes(reader.line) }
    return true
  }

  false
}

fn read_header(edit reader: csv.Reader) -> List<Text> {
  names = if next_row(edit reader) { reader.row.map(name => name.trim().lower_ascii()) } else { [] }
  for column in Column.all {
    count = names.count(name => name == column.name)
    if count == 0 { fail ReadError.missing_column(column) }
    if count > 1 {
      fail csv.ParseError { line: reader.line, kind: :duplicate_column }
    }
  }

  names
}

fn read_cell<T: Owned>(
  reader: csv.Reader,
  names: [Text],
  column: Column,
  parse: fn(Str) -> T?,
) -> T {
  at = names.find_where(name => name == column.name) else panic("the header has every column")
  cell = reader.row[at]
  parse(cell.trim()) else fail ReadError.bad_cell(reader.line, column, cell)
}

// Columns are found by name, and any others are ignored.
pub fn read(text: Str) -> List<Measurement> {
  // A `named_reader` would refuse a short blank row, or two other columns with one name.
  var reader = csv.reader(text, ','), measurements = List<Measurement>()
  names = read_header(edit reader)
  while next_row(edit reader) {
    if reader.row.size != names.size {
      fail csv.ParseError { line: reader.line, kind: :wrong_cell_count }
    }

    measurements.push(Measurement {
      line: reader.line,
      batch: read_cell(reader, names, :batch, parse_name),
      temperature: read_cell(reader, names, :temperature, parse_celsius),
      day: read_cell(reader, names, :day, parse_amount),
      attribute: read_cell(reader, names, :attribute, parse_attribute),
      value: read_cell(reader, names, :value, parse_amount),
    })
  }

  measurements
}
