const header = "batch,temperature,day,attribute,value\n"

test "a spreadsheet's export is read, whatever the order and case of its columns" {
  text = "\u{feff}Value, Day,note,Attribute,Temperature,Batch\r\n"
    + "7.5, 3.5,soft,Crunch,37.7778,\"A, late\"\r\n,,,,,\r\n"
  expect read(text) == [
    Measurement {
      line: 2,
      batch: "A, late",
      temperature: 37.78,
      day: 3.5,
      attribute: :crunch,
      value: 7.5,
    },
  ]
}

expect read(header) == []
expect read("") fails ReadError.missing_column(:batch)
expect read("batch,temperature,attribute,value\n") fails ReadError.missing_column(:day)
expect read(header + "A,40,7,crunch,7,5") fails csv.ParseError { line: 2, kind: :wrong_cell_count }
expect read(header + " ,40,7,crunch,7") fails ReadError.bad_cell(2, :batch, _)
expect read(header + "A,40,7,color,7") fails ReadError.bad_cell(2, :attribute, _)

test "a bad number stops the reading, and its line and column are named" {
  good = header + "A,40,0,crunch,9\n"
  cell = each("", "n/a", "NaN", "inf", "-999", "1e31", "1e999")
  expect read(good + "A,{cell},7,crunch,8") fails ReadError.bad_cell(3, :temperature, _)
  expect read(good + "A,40,{cell},crunch,8") fails ReadError.bad_cell(3, :day, _)
  expect read(good + "A,40,7,crunch,{cell}") fails ReadError.bad_cell(3, :value, _)
}

test "a number just outside its range isn't rounded into it, and one at either end is read" {
  cell = each("9e-31", "1e-400", "-1e-400", "1.1e30")
  expect read(header + "A,40,{cell},crunch,8") fails ReadError.bad_cell(2, :day, _)
  expect read(header + "A,40,7,crunch,{cell}") fails ReadError.bad_cell(2, :value, _)
  expect read(header + "A,{each("-100.01", "200.01")},7,crunch,8") fails ReadError.bad_cell(
    2,
    :temperature,
    _,
  )
  rows = read(header + "A,-100,1e-30,crunch,1e30\nA,200,0,crunch,0.00E-12")
  expect rows.map(row => (row.temperature, row.day, row.value))
    == [(-100, 1e-30, 1e30), (200, 0.0, 0.0)]
}

test "blank rows are ignored wherever they are, and still count as lines" {
  blank = each("", "  ", ",,", " , ,,,", ",,,,,,,")
  text = "{blank}\n{header}{blank}\nA,40,7,crunch,8\n{blank}\n"
  expect read(text) == [Measurement { ..read(header + "A,40,7,crunch,8")[0], line: 4 }]
  expect read(text + "A,40,7,crunch,") fails ReadError.bad_cell(6, :value, _)
}

test "other columns may share a name, but one that's read may not" {
  expect read("note,note," + header + "x,y,A,40,7,crunch,8") == read(header + "A,40,7,crunch,8")
  expect read("Value," + header) fails csv.ParseError { line: 1, kind: :duplicate_column }
}

test "every row is read, repeats too, and a bad one stops the reading wherever it is" {
  good = "A,40,7,crunch,8\n"
  (before, after) = each((0, 0), (0, 3), (3, 0), (1000, 1000))
  expect read(header + good.repeat(before + after)).size == before + after

  // Rows like these are the ones that it would be tempting to skip.
  bad = each(",40,7,crunch,8", "A,,,,", ",,,,8", "A,40,7,,8", "A,40,7", "# note", header.trim())
  expect read(header + good.repeat(before) + "{bad}\n" + good.repeat(after)) fails _
}

test "a batch's name keeps its case, and loses the spaces around it" {
  rows = read(header + "Lot a,40,7,crunch,8\n LOT A ,40,7,crunch,8")
  expect rows.map(row => row.batch) == ["Lot a", "LOT A"]
}

test "kelvins aren't taken for Celsius" {
  expect read(header + "A,313.15,7,crunch,8") fails ReadError.bad_cell(2, :temperature, _)
}

test "any measurement that's written is read back" (
  temperature: Celsius,
  day: Amount,
  attribute: Attribute,
  value: Amount,
) {
  expect read(header + "A,{temperature},{day},{attribute.name},{value}")
    == [Measurement { line: 2, batch: "A", temperature, day, attribute, value }]
}

test "wherever stray quotes fall, every row is read or the reading stops" {
  // Notes come first, in the middle and last, in the header and in three rows.
  var notes = List.filled(12, "note")
  opened = each(0..11)
  notes[opened] = each(`"`, `"soft`, `"soft"`)
  notes[each(opened + 1..12)] = each(`"`, `12"`, `""`)
  var lines: List<Text> = ["{notes[0]},batch,temperature,{notes[1]},day,attribute,value,{notes[2]}"]
  for at in [3, 6, 9] {
    lines.push("{notes[at]},A,40,{notes[at + 1]},{at},crunch,8,{notes[at + 2]}")
  }

  rows = read(lines.join(each("\n", "\r\n", "\n\n"))) catch _ { return }
  expect rows.map(row => row.day) == [3.0, 6.0, 9.0]
}

test "a quoted note may have commas and several lines" {
  note = each("soft,\nstale, dull", "a, b, c, d, e, f, g", "one\r\ntwo\r\nthree")
  text = "{header.trim()},note\nA,40,7,crunch,8,\"{note}\"\nA,40,14,crunch,7,"
  plain = read(header + "A,40,7,crunch,8\nA,40,14,crunch,7")
  expect read(text) == [plain[0], Measurement { ..plain[1], line: 2 + note.lines().size }]
}
