// The clearing house's report, as a CSV file. The page reads it, and sends the server only these
// columns, so that any others, which may have tax file numbers, never leave the clerk's browser.
import calls
import csv
import unicode

pub table Column | heading: Str      | is_required: Bool {
  email          | "Email"           | true
  name           | "Name"            | true
  amount         | "Amount"          | true
  payday         | "Payday"          | true
  deadline       | "Deadline"        | true
  result         | "Result"          | true
  date           | "Date"            | true
  reason         | "Reason"          | true
  fund_name      | "Fund"            | true
  member_name    | "Name on account" | true
  usi            | "USI"             | true
  member_number  | "Member number"   | true
  abn            | "ABN"             | false
  esa            | "Service address" | false
  bsb            | "BSB"             | false
  account_number | "Account number"  | false
}

pub const max_lines = 2_000

// `number` is the row that Excel shows it on, and `cells` are in the order of `Column`.
pub data Row { number: Int, cells: List<Text>, has_extra_cells: Bool = false }

pub fn Row.cell(self, column: Column) -> Str { @cells.get(Int(column)) else "" }

pub type Rows = List<Row> where it.size <= max_lines, "A file can have up to 2,000 lines."

// No disk allows a longer one.
pub type FileName = Text where it.char_count() <= 255, "That file's name is too long."

pub data Report { file_name: FileName, rows: Rows }

pub fn read(file_name: Str, bytes: [u8]) -> Report {
  name = FileName.of(file_name) else fail calls.invalid("That file's name is too long.")
  rows = rows_in(csv.repair(decode(bytes), ',')) catch csv.ParseError(error) {
    fail calls.invalid("That file can't be read as a CSV: {error}.")
  }

  Report { file_name: name, rows }
}

const columns_in_excel = 16_384

fn rows_in(text: Str) -> Rows {
  var reader = csv.reader(text, ',')
  reader.max_cells = columns_in_excel
  var headings = List<Text>()
  while headings.all(heading => heading.is_empty()) {
    if not reader.next() { fail calls.invalid("That file is empty.") }
    headings = reader.row.map(heading => unicode.name_key(heading))
  }

  places = places_in(headings)
  var rows = List<Row>()
  while rows.size <= max_lines and reader.next() {
    cells =
      places.map(place => Text(unicode.trim(place.map(at => reader.row.get(at) else "") else "")))
    if cells.all(cell => cell.is_empty()) { continue }
    has_extra_cells = reader.row.size > headings.size
    rows.push(Row { number: reader.row_number, cells, has_extra_cells })
  }

  Rows.of(rows)
    else fail calls.invalid("That file has more than {max_lines.with_commas()} lines. Split it up.")
}

// Where each column is in the file, if it's there.
fn places_in(headings: [Text]) -> List<Size?> {
  var places = List<Size?>(), missing = List<Text>()
  for column in Column.all {
    wanted = unicode.name_key(column.heading)
    count = headings.count(heading => heading == wanted)
    if count > 1 {
      fail calls.invalid("That file has more than one {column.heading} heading.")
    }

    if count == 0 and column.is_required { missing.push(column.heading) }
    places.push(headings.find(wanted))
  }

  if not missing.is_empty() {
    noun = if missing.size == 1 { "a heading" } else { "some headings" }
    fail calls.invalid("That file is missing {noun}: {missing.join(", ")}.")
  }

  places
}

// Excel saves "CSV UTF-8" as that, and a plain "CSV" in Windows-1252.
fn decode(bytes: [u8]) -> Text {
  if bytes.has(0) {
    fail calls.invalid("That file can't be read as a CSV. In Excel, save it as CSV UTF-8.")
  }

  if bytes.utf8() is some(text) { return text }

  var text = ""
  for byte in bytes {
    text.push_char(if byte is 0x80..=0x9f { windows_marks[byte - 0x80] } else { Char(byte) })
  }

  text
}

// Windows-1252 is Latin-1, but for these. It leaves five of them unused.
const windows_marks: [Char] = [
  '€', '�', '‚', 'ƒ', '„', '…', '†', '‡', 'ˆ', '‰', 'Š', '‹', 'Œ', '�', 'Ž', '�',
  '�', '‘', '’', '“', '”', '•', '–', '—', '˜', '™', 'š', '›', 'œ', '�', 'ž', 'Ÿ',
]
