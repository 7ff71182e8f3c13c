// Adding many stations at once, from a spreadsheet's cells or a CSV file.
import calls
import csv
import unicode
import server/backend { Staff, Tx }
import ./labels
import ./state { State }
import ./station { Address, Code, Label, Name }
import ./stations { Details }

// One change has to be saved within the time that a request is given.
const max_rows = 5_000

// There's room for that many rows with every cell at its limit, in any script.
pub const max_bytes = 10 << 20

const needed_columns: List<Text> = ["code", "name", "district", "kind"]

const separators: List<csv.Separator> = [',', ';', '\t', '|']
const line_breaks = ascii_set("\r\n")

// What an import would do. The new names are listed so that a misspelled one is caught.
pub data Preview { added: Int, skipped: Int, new_districts: List<Text>, new_kinds: List<Text> }

export query preview(_: Staff, db: State, sheet: Text) -> Preview {
  rows = read_rows(sheet)
  unlisted = rows.filter(row => not is_listed(db, row))
  (districts, kinds) = (unlisted.map(row => row.district), unlisted.map(row => row.kind))
  new_districts = labels.distinct(districts.filter(it => labels.known_district(db, it) is none))
  new_kinds = labels.distinct(kinds.filter(it => labels.known_kind(db, it) is none))
  labels.check_room_for_kinds(db, new_kinds.size)
  Preview { added: unlisted.size, skipped: rows.size - unlisted.size, new_districts, new_kinds }
}

// Returns how many were added. A code that's already listed is skipped, so a sheet that has grown
// can be sent again. If any row is wrong, none is added.
export mutation add_all(_: Staff, edit db: State, edit tx: Tx, sheet: Text) -> Int {
  unlisted = read_rows(sheet).filter(row => not is_listed(db, row))
  for row in unlisted { stations.insert(edit db, tx.new_id(), row) }
  unlisted.size
}

fn is_listed(db: State, row: Details) -> Bool {
  db.stations.count_by(it => it.code, unicode.name_key(row.code)) > 0
}

fn read_rows(sheet: Str) -> List<Details> {
  separator = separator_of(sheet)

  // A spreadsheet doesn't escape the quotes in cells that are copied from it.
  repaired = csv.repair(sheet, separator, csv.Leniency { quotes: :allow_stray })
  read_table(cut_at_open_quote(repaired), separator) catch csv.ParseError(e) {
    fail calls.invalid("Line {e.line} can't be read: {e.kind.message()}.")
  }
}

// This is whichever sets "code" apart in the first line. A guess from the rows would be misled by
// an open quote, and the first line would then get the blame for it.
fn separator_of(sheet: Str) -> csv.Separator {
  text = sheet.trim_prefix("\u{feff}").trim_start()
  heading = text[..text.find_in(line_breaks) else text.size].replace(`"`, "")
  separators.first_where(it => heading.split(it).any(name => unicode.name_key(name) == "code"))
    else ','
}

// Each station is on one line, but CSV lets a quote run on until the next, over any stations in
// between. So the text is cut off at a line break that's inside quotes, and the reader then refuses
// that line for its unclosed quote. Once the text is repaired, its other quotes come in pairs.
fn cut_at_open_quote(repaired: Str) -> Str {
  var is_in_quotes = false
  for at, byte in repaired.bytes {
    if byte == '"' { is_in_quotes = not is_in_quotes }
    if is_in_quotes and line_breaks.has(byte) { return repaired[..at] }
  }

  repaired
}

fn read_table(text: Str, separator: csv.Separator) -> List<Details> {
  var reader = csv.named_reader(text, separator, max_cells: 100)
  reader.rename_columns(name => unicode.name_key(name))
  if needed_columns.first_where(name => not reader.names.has(name)) is some(missing) {
    fail calls.invalid("The first line has to name the columns, and “{missing}” isn't there.")
  }

  var rows = List<Details>(), codes = Set<Text>()
  while reader.next() {
    if reader.row.all(cell => cell.is_blank()) { continue }
    row = read_row(reader)
    if not codes.add(unicode.name_key(row.code)) {
      fail calls.invalid("Line {reader.line} repeats the code {row.code}.")
    }

    if rows.size == max_rows {
      fail calls.invalid("Import up to {max_rows.with_commas()} stations at a time.")
    }

    rows.push(row)
  }

  rows
}

fn read_row(reader: csv.Reader) -> Details {
  Details {
    code: Code.of(cell(reader, "code")) else fail needs(reader, "a code of up to 20"),
    name: Name.of(cell(reader, "name")) else fail needs(reader, "a name of up to 100"),
    district: Label.of(cell(reader, "district")) else fail needs(reader, "a district of up to 40"),
    kind: Label.of(cell(reader, "kind")) else fail needs(reader, "a kind of up to 40"),
    address: Address.of(cell(reader, "address")) else fail needs(reader, "an address of up to 200"),
  }
}

// This takes off the marks that a download adds to keep a spreadsheet from changing a cell.
fn cell(reader: csv.Reader, column: Str) -> Text {
  csv.unescape_formula(unicode.trim(reader.get(column) else ""))
}

fn needs(reader: csv.Reader, what: Str) -> calls.CallError {
  calls.invalid("Line {reader.line} needs {what} characters.")
}
