// Draws sheets with every sort of quote in them, and checks that each line is one station.
import server/scenarios
import ./importing
import ./main { play }
import ./stations { Details }
import ./users { signed_in }

with scenarios

// `meant` is none if the cell starts with a quote that it doesn't close.
table Cell     | written: Str       | meant: Str? {
  plain        | "Mill"             | "Mill"
  quoted       | `"Mill, upper"`    | "Mill, upper"
  doubled      | `"The ""Mill"""`   | `The "Mill"`
  quoted_start | `"Sunrise" School` | `"Sunrise" School`
  quoted_end   | `School "Levski"`  | `School "Levski"`
  closing_only | `School „Botev"`   | `School „Botev"`
  ditto        | `"`                | none
  opening_only | `"Sunrise School`  | none
}

table Separator | text: Str {
  comma         | ","
  semicolon     | ";"
  tab           | "\t"
  bar           | "|"
}

table Ending | text: Str {
  lf         | "\n"
  crlf       | "\r\n"
  cr         | "\r"
}

// The remark is in a column that isn't imported.
type Line = station(name: Cell, address: Cell, remark: Cell) | empty | empty_cells | only_a_ditto
type Lines = List<Line> where it.size <= 5
data Sheet { last_heading: Cell, lines: Lines, separator: Separator, ending: Ending }

// Cells that are pasted between tabs often have commas, and no quotes around them.
fn Sheet.district(self, index: Int) -> Text {
  if @separator is :comma { "D{index}" } else { "D{index}, east" }
}

fn Sheet.text(self) -> Text {
  var rows: List<List<Text>> = [["code", "name", "district", "kind", "address"]]
  rows[0].push(@last_heading.written)
  for index, line in @lines {
    rows.push(match line {
      :station(name, address, remark) => [
        "S{index}",
        name.written,
        @district(index),
        "K{index}",
        address.written,
        remark.written,
      ]
      :empty => [""]
      :empty_cells => ["", "", "", "", "", ""]
      :only_a_ditto => ["", "", "", "", "", `"`]
    })
  }

  rows.map(cells => cells.join(@separator.text)).join(@ending.text)
}

// Fails with the first line that has an open quote.
data OpenQuote { line: Int }

fn Sheet.stations(self) -> List<Details> {
  if @last_heading.meant is none { fail OpenQuote { line: 1 } }
  var stations = List<Details>()
  for index, line in @lines {
    if line is :empty | :empty_cells { continue }
    open_quote = OpenQuote { line: index + 2 }
    :station(name, address, remark) = line else fail open_quote
    if remark.meant is none { fail open_quote }
    stations.push(Details {
      code: "S{index}",
      name: name.meant else fail open_quote,
      district: @district(index),
      kind: "K{index}",
      address: address.meant else fail open_quote,
    })
  }

  stations
}

test "each line becomes a station with its own cells, or the first open quote's line is named" (
  sheet: Sheet,
) {
  play(() => {
    boss = signed_in("admin")
    adding = Server.importing.add_all(sheet.text())
    expected = sheet.stations() catch open_quote {
      expect boss.send(adding) fails e
        and e.message.starts_with("Line {open_quote.line} can't be read")
      expect boss.send(Server.stations.list()).is_empty()
      return
    }

    expect boss.send(adding) == expected.size
    expect boss.send(Server.stations.list()).map(it => it.details) == expected
    again = boss.send(Server.importing.preview(sheet.text()))
    expect again.added == 0 and again.skipped == expected.size
  })
}
