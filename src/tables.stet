// What the readers of windows, plans and saved reports share.
import csv

pub data BadLine { line: Int, problem: Text }

// It's worded like the csv package's own failures.
pub BadLine is Shown {
  fn text(self) -> Text { "{@problem}, on line {@line}" }
}

// A cell with a number in it. A bare Decimal field would refuse 1e3 and a spreadsheet's 1.00E+03.
pub data Number<D> { value: D }

pub Number<D: Decimal> is Shown {
  fn text(self) -> Text { @value.text() }
}

pub Number<D: Decimal> is FromText {
  misfit = "must be a number with at most 3 decimal places"

  fn read(text: Str) -> Number<D>? { Number { value: try D.read(text) } }
}

// Calls `handle` with each row of a CSV file, and the line that it starts on. The file needs all of
// the `columns`, apart from those that `options` lets it lack, and may have no other.
pub fn each_row<T: csv.Csv + Owned>(
  contents: [u8],
  columns: [Text],
  options: csv.RecordOptions,
  handle: fn(T, Int) fails BadLine,
) {
  text = contents.utf8()
    else fail BadLine { line: first_garbled_line(contents), problem: "the text isn't UTF-8" }

  var reader = csv.named_reader(text, ',')
  if options.trim_cells { reader.rename_columns(name => name.trim()) }

  for name in reader.names {
    if not columns.has(name) {
      fail BadLine { line: reader.line, problem: "there's an unknown column, \"{name}\"" }
    }
  }

  for name in columns {
    if not reader.names.has(name) and not options.allow_missing.has(name) {
      fail BadLine { line: reader.line, problem: "the column {name} is missing" }
    }
  }

  while reader.next() { handle(reader.decode<T>(options), reader.line) }
}

fn first_garbled_line(contents: [u8]) -> Int {
  index = contents.split('\n').list().find_where(line => line.utf8() is none)
  1 + (index else panic("a line ending can't split a character"))
}
