// What the readers of plans and of saved reports share.
import csv

pub data BadLine { line: Int, problem: Text }

// It's worded like the csv package's own failures.
pub BadLine is Shown {
  fn text(self) -> Text { "{@problem}, on line {@line}" }
}

// Calls `handle` with each row of a CSV file, and the line that it starts on. The file needs all of
// the `columns`, apart from those that `options` lets it lack, and may have no other.
pub fn each_row<T: csv.Csv + Owned>(
  contents: [u8],
  columns: [Text],
  options: csv.RecordOptions,
  handle: fn(T, Int) fails BadLine,
) {
  text = contents.utf8()
    else fail BadLine { line: first_garbled_line(contents), problem: "the text isn't UTF-8" }

  var reader = csv.named_reader(text, ',')
  if options.trim_cells { reader.rename_columns(name => name.trim()) }

  for name in reader.names {
    if not columns.has(name) {
      fail BadLine { line: reader.line, problem: "there's an unknown column, \"{name}\"" }
    }
  }

  for name in columns {
    if not reader.names.has(name) and not options.allow_missing.has(name) {
      fail BadLine { line: reader.line, problem: "the column {name} is missing" }
    }
  }

  while reader.next() { handle(reader.decode<T>(options), reader.line) }
}

fn first_garbled_line(contents: [u8]) -> Int {
  index = contents.split('\n').list().find_where(line => line.utf8() is none)
  1 + (index else panic("a line ending can't split a character"))
}
