// Reads the three kinds of CSV file. Each has a record, `Cells`, in its own module, whose fields'
// types and `where` are all the rules for one row. Apart from the words of their messages, the
// files differ only in these ways:
//
//                            windows file    plan        report
//   reading                  lenient         strict      strict
//   another column           ignored         refused     refused
//   a row of only commas     skipped         refused     refused
//   spaces around a cell     dropped         dropped     kept
import csv

pub data BadLine { line: Int, problem: Text }

// It's worded like the csv package's own failures.
pub BadLine is Shown {
  fn text(self) -> Text { "{@problem}, on line {@line}" }
}

// A cell with a number in it. A bare Decimal field would refuse 1e3 and a spreadsheet's 1.00E+03.
pub data Number<D> { value: D }

pub Number<D: Decimal> is Shown {
  fn text(self) -> Text { @value.text() }
}

pub Number<D: Decimal> is FromText {
  misfit = "must be a number with at most 3 decimal places"

  fn read(text: Str) -> Number<D>? { Number { value: try D.read(text) } }
}

// A cell that's only a number in some rows. Any text can be read as one, so its row's `where` has
// to check it. That comes after the other cells' checks, whatever the order of the columns.
pub type NumberOrText<D> = number(D) | text(Text)

pub NumberOrText<D: Decimal> is Shown {
  fn text(self) -> Text {
    match self {
      :number(value) => value.text()
      :text(text) => text
    }
  }
}

pub NumberOrText<D: Decimal> is FromText {
  fn read(text: Str) -> NumberOrText<D>? {
    if Number<D>.read(text) is some(number) { :number(number.value) } else { :text(text) }
  }
}

// This is the csv package's own way of reading. It can't be an option of `each_strict_row`, since
// the package also checks the header in its own words, and doesn't offer that check by itself.
pub fn lenient_rows<T: csv.Csv + Owned>(text: Str, options: csv.RecordOptions) -> List<T> {
  csv.decode<T>(text, ',', options)
}

// Calls `handle` with each row, and the line that it starts on. The file needs all of the
// `columns`, apart from those that `options` lets it lack. It may have no other, or else a
// misspelled `dilution` would be ignored.
pub fn each_strict_row<T: csv.Csv + Owned>(
  contents: [u8],
  columns: [Text],
  options: csv.RecordOptions,
  handle: fn(T, Int),
) {
  text = contents.utf8()
    else fail BadLine { line: first_garbled_line(contents), problem: "the text isn't UTF-8" }

  var reader = csv.named_reader(text, ',')
  if options.trim_cells { reader.rename_columns(name => name.trim()) }

  for name in reader.names {
    if not columns.has(name) {
      fail BadLine { line: reader.line, problem: "there's an unknown column, \"{name}\"" }
    }
  }

  for name in columns {
    if not reader.names.has(name) and not options.allow_missing.has(name) {
      fail BadLine { line: reader.line, problem: "the column {name} is missing" }
    }
  }

  while reader.next() { handle(reader.decode<T>(options), reader.line) }
}

fn first_garbled_line(contents: [u8]) -> Int {
  index = contents.split('\n').list().find_where(line => line.utf8() is none)
  1 + (index else panic("a line ending can't split a character"))
}
