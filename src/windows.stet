// The chemist's potential windows, which say where to look for each metal.
import csv
import ./tables { Number }
import ./units { Millivolts, Potential }

pub type Metal = zinc | cadmium | lead | copper

// A window includes both of its ends.
pub data Window { metal: Metal, low: Potential, high: Potential } where low < high

pub type Windows { pub readonly all: List<Window> }
  // There's at least one window, and at most one for each metal.
  claim @all.size > 0
  claim every i in 0..@all.size {
    every j in 0..i { @all[i].metal != @all[j].metal }
  }

  // No potential could be assigned to two windows.
  claim every i in 0..@all.size {
    every j in 0..i {
      every potential: Potential {
        not (holds(@all[i], potential) and holds(@all[j], potential))
      }
    }
  }

spec fn holds(window: Window, potential: Potential) -> Bool {
  window.low <= potential <= window.high
}

pub type Refusal = no_windows | repeated(Metal) | overlap(Window, Window)

pub Refusal is Shown {
  fn text(self) -> Text {
    match self {
      :no_windows => "there are no windows"
      :repeated(metal) => "{metal.name} has more than one window"
      :overlap(a, b) => "the windows of {a.describe()} and {b.describe()} overlap"
    }
  }
}

fn Window.describe(self) -> Text { "{@metal.name} ({@low} to {@high} mV)" }

pub fn Windows.new(windows: [Window]) -> Windows {
  claim succeeds
    == (windows.size > 0 and every i in 0..windows.size {
      every j in 0..i {
        windows[i].metal != windows[j].metal
          and (windows[i].high < windows[j].low or windows[j].high < windows[i].low)
      }
    })

  claim if succeeds { result.all == windows }

  if windows.is_empty() { fail Refusal.no_windows }
  for i, window in windows {
    for earlier in windows[..i] {
      if earlier.metal == window.metal { fail Refusal.repeated(window.metal) }
      if max(earlier.low, window.low) <= min(earlier.high, window.high) {
        fail Refusal.overlap(earlier, window)
      }
    }
  }

  Windows { all: copy windows }
}

type EndCell = Number<Millivolts>
  where Potential.of(it.value) is not none, "must be -10000 to 10000"

data Cells is csv.Csv { metal: Metal, from_mv: EndCell, to_mv: EndCell }
  where from_mv.value < to_mv.value, "from_mv must be below to_mv"

// Reads CSV with the columns metal, from_mv and to_mv.
pub fn parse(text: Str) -> Windows {
  rows = tables.lenient_rows<Cells>(text, csv.RecordOptions { trim_cells: true })
  Windows(rows.map(row => Window {
    metal: row.metal,
    low: row.from_mv.value,
    high: row.to_mv.value,
  }))
}
