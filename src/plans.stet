// The chemist's plan, which says what each sample is: a blank, or a site's water with an addition.
import csv
import ./tables { Number, NumberOrText }
import ./windows { Metal }

// What was added to each litre of the water.
pub type Micrograms = Decimal(3)
pub type Amount = Micrograms where 0 <= it <= 1_000_000

pub type Factor = Decimal(3)
pub type Dilution = Factor where 1 <= it <= 1000

pub type Role = blank | added(Amount)

pub data Entry { line: Int, site: Text, metal: Metal, sample: Text, role: Role, dilution: Dilution }

pub type Plan { pub readonly entries: List<Entry> }
  // No sample is listed twice for a site and metal, which would count its scans twice.
  claim @entries.size > 0 and has_no_repeats(@entries)

spec fn has_no_repeats(entries: [Entry]) -> Bool {
  every i in 0..entries.size {
    every j in 0..i {
      entries[i].site != entries[j].site
        or entries[i].metal != entries[j].metal
        or entries[i].sample != entries[j].sample
    }
  }
}

pub type Refusal = no_rows | repeated(Entry)

pub Refusal is Shown {
  fn text(self) -> Text {
    match self {
      :no_rows => "the plan has no rows"
      :repeated(entry) => "{entry.sample} is listed twice for {entry.metal.name} at {entry.site}, on line {entry.line}"
    }
  }
}

pub fn Plan.new(entries: [Entry]) -> Plan {
  claim succeeds == (entries.size > 0 and has_no_repeats(entries))
  claim if succeeds { result.entries == entries }

  if entries.is_empty() { fail Refusal.no_rows }

  var seen = Set<(Text, Metal, Text)>()
  for entry in entries {
    if not seen.add((entry.site, entry.metal, entry.sample)) { fail Refusal.repeated(entry) }
  }

  Plan { entries: copy entries }
}

type Name = Text where not it.is_empty(), "can't be empty"
type DilutionCell = Number<Factor> where Dilution.of(it.value) is not none, "must be from 1 to 1000"

data Cells is csv.Csv {
  site: Name,
  metal: Metal,
  sample: Name,
  added_ug_l: NumberOrText<Micrograms>,
  dilution: DilutionCell?,
}
  where added_ug_l is :text("blank") or (added_ug_l is :number(n) and Amount.of(n) is not none),
    "added_ug_l: must be blank, or from 0 to 1000000 with at most three decimals"

// Reads CSV with the columns site, metal, sample, added_ug_l and perhaps dilution.
pub fn parse(contents: [u8]) -> Plan {
  options = csv.RecordOptions { allow_missing: ["dilution"], trim_cells: true }
  var entries = List<Entry>()
  tables.each_strict_row<Cells>(contents, csv.column_names<Cells>(), options, (cells, line) => {
    entries.push(Entry {
      line,
      site: cells.site,
      metal: cells.metal,
      sample: cells.sample,
      role: if cells.added_ug_l is :number(amount) { :added(amount) } else { :blank },
      dilution: cells.dilution?.value else 1,
    })
  })

  Plan(entries)
}
