// The results of a plan, which are CSV with a row for each site and metal.
import big { Integer }
import csv
import ./addition_rules
import ./additions { Outcome, Point, Quality, Signal }
import ./heights { Height, Heights }
import ./plans { Entry, Plan }
import ./windows { Metal }

pub data Row { site: Text, metal: Metal, verdict: Verdict, scans: Int, left_out: Int }

// Nothing is worked out while one of the samples has no height.
pub type Verdict = no_height(sample: Text) | worked_out(Outcome)

pub fn Row.is_shortfall(self) -> Bool {
  claim result == not (@left_out <= 0 and @verdict is :worked_out(:found(_, _) | :below_limit(_)))

  @left_out > 0 or @verdict is :no_height(_) | :worked_out(:not_quantified(_))
}

pub fn rows(plan: Plan, heights: Heights) -> List<Row> {
  // Every site and metal in the plan gets exactly one row, and there's no other.
  claim every entry in plan.entries { result.count(each => each.is_for(entry)) == 1 }
  claim every each in result { plan.entries.any(entry => each.is_for(entry)) }

  // A row is worked out from all of its own entries, and from no others.
  claim every each in result {
    is_true_row(each, plan.entries.filter(entry => each.is_for(entry)), heights)
  }

  groups = plan.entries.group_by(entry => (entry.site, entry.metal))
  groups.entry_list().map(group => row(group.key.0, group.key.1, group.value, heights))
}

fn row(site: Str, metal: Metal, entries: [Entry], heights: Heights) -> Row {
  claim result.site == site and result.metal == metal and is_true_row(result, entries, heights)

  Row {
    site,
    metal,
    verdict: verdict(entries, heights),
    scans: entries.sum(entry => counted(entry, heights)),
    left_out: entries.sum(entry => left_out(entry, heights)),
  }
}

fn verdict(entries: [Entry], heights: Heights) -> Verdict {
  claim is_true_verdict(result, entries, heights)

  var blanks = List<Signal>(), points = List<Point>()
  for at, entry in entries {
    invariant blanks == true_blanks(entries[..at], heights)
      and points == true_points(entries[..at], heights)

    measured = signals(entry, heights)
    if measured.is_empty() { return :no_height(entry.sample) }
    match entry.role {
      :blank => blanks += measured
      :added(added) => points += measured.map(signal => Point { added, signal })
    }
  }

  :worked_out(additions.quantify(blanks, points))
}

fn signals(entry: Entry, heights: Heights) -> List<Signal> {
  claim result == true_signals(entry, heights)

  measured = heights.of_sample(entry.sample, entry.metal).filter_map(height => height)
  measured.map(height => Signal.units(height.units * entry.dilution.units))
}

fn counted(entry: Entry, heights: Heights) -> Int {
  heights.of_sample(entry.sample, entry.metal).count(height => height is not none)
}

fn left_out(entry: Entry, heights: Heights) -> Int {
  heights.of_sample(entry.sample, entry.metal).count(height => height is none)
}

type Finding = found | below_limit | not_quantified

data Cells is csv.Csv {
  site: Text,
  metal: Metal,
  finding: Finding = :not_quantified,
  ug_l: Text = "",
  limit_ug_l: Text = "",
  blank_ug_l: Text = "",
  r2: Text = "",
  scans: Int,
  left_out: Int,
  reason: Text = "",
}

pub fn encode(all: [Row]) -> Text {
  // The only free text here is from the chemist's own plan.
  var writer = csv.Writer.for_programs(',', line_ending: :lf)
  writer.write_header<Cells>()
  for each in all {
    writer.write_record(each.cells()) catch _ { panic("every field of Cells fits a cell") }
  }

  writer.take_text()
}

fn Row.cells(self) -> Cells {
  bare = Cells { site: @site, metal: @metal, scans: @scans, left_out: @left_out }
  match @verdict {
    :no_height(sample) => Cells { ..bare, reason: "no height for {sample}" }
    :worked_out(:not_quantified(obstacle)) => Cells { ..bare, reason: obstacle.reason }
    :worked_out(:below_limit(quality)) => Cells {
      ..bare.with_quality(quality),
      finding: :below_limit,
    }
    :worked_out(:found(concentration, quality)) => Cells {
      ..bare.with_quality(quality),
      finding: :found,
      ug_l: decimal(concentration, 3),
    }
  }
}

fn Cells.with_quality(self, quality: Quality) -> Cells {
  Cells {
    ..self,
    limit_ug_l: decimal(quality.limit, 3),
    blank_ug_l: decimal(quality.blank_level, 3),
    r2: decimal(quality.r2, 4),
  }
}

// Writes a count of the last of so many decimal places. It may be too large for a Decimal.
fn decimal(units: Integer, places: Size) -> Text {
  require not units.negative

  digits = units.decimal().pad_start(places + 1, '0')
  point = digits.size - places
  "{digits[..point]}.{digits[point..]}"
}

spec fn Row.is_for(self, entry: Entry) -> Bool { entry.site == @site and entry.metal == @metal }

spec fn scans_of(entry: Entry, heights: Heights) -> [Height?] {
  heights.scans(entry.sample, entry.metal).values()
}

spec fn true_signals(entry: Entry, heights: Heights) -> [Signal] {
  scans_of(entry, heights)
    .filter_map(height => height)
    .map(height => Signal.units(height.units * entry.dilution.units))
}

spec fn true_blanks(entries: [Entry], heights: Heights) -> [Signal] {
  entries.flat_map(entry => if entry.role is :blank { true_signals(entry, heights) } else { [] })
}

spec fn true_points(entries: [Entry], heights: Heights) -> [Point] {
  entries.flat_map(entry => match entry.role {
    :blank => []
    :added(added) => true_signals(entry, heights).map(signal => Point { added, signal })
  })
}

spec fn is_true_verdict(given: Verdict, entries: [Entry], heights: Heights) -> Bool {
  first_lost = entries.find_where(entry => true_signals(entry, heights).is_empty())
  match given {
    :no_height(sample) => first_lost is some(at) and entries[at].sample == sample
    :worked_out(outcome) => first_lost is none
      and addition_rules.is_true_outcome(
        outcome,
        true_blanks(entries, heights),
        true_points(entries, heights),
      )
  }
}

// Each of the entries' scans is counted once, as a height or else as left out.
spec fn is_true_row(given: Row, entries: [Entry], heights: Heights) -> Bool {
  given.scans == entries.sum(entry => scans_of(entry, heights).count(height => height is not none))
    and given.left_out
      == entries.sum(entry => scans_of(entry, heights).count(height => height is none))
    and is_true_verdict(given.verdict, entries, heights)
}
