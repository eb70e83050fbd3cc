import ./heights { Height, Measurement }

fn lead(sample: Str, scans: [Height?]) -> List<Measurement> {
  List.filled_by(scans.size, index => Measurement {
    sample,
    metal: :lead,
    scan: "{index}",
    height: scans[index],
  })
}

fn rows_for(plan: Str) -> List<Row> {
  measurements = lead("b", [1, 2, 3])
    + lead("b1", [1, none])
    + lead("b2", [2, 3])
    + lead("w0", [22])
    + lead("w1", [32])
    + lead("w2", [42])
    + lead("half", [21])
    + lead("gone", [none, none])
  rows(plans.parse("site,metal,sample,added_ug_l,dilution\n{plan}"), Heights(measurements))
}

fn lines_for(plan: Str) -> List<Text> { encode(rows_for(plan)).lines()[1..].map(line => "{line}") }

const series = "w,lead,w0,0,\nw,lead,w1,1,\nw,lead,w2,2,\n"

test "a row has a concentration only if it's found" {
  expect encode(rows_for("w,lead,b,blank,\n{series}")) == """
    site,metal,finding,ug_l,limit_ug_l,blank_ug_l,r2,scans,left_out,reason
    w,lead,found,2.000,0.300,0.200,1.0000,6,0,

    """

  expect lines_for("w,lead,b,blank,10\n{series}") == ["w,lead,below_limit,,3.000,2.000,1.0000,6,0,"]
  expect lines_for(series) == ["w,lead,not_quantified,,,,,3,0,too few blank scans"]
}

test "a dilution multiplies only its own row's heights" {
  expect lines_for("w,lead,b,blank,\nw,lead,w0,0,\nw,lead,w1,1,\nw,lead,half,2,2")
    == ["w,lead,found,2.000,0.300,0.200,1.0000,6,0,"]
}

test "several blanks are pooled, and a scan that's left out is counted" {
  expect lines_for("w,lead,b1,blank,\n{series}w,lead,b2,blank,")
    == ["w,lead,found,2.000,0.300,0.200,1.0000,6,1,"]
}

test "the plan's first sample with no height is named, and the later ones are still counted" {
  expect lines_for("w,lead,typo,blank,\nw,lead,gone,3,\n{series}")
    == ["w,lead,not_quantified,,,,,3,2,no height for typo"]
  expect lines_for("w,lead,gone,3,\nw,lead,typo,blank,\n{series}")
    == ["w,lead,not_quantified,,,,,3,2,no height for gone"]
}

test "a row is a shortfall if it's not quantified or left a scan out" {
  (blanks, is_shortfall) = each(
    ("w,lead,b,blank,\n", false),
    ("w,lead,b,blank,10\n", false),
    ("w,lead,b,blank,\nw,lead,b1,blank,\n", true),
    ("w,lead,b2,blank,\n", true),
    ("w,lead,typo,blank,\n", true),
  )

  expect rows_for(blanks + series)[0].is_shortfall() == is_shortfall
}

test "sites and metals come in the order that they first appear together" {
  all = rows_for("b,zinc,x,0,\na,lead,x,0,\nb,lead,x,0,\nb,zinc,y,1,\na,zinc,x,0,")
  expect all.map(row => "{row.site} {row.metal.name}") == ["b zinc", "a lead", "b lead", "a zinc"]
}

test "a site or a sample with a comma is quoted" {
  expect lines_for("\"weir, left\",lead,\"a,b\",0,")
    == ["\"weir, left\",lead,not_quantified,,,,,0,0,\"no height for a,b\""]
}

test "a measurement is written in full, whatever its size" {
  expect decimal(Integer.from_int(0), 3) == "0.000" and decimal(Integer.from_int(12), 4) == "0.0012"
  expect decimal(Integer.from_int(10).pow(26), 3) == "100000000000000000000000.000"
}
