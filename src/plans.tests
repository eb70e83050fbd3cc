const header = "site,metal,sample,added_ug_l,dilution\n"

fn problem(text: Str) -> Text {
  _ = parse(text) catch e { return "{e}" }
  "accepted"
}

test "a plan is read exactly, in the file's order" {
  rows = "weir,lead,b,blank,\n\nweir,zinc,w,0,1.001\nmill,lead,m,1000000,1000\n"
  expect parse(header + rows).entries == [
    Entry { line: 2, site: "weir", metal: :lead, sample: "b", role: :blank, dilution: 1 },
    Entry { line: 4, site: "weir", metal: :zinc, sample: "w", role: :added(0), dilution: 1.001 },
    Entry {
      line: 5,
      site: "mill",
      metal: :lead,
      sample: "m",
      role: :added(1_000_000),
      dilution: 1000,
    },
  ]
}

test "the columns may be in any order, and the dilution may be left out" {
  text = each(
    "added_ug_l,sample,metal,site\n0.001,w,lead,weir",
    "dilution, site, metal, sample, added_ug_l\n , weir, lead, w, 0.0010\n",
    "\u{feff}site,metal,sample,added_ug_l\r\n\"weir\",lead,w,0.001\r\n",
  )

  expect parse(text).entries == [
    Entry { line: 2, site: "weir", metal: :lead, sample: "w", role: :added(0.001), dilution: 1 },
  ]
}

test "a plan needs its columns and a row, and may have no other column" {
  expect problem("") == "the column site is missing, on line 1"
  expect problem("site,metal,sample\n") == "the column added_ug_l is missing, on line 1"
  expect problem(header) == "the plan has no rows"
  other = each("dilutoin", "")
  expect problem("site,metal,sample,added_ug_l,{other}\nw,lead,b,blank,\n")
    == "there's an unknown column, \"{other}\", on line 1"
}

test "a bad value is refused, with its column and line" {
  (column, row) = each(
    ("site", ",lead,w,0,"),
    ("site", ",,,,"),
    ("metal", "weir,tin,w,0,"),
    ("sample", "weir,lead, ,0,"),
    ("added_ug_l", "weir,lead,w,,"),
    ("added_ug_l", "weir,lead,w,Blank,"),
    ("added_ug_l", "weir,lead,w,-0.001,"),
    ("added_ug_l", "weir,lead,w,0.0005,"),
    ("added_ug_l", "weir,lead,w,1000000.001,"),
    ("dilution", "weir,lead,w,0,0.999"),
    ("dilution", "weir,lead,w,0,1.0005"),
    ("dilution", "weir,lead,w,0,1000.001"),
    ("dilution", "weir,lead,w,0,1.0005e0"),
    ("dilution", "weir,lead,w,0,twice"),
  )

  message = problem("{header}weir,lead,b,blank,\n{row}\n")
  expect message.starts_with("{column}: ") and message.ends_with(", on line 3")
}

test "malformed CSV is refused, with its line" {
  row = each("weir,lead,w,0", "weir,lead,w,0,1,", "weir,lead,\"w,0,1")
  expect problem("{header}weir,lead,b,blank,\n{row}\n").ends_with(", on line 3")
}

test "spaces are dropped inside a cell's quotes, but refused outside them" {
  expect parse("{header}\" weir, left \",lead,w,0,\n").entries[0].site == "weir, left"
  site = each(` "weir"`, `"weir" `)
  expect problem("{header}{site},lead,w,0,\n").contains(", on line 2")
}

test "a sample may serve other sites and metals, but not the same ones twice" {
  rows = "weir,lead,b,blank,\nweir,zinc,b,blank,\nmill,lead,b,0,\n"
  expect problem(header + rows) == "accepted"
  expect problem("{header}{rows}weir,lead,b,{each("blank", "1")},\n")
    == "b is listed twice for lead at weir, on line 5"
}
