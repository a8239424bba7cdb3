import ./types { byte, int }

fn labels(rows: [Row]) -> Text { rows.map(row => "{row.start}:{row.label}").join(" ") }

test "rows follow the fields and the gaps between them" {
  var layouts = Layouts.new()
  layouts.define("User", [("name", :array(9, byte)), ("id", int), ("age", byte)])
  expect labels(rows_to_show(layouts, :array(2, :structure("User")), []))
    == "0:[0].name[0-7] 8:[0].name[8] 9: 16:[0].id 24:[0].age 25: "
      + "32:[1].name[0-7] 40:[1].name[8] 41: 48:[1].id 56:[1].age 57:"
}

test "a large object shows its ends and what's of interest" {
  expect labels(rows_to_show(Layouts.new(), :array(1000, int), [4003, 0]))
    == "0:[0] 8:[1] 16:[2] 3992:[499] 4000:[500] 4008:[501] 7984:[998] 7992:[999]"
}

expect rows_to_show(Layouts.new(), :array(0, int), []).is_empty()

type Count = Int where 1 <= it <= 20

test "the rows of any structure cover it exactly" (fields: [(types.Number, Count)]) {
  var layouts = Layouts.new()
  layouts.define("S", fields.map(((number, count)) => ("f", Type.array(count, :number(number)))))

  var covered = 0
  for row in rows_from(layouts, :structure("S"), 0, Int.max_value()) {
    expect row.start == covered and 1 <= row.size <= 8
    expect every offset in row.start..row.end() { row_at(layouts, :structure("S"), offset) == row }
    covered = row.end()
  }

  expect covered == layouts.size(:structure("S"))
}
