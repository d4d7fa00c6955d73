const protein = Property { name: "protein", target: Range { low: 17.0, high: 19.0 } }
const fat = Property { name: "fat", target: Range { high: 5.0 } }

fn corn(makeup: [Level] = [Level("protein", 8.0, 0.5)]) -> Source {
  Source { name: "corn", cost: 0.2, stock: 100, makeup }
}

expect protein.target.has(17.0) and protein.target.has(19.0) and fat.target.has(-1e9)
expect not protein.target.has(19.01) and not Range {}.has(F64.nan())

test "a makeup may list its properties in any order" {
  setup = Setup([protein, fat], [corn([Level("fat", 3.5, 0.2), Level("protein", 8.0, 0.5)])])
  expect setup.sources[0].makeup == [Level("protein", 8.0, 0.5), Level("fat", 3.5, 0.2)]
  expect setup.find_source("corn") == 0
  expect setup.find_source("oats") fails :unknown_source("oats")
}

test "a makeup has each property exactly once" {
  level = Level("protein", 8.0, 0.5)
  expect Setup([protein, fat], [corn()]) fails :missing_level("corn", "fat")
  expect Setup([fat], [corn()]) fails :unknown_property("protein")
  expect Setup([protein], [corn([level, level])]) fails :repeated_name("protein")
}

test "names are distinct" {
  expect Setup([protein, protein], []) fails :repeated_name("protein")
  expect Setup([protein], [corn(), corn()]) fails :repeated_name("corn")
}

test "a number that would spoil the arithmetic is refused" {
  bad = each(F64.nan(), F64.infinity(), -F64.infinity(), 1e31)
  expect Setup([protein], [Source { ..corn(), cost: bad }]) fails :bad_number(_, _)
  expect Setup([protein], [corn([Level("protein", bad, 0.5)])]) fails :bad_number(_, _)
  expect Setup([protein], [corn([Level("protein", 8.0, bad)])]) fails :bad_number(_, _)

  target = Range { low: bad, high: bad }
  expect Setup([Property { ..fat, target }], []) fails :bad_range("fat")
}

test "a backward range, a negative stock and a negative uncertainty are refused" {
  target = Range { low: 2.0, high: 1.0 }
  expect Setup([Property { ..fat, target }], []) fails :bad_range("fat")
  expect Setup([protein], [Source { ..corn(), stock: -1 }]) fails :negative_amount(-1)
  expect Setup([protein], [corn([Level("protein", 8.0, -0.5)])]) fails :bad_number(_, _)
}

test "a negative level is refused unless its property allows one" {
  sources = [corn([Level("protein", -8.0, 0.5)])]
  expect Setup([protein], sources) fails :impossible_level("corn", "protein")
  expect Setup([Property { ..protein, possible: Range {} }], sources) succeeds
}

test "an uncertainty that's past its limit is named, unless a number can't be used at all" {
  setup = Setup([protein, fat], [])
  (vague, exact) = (Level("protein", 8.0, 1e13), Level("protein", 8.0, 0.0))
  (sound, unsound) = (Level("fat", 3.5, 0.2), Level("fat", F64.nan(), 0.2))
  expect Setup([protein, fat], [corn([vague, unsound])]) fails :bad_number("the fat of corn", _)
  expect setup.check_readings([exact, unsound]) fails :bad_number("the fat of the assay", _)

  expect Setup([protein, fat], [corn([vague, sound])]) fails :bad_number(
    "the uncertainty in the protein of corn",
    _,
  )
  expect setup.check_readings([exact, sound]) fails :bad_number(
    "the uncertainty in the protein of the assay",
    _,
  )
}
