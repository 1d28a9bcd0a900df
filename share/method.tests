import ./sketch

// What lies east of a hole with finds, given the rest of its row up to the limit.
fn east_of_finds(rest: Str) -> Side {
  row = ". F {rest}"
  sketch.survey("{row}\n{row}").side(sketch.point_at(0, 1), :east)
}

test "a side is settled by more finds, or by two empty holes in a row" {
  expect east_of_finds(each("F", "F x", "o F")) == :continues
  expect east_of_finds(each("o o", "o o F", "o o x")) == :two_empty
}

test "an undug hole has to be dug, whatever is beyond it" {
  expect east_of_finds(each(".", ". o", ". o o", ". F", ". x")) == :dig_first
  expect east_of_finds(each("o .", "o . o", "o . F")) == :dig_second
}

test "an undiggable hole or the limit keeps a side open, whatever is beyond it" {
  expect east_of_finds(each("x", "x o o", "x F", "o x", "o x o o")) == :meets_undiggable
  expect east_of_finds(each("", "o")) == :meets_limit
}

fn labels(points: Set<Point>) -> List<Text> { points.keys().map(point => point.label()).sorted() }

test "each side asks for one hole now, and for a second if that's empty" {
  survey = sketch.survey("""
    . . . . .
    . . o . .
    . x F . .
    . . . . .
    """)
  expect labels(survey.holes_to_dig()) == ["N500 E520", "N510 E530", "N530 E520"]
  expect labels(survey.holes_to_follow()) == ["N510 E540"]
}

test "a hole that two sides need is asked for once" {
  expect labels(sketch.survey("F . F\no o o").holes_to_dig()) == ["N510 E510"]
}

test "with no finds, nothing is asked for" {
  expect sketch.survey("o . x\n. o .").holes_to_dig().is_empty()
}

test "a site is closed, or blocked, only once there's nothing left to dig" {
  (last, status) = each((".", Status.to_dig), ("x", Status.blocked), ("o", Status.closed))
  survey = sketch.survey(". . o . .\n. . o . .\no o F o {last}\n. . o . .\n. . o . .")
  expect survey.status(survey.finds()) == status

  cornered = sketch.survey("F .\no .")
  expect cornered.status(cornered.finds()) == :to_dig
}

test "a narrow road between two holes doesn't keep an edge open" {
  var survey = sketch.survey(". . o . .\n. . o . .\no o F o o\n. . o . .\n. . o . .")
  corners: List<(points.Metres, points.Metres)> = [
    (460, 460), (540, 460), (540, 503), (470, 503), (470, 507), (540, 507), (540, 540), (460, 540),
  ]
  survey.plan.limits = corners.map(((north, east)) => Point { north, east })
  survey.results = Map.of(survey.results.keys(), point => {
    (point.moved(:south, 20).moved(:west, 20), survey.results[point])
  })

  expect not survey.plan.is_within_limits(Point { north: 500, east: 505 })
  expect survey.finds() == [Point { north: 500, east: 500 }]
  expect survey.plan.problem() is none and survey.status(survey.finds()) == :closed
}

// ## Offsets

fn with_offsets(drawn: Str) -> Survey {
  var survey = sketch.survey(drawn)
  survey.plan.largest_offset = 3
  survey
}

test "a side that meets an undiggable hole asks for an offset there, unless there's no room" {
  (row, column, side) = each(
    ("F x", 1, Side.offset_first),
    ("F x o o", 1, Side.offset_first),
    ("F o x F", 2, Side.offset_second),
  )
  var survey = with_offsets("{row}\n{row}")
  (from, obstacle) = (sketch.point_at(0, 0), sketch.point_at(0, column))
  expect survey.side(from, :east) == side and survey.hole_for(from, :east) == obstacle
  expect survey.status([from]) == :to_dig

  survey.no_room.add(obstacle)
  expect survey.side(from, :east) == :meets_undiggable and survey.status([from]) == :blocked
  expect not survey.holes_to_dig().has(obstacle)
}

test "an undiggable hole that no side meets isn't asked for" {
  expect with_offsets("o x . .\nF o o x").holes_to_dig().is_empty()
}

test "an offset is supposed empty, and an obstacle that's met after that needs one too" {
  survey = with_offsets("""
    x . .
    . . .
    F x .
    """)
  expect labels(survey.holes_to_dig()) == ["N500 E510", "N510 E500"]
  expect labels(survey.holes_to_follow()) == ["N500 E520", "N520 E500"]
}
