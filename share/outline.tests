import ./finding { Outcome }
import ./sites { Line, Patch, dug, patch_survey, sites_in }
import ./sketch

// Each loop of the first site, as the first letters of the directions that it faces.
fn faces(drawn: Str) -> List<Text> {
  survey = sketch.survey(drawn)
  loops(survey, sites_in(survey)[0])
    .map(crossings => crossings.map(it => it.direction.name.first_bytes(1)).join(""))
}

test "the outline goes clockwise round a site, and the other way round a gap in it" {
  expect faces(". .\nF .") == ["nesw"]
  expect faces(". . .\nF o F") == ["nnnesssw"]
  expect faces(". F\nF .") == ["nwnesesw"]
  expect faces("F F F\nF x F\nF F F").map(it => it.size) == [12, 4]
}

test "the outline is open past an empty hole that has open finds beside it" {
  survey = sketch.survey("F o F\no . o\no . o")
  site = copy sites_in(survey)[0]
  gap = sketch.point_at(2, 1)
  expect status_at(survey, site, Crossing { inside: gap, direction: :north }) == :blocked
  expect status_at(survey, site, Crossing { inside: gap, direction: :south }) == :closed
}

test "the outline passes every side once, and is solid only if the site is closed" (
  holes: List<(Line, Line, Outcome)>,
) {
  survey = dug(holes)
  for site in sites_in(survey) {
    crossings = loops(survey, site).flat_map(it => it)
    for inside in site.area {
      for direction in Direction.all {
        expected = if site.area.has(survey.first(inside, direction)) { 0 } else { 1 }
        expect crossings.count(it => it == Crossing { inside, direction }) == expected
      }
    }

    is_solid = crossings.all(it => status_at(survey, site, it) == :closed)
    expect is_solid == (site.status == :closed) and is_solid == site.open_sides.is_empty()
  }
}

// The page joins each crossing to the next with a curve, and the last to the first.
test "each loop goes round in short steps, and passes no side twice" (patch: Patch) {
  survey = patch_survey(patch)
  for site in sites_in(survey) {
    traced = loops(survey, site)
    everywhere = traced.flat_map(it => it)
    expect Set.of(everywhere).size == everywhere.size
    for crossings in traced {
      bends = crossings.map(it => it.inside.halfway_to(survey.first(it.inside, it.direction)))
      for i, bend in bends {
        next = bends[(i + 1) % bends.size]
        expect (next.north - bend.north).units.abs() + (next.east - bend.east).units.abs() == 100
      }
    }
  }
}

test "beside an empty hole, a blocked side wins over one that's still to dig" {
  (west, status) = each(("x", Status.blocked), (".", Status.to_dig))
  survey = sketch.survey(". . .\n{west} o .\nF o F")
  gap = Crossing { inside: sketch.point_at(0, 1), direction: :north }
  expect status_at(survey, sites_in(survey)[0], gap) == status
}
