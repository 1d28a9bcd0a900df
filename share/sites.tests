import ./finding { Outcome }
import ./sketch

fn sizes(drawn: Str) -> List<Int> { sites_in(sketch.survey(drawn)).map(site => site.finds.size) }

test "finds are one site if they touch, even at a corner, or have one empty hole between" {
  expect sizes(each("F F\n. .", "F .\n. F", ". F\nF .", "F o F\n. . .")) == [2]
  expect sizes(each("F o o F\n. . . .", "F . F\n. . .", "F x F\n. . .")) == [1, 1]
  expect sizes("o x\n. .").is_empty()
}

test "a site keeps its number when another is found" {
  var survey = sketch.survey(". . . F\n. . . F")
  survey.results[sketch.point_at(0, 0)] = :finds
  expect sites_in(survey).map(site => (site.number, site.finds.size)) == [(1, 2), (2, 1)]
}

test "a site's extent includes half a spacing all round" {
  site = copy sites_in(sketch.survey("F o F\n. . F"))[0]
  expect site.extent(10) == (20.0, 30.0)
}

pub type Line = Int where 0 <= it < 7

// A survey of seven holes each way, in which only these have been dug.
pub fn dug(holes: [(Line, Line, Outcome)]) -> Survey {
  var survey = sketch.survey(". . . . . . .\n".repeat(7))
  for (row, column, outcome) in holes { survey.results[sketch.point_at(row, column)] = outcome }
  survey
}

test "each hole with finds is in just one site" (holes: List<(Line, Line, Outcome)>) {
  survey = dug(holes)
  grouped = sites_in(survey).flat_map(site => site.finds)
  expect grouped.size == survey.finds().size and survey.finds().all(point => grouped.has(point))
}

test "a crew that digs what it's asked to closes a site that's clear of the limits" (
  buried: List<(Line, Line)>,
) {
  finds = buried.map(((row, column)) => sketch.point_at(row + 2, column + 2))
  var survey = sketch.survey(". . . . . . . . . . .\n".repeat(11))
  survey.results[finds.first() else return] = :finds
  while not survey.holes_to_dig().is_empty() {
    for point in survey.holes_to_dig() {
      survey.results[point] = if finds.has(point) { :finds } else { :empty }
    }
  }

  expect sites_in(survey).map(site => site.status) == [:closed]
}
