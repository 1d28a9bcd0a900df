import ./finding { Outcome }
import ./sketch

fn sizes(drawn: Str) -> List<Int> { sites_in(sketch.survey(drawn)).map(site => site.finds.size) }

test "finds are one site if they touch, even at a corner, or have one empty hole between" {
  expect sizes(each("F F\n. .", "F .\n. F", ". F\nF .", "F o F\n. . .")) == [2]
  expect sizes(each("F o o F\n. . . .", "F . F\n. . .", "F x F\n. . .")) == [1, 1]
  expect sizes("o x\n. .").is_empty()
}

test "a site keeps its number when another is found" {
  var survey = sketch.survey(". . . F\n. . . F")
  survey.results[sketch.point_at(0, 0)] = :finds
  expect sites_in(survey).map(site => (site.number, site.finds.size)) == [(1, 2), (2, 1)]
}

test "a site's extent includes half a spacing all round" {
  site = copy sites_in(sketch.survey("F o F\n. . F"))[0]
  expect site.extent(10) == (20.0, 30.0)
}

pub type Line = Int where 0 <= it < 7

// A survey of seven holes each way, in which only these have been dug.
pub fn dug(holes: [(Line, Line, Outcome)]) -> Survey {
  var survey = sketch.survey(". . . . . . .\n".repeat(7))
  for (row, column, outcome) in holes { survey.results[sketch.point_at(row, column)] = outcome }
  survey
}

test "each hole with finds is in just one site" (holes: List<(Line, Line, Outcome)>) {
  survey = dug(holes)
  grouped = sites_in(survey).flat_map(site => site.finds)
  expect grouped.size == survey.finds().size and survey.finds().all(point => grouped.has(point))
}

test "a crew that digs what it's asked to closes a site that's clear of the limits" (
  buried: List<(Line, Line)>,
) {
  finds = buried.map(((row, column)) => sketch.point_at(row + 2, column + 2))
  var survey = sketch.survey(". . . . . . . . . . .\n".repeat(11))
  survey.results[finds.first() else return] = :finds
  while not survey.holes_to_dig().is_empty() {
    for point in survey.holes_to_dig() {
      survey.results[point] = if finds.has(point) { :finds } else { :empty }
    }
  }

  expect sites_in(survey).map(site => site.status) == [:closed]
}

// ## Against a model

// Generated holes are too sparse to meet often, so this fills a patch of five by five in any order.
pub type Patch = [(Outcome?, u8); 25]

pub fn patch_survey(patch: Patch) -> Survey {
  order = List.filled_by(25, i => i).sorted_by(i => patch[i].1)
  dug(order.filter_map(i => some((Line(i / 5), Line(i % 5), try patch[i].0))))
}

// The rule as NOTES.md words it, which only speaks of the holes with finds.
fn are_linked(survey: Survey, a: Point, b: Point) -> Bool {
  (north, east) = ((a.north - b.north).units.abs(), (a.east - b.east).units.abs())
  is_in_line = (north, east) == (200, 0) or (north, east) == (0, 200)
  max(north, east) == 100 or (is_in_line and survey.results.get(a.halfway_to(b)) == :empty)
}

// Each hole with finds starts in a site of its own, and linked sites merge into the earlier one.
fn modelled_sites(survey: Survey) -> List<Set<Point>> {
  finds = survey.results.keys().filter(point => survey.results.get(point) == :finds)
  var site_at = List.filled_by(finds.size, i => i)
  for i, a in finds {
    for j, b in finds {
      if not are_linked(survey, a, b) { continue }
      (earlier, later) = (min(site_at[i], site_at[j]), max(site_at[i], site_at[j]))
      site_at = site_at.map(it => if it == later { earlier } else { it })
    }
  }

  Set.of(site_at.sorted())
    .keys()
    .map(site => Set.of(finds.filter(it => site_at[finds.find(it) else never] == site)))
}

test "the sites and their order agree with a model" (patch: Patch) {
  survey = patch_survey(patch)
  (found, modelled) = (sites_in(survey), modelled_sites(survey))
  expect found.map(site => Set.of(site.finds)) == modelled
  expect found.map(site => site.finds.size) == modelled.map(finds => finds.size)
}

// The page warns that a site may change if a result is waiting near it.
test "a site can only be changed by a result that's near it" (patch: Patch, outcome: Outcome) {
  survey = patch_survey(patch)
  for point, _ in survey.results {
    var changed = copy survey
    changed.results[point] = outcome
    afterward = sites_in(changed).map(site => (copy site.area, site.status))
    for site in sites_in(survey) {
      expect site.is_near(survey, point) or afterward.has((copy site.area, site.status))
    }
  }
}
