// Joins up the claims on each step from the saved holes to the map's sites. None of this runs.
import ../share/grouping { are_sites_of }
import ../share/method { Survey }
import ../share/finding { Outcome }
import ../share/points { Point }
import ../share/sites { Site, sites_in }
import ./access { Pass }
import ./boards
import ./state { State }

pub spec fn outcome_at(db: State, pass: Pass, point: Point) -> Outcome? {
  pass.hole(db, point).result()?.finding.outcome
}

pub spec fn is_found_before(db: State, pass: Pass, a: Point, b: Point) -> Bool {
  boards.is_in_order(a, pass.hole(db, a), b, pass.hole(db, b))
}

// Whether the survey has just the results that count, with the finds in the order they were found.
pub spec fn is_survey_of(db: State, pass: Pass, survey: Survey) -> Bool {
  finds = survey.finds_in_order()
  (every point: Point { survey.results.get(point) == outcome_at(db, pass, point) })
    and every j in 0..finds.size {
      every i in 0..j { is_found_before(db, pass, finds[i], finds[j]) }
    }
}

pub spec fn is_map_of(db: State, pass: Pass, survey: Survey, found: [Site]) -> Bool {
  is_survey_of(db, pass, survey) and are_sites_of(survey, survey.finds_in_order(), found)
}

// Whether a hole has no room for an offset just when the result that counts says so.
spec fn has_ticks_of(db: State, pass: Pass, survey: Survey) -> Bool {
  every point: Point {
    survey.no_room.has(point) == (pass.hole(db, point).result()?.finding.has_no_room == true)
  }
}

// This makes the calls that the server and then the page make.
pub fn shows_what_is_saved(db: State, pass: Pass) -> ProofOnly<Bool> {
  claim if succeeds { result }

  board = boards.board_of(db, pass)
  survey = board.survey()
  found = sites_in(survey)
  prove every point: Point { survey.results.get(point) == outcome_at(db, pass, point) }
  spec points = survey.results.keys()
  prove every j in 0..points.size {
    every i in 0..j { is_found_before(db, pass, points[i], points[j]) }
  }

  proof_only(
    survey.plan == pass.project(db).plan
      and is_map_of(db, pass, survey, found)
      and has_ticks_of(db, pass, survey)
  )
}
