// The two rules on the sites' numbers, for the maps before and after a change. None of this runs.
import ../share/grouping { first_finds, is_joined }
import ../share/method { Survey }
import ../share/points { Point }
import ../share/sites { Site }
import ./access { Pass }
import ./rules
import ./state { State }
import ./whole_map { is_found_before, is_map_of, outcome_at }

// The saved rows, and what the page makes of them.
pub spec data View { db: State, survey: Survey, sites: List<Site> }

// All that's supposed of the change, which `State.rules` and `State.invariants` see to.
spec fn is_change(pass: Pass, before: View, after: View, time: Moment) -> Bool {
  is_map_of(before.db, pass, before.survey, before.sites)
    and is_map_of(after.db, pass, after.survey, after.sites)
    and after.survey.plan == before.survey.plan
    and every point: Point {
      (was, now) = (pass.hole(before.db, point), pass.hole(after.db, point))
      last_turn = before.db.last_turn
      was.is_consistent()
        and was.turn <= last_turn
        and (now == was
          or (rules.takes_its_turn(last_turn, was, now) and rules.dates_finds(time, was, now)))
    }
}

// Whether each site that was on the map is still there, with the same number and the same holes.
spec fn keeps_numbers(before: View, after: View) -> Bool {
  before.sites.size <= after.sites.size and every i in 0..before.sites.size {
    (was, now) = (before.sites[i], after.sites[i])
    was.number == now.number and every point: Point { was.area.has(point) == now.area.has(point) }
  }
}

// Accepting a result of the same kind never changes any site's number, and nor does anything else
// that leaves each hole's kind of result alone.
pub proof fn same_kinds_keep_their_numbers(pass: Pass, before: View, after: View, time: Moment) {
  require is_change(pass, before, after, time)
  require every point: Point {
    outcome_at(after.db, pass, point) == outcome_at(before.db, pass, point)
  }

  claim keeps_numbers(before, after) and after.sites.size == before.sites.size

  spec finds = before.survey.finds_in_order()
  prove every point in finds {
    pass.hole(after.db, point).found_at() == pass.hole(before.db, point).found_at()
      and pass.hole(after.db, point).turn == pass.hole(before.db, point).turn
      and pass.hole(after.db, point).found_at() is not none
  }

  has_one_order(pass, after, finds)
  grouping.same_results_have_same_walks(before.survey, after.survey, finds)
  grouping.same_walks_begin_same_sites(before.survey, after.survey, finds)
}

// A new site that's apart from the others takes the next number, and changes nobody else's,
// whatever the clock says.
pub proof fn a_new_site_takes_the_next_number(
  pass: Pass,
  before: View,
  after: View,
  time: Moment,
  added: Point,
) {
  spec finds = before.survey.finds_in_order()

  require is_change(pass, before, after, time)
  require outcome_at(before.db, pass, added) != :finds
    and outcome_at(after.db, pass, added) == :finds
  require every point: Point {
    point == added or outcome_at(after.db, pass, point) == outcome_at(before.db, pass, point)
  }

  require every other in finds { not is_joined(after.survey, other, added) }

  claim keeps_numbers(before, after) and after.sites.size == before.sites.size + 1
  claim after.sites.last() is some(site)
    and site.number == before.sites.size + 1
    and site.finds.has(added)

  prove every point in finds {
    pass.hole(after.db, point).found_at() == pass.hole(before.db, point).found_at()
      and pass.hole(after.db, point).turn == pass.hole(before.db, point).turn
  }

  prove pass.hole(after.db, added).found_at() == time
  prove every point in finds {
    pass.hole(after.db, point).turn < pass.hole(after.db, added).turn
  }

  has_one_order(pass, after, finds + [added])
  grouping.finds_apart_change_no_walk(before.survey, after.survey, finds, added)
  grouping.same_walks_begin_same_sites(before.survey, after.survey, finds)
  prove first_finds(after.survey, finds + [added]) == first_finds(before.survey, finds) + [added]
  grouping.joined_to_itself(after.survey, added)
}

// There's only one way to list a map's holes with finds in the order that they were found.
proof fn has_one_order(pass: Pass, view: View, finds: [Point]) {
  require whole_map.is_survey_of(view.db, pass, view.survey)
  require every point: Point {
    finds.has(point) == (view.survey.results.get(point) == :finds)
  }

  require every point in finds { pass.hole(view.db, point).found_at() is not none }
  require every j in 0..finds.size {
    every i in 0..j { is_found_before(view.db, pass, finds[i], finds[j]) }
  }

  claim view.survey.finds_in_order() == finds

  same_members_sorted(
    view.survey.finds_in_order(),
    finds,
    (a, b) => is_found_before(view.db, pass, a, b),
  )
}
