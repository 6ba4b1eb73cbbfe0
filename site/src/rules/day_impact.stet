// What an edit would do to one kind of day. impact.stet puts the two kinds together.
import ./clock { day_end }
import ./connection { Outcome }
import ./day { Day }
import ./problem { Problem, is_home_too_late, problems_of }

pub data DayImpact {
  lost: List<Outcome>,
  gained: List<Outcome>,
  raised: List<Problem>,
  solved: List<Problem>,
}

pub fn DayImpact.new(before: Day, after: Day) -> DayImpact {
  claim every id: Size {
    (any lost in result.lost { lost.id == id }) == is_lost(id, before, after)
  }

  claim every lost in result.lost { after.outcomes.has(lost) }

  // What an edit gains is what undoing it would lose.
  claim every id: Size {
    (any gained in result.gained { gained.id == id }) == is_lost(id, after, before)
  }

  claim every gained in result.gained { before.outcomes.has(gained) }

  // What's named as lost really was kept before, and what's named as restored really is kept now.
  claim every lost in result.lost {
    any was in before.outcomes {
      was.is_kept() and was.connection.name == lost.connection.name
    }
  }

  claim every gained in result.gained {
    any now in after.outcomes {
      now.is_kept() and now.connection.name == gained.connection.name
    }
  }

  // A problem is solved only once it has gone, and is raised only if it's new.
  claim every problem: Problem {
    result.solved.has(problem) == (problem.is_in(before) and not remains_in(problem, after, before))
  }

  claim every problem: Problem {
    result.raised.has(problem) == (problem.is_in(after) and not remains_in(problem, before, after))
  }

  // Two trains aren't said to be parted while they still conflict in the same place. If stations
  // have come or gone, any section may be that place.
  claim every found in before.conflicts {
    every still in after.conflicts {
      if still.involves(found.first.holder)
          and still.involves(found.second.holder)
          and (still.section() == found.section()
            or before.plan.line.last() != after.plan.line.last()) {
        not result.solved.has(:conflict(found))
      }
    }
  }

  // Putting one problem right counts as solving it, even if another of its kind remains.
  claim every problem: Problem {
    if problem.is_in(before)
        and is_put_right_in(problem, after)
        and after.plan.line.has_layout_of(before.plan.line) {
      result.solved.has(problem)
    }
  }

  (earlier, later) = (problems_of(before), problems_of(after))
  prove every problem in earlier {
    if is_put_right_in(problem, after) {
      not any other in later { is_like(problem, other, true) }
    }
  }

  is_same_layout = after.plan.line.has_layout_of(before.plan.line)
  DayImpact {
    lost: connection.lost(before.outcomes, after.outcomes),
    gained: connection.lost(after.outcomes, before.outcomes),
    raised: later.filter(
      problem => not earlier.any(other => is_like(problem, other, is_same_layout))
    ),
    solved: earlier.filter(
      problem => not later.any(other => is_like(problem, other, is_same_layout))
    ),
  }
}

// A problem is still the same one if only its times have changed. Places can't be compared between
// two layouts, so there it's enough that the same trains have it.
fn is_like(problem: Problem, other: Problem, is_same_layout: Bool) -> Bool {
  match problem {
    :conflict(found) => other is :conflict(theirs)
      and (theirs.section() == found.section() or not is_same_layout)
      and theirs.involves(found.first.holder)
      and theirs.involves(found.second.holder)
    :too_fast(number, call) => other is :too_fast(theirs, their_call)
      and theirs == number
      and (their_call.station == call.station or not is_same_layout)
    :no_car(left) => other is :no_car(theirs) and theirs.trip.number == left.trip.number
    :overrun(trip) => other is :overrun(theirs) and theirs.number == trip.number
    :not_ready(first, _) => other is :not_ready(theirs, _) and theirs.car == first.car
    :away(car, _) => other is :away(theirs, _) and theirs == car
  }
}

pub fn is_solved(problem: Problem, before: Day, after: Day) -> Bool {
  claim result == (problem.is_in(before) and not remains_in(problem, after, before))

  is_same_layout = after.plan.line.has_layout_of(before.plan.line)
  problems_of(before).has(problem)
    and not problems_of(after).any(other => is_like(problem, other, is_same_layout))
}

// This problem, which is from the day `first_seen`, is in `day` too, though perhaps at other times.
pub spec fn remains_in(problem: Problem, day: Day, first_seen: Day) -> Bool {
  any other: Problem {
    other.is_in(day) and is_like(problem, other, day.plan.line.has_layout_of(first_seen.plan.line))
  }
}

// A connection isn't lost if it has been removed or is no longer for this day, and nor is another
// that has taken its id.
pub spec fn is_lost(id: Size, before: Day, after: Day) -> Bool {
  before.keeps(id)
    and after.plan.connections.get(id)?.name == before.plan.connections.get(id)?.name
    and after.misses(id)
}

pub spec fn raises_nothing(before: Day, after: Day) -> Bool {
  every problem: Problem {
    if problem.is_in(after) { remains_in(problem, before, after) }
  }
}

// Looks at just the train, time or car that the problem is about, and not at any list of problems.
spec fn is_put_right_in(problem: Problem, day: Day) -> Bool {
  match problem {
    :conflict(found) => not any still in day.conflicts {
      still.section() == found.section()
        and still.involves(found.first.holder)
        and still.involves(found.second.holder)
    }
    :too_fast(number, call) => not any trip in day.trips {
      trip.number == number
        and any now in trip.calls { now.station == call.station and now.is_too_fast() }
    }
    :no_car(left) => not any duty in day.duties { duty.strands(left.trip.number) }
    :overrun(late) => not any trip in day.trips {
      trip.number == late.number and trip.latest_time() >= day_end
    }
    :not_ready(first, _) => not any duty in day.duties {
      day.first_trip_tomorrow(duty.car)?.car == first.car and is_home_too_late(day, duty)
    }
    :away(car, _) => not any duty in day.duties { duty.car == car and duty.ends_at() != duty.home }
  }
}
