// Closures of benches: which ones are allowed, and what one takes from its zone.
import error
import json { Json }
import sql { Row }
import server/row_ids
import ./calendar { Week }
import ./space { BenchArea, ClosedBench }

// The weeks in which a bench is out of use, both included.
pub data Closure is Json { from: Week, to: Week }

// They're part of the bench's row.
pub Closure is Row {
  from as "closed_from"
  to as "closed_to"
}

pub Closure is row_ids.Searchable {
  skip from
  skip to
}

pub fn check_weeks(closure: Closure, this_week: Week) {
  claim succeeds
    == (this_week <= closure.from <= closure.to and closure.to.weeks_after(this_week) <= 520)

  error.check(closure.from >= this_week, "the week in `from` has passed", code: "week_passed")
  error.check(closure.to >= closure.from, "`to` is before `from`", code: "bad_closure")
  error.check(
    closure.to.weeks_after(this_week) <= calendar.max_weeks_ahead,
    "a closure has to end within {calendar.max_weeks_ahead} weeks of this one",
    code: "too_far_ahead",
  )
}

// A bench has one closure at a time, so a later one would end one that's under way.
pub fn check_may_replace(current: Closure?, wanted: Closure, this_week: Week) {
  is_under_way = current is some(closure) and closure.from <= this_week <= closure.to
  if is_under_way and wanted.from > this_week {
    fail error.conflict(
      "the bench is closed this week, and a later closure would reopen it",
      code: "closure_under_way",
    )
  }
}

// Returns the closed bench that space.stet counts with, where `first` is week 0.
pub fn Closure.of_bench(self, id: Int, area: BenchArea, first: Week) -> ClosedBench {
  claim result.id == id and result.area == area
  claim first.plus(result.from) == @from and first.plus(result.to) == @to

  ClosedBench { id, area, from: @from.weeks_after(first), to: @to.weeks_after(first) }
}
