// Moves between zones: which lists of them are allowed, and what one does to a plan.
import error
import json { Json }
import ./calendar { Week }
import ./space { Place }

// From this week until its next move, the whole batch is in this zone.
pub data Move is Json { week: Week, zone_id: Int }

// Refuses the moves unless their weeks ascend from `first` to `last`, and none has passed.
pub fn check_weeks(moves: [Move], this_week: Week, first: Week, last: Week) {
  claim succeeds
    == ((every move in moves { move.week >= this_week and first <= move.week <= last })
      and (every at in 1..moves.size { moves[at - 1].week < moves[at].week }))

  if moves.any(move => move.week < this_week) {
    fail error.bad_request("a move's week has passed", code: "week_passed")
  }

  for at, move in moves {
    if move.week < first or move.week > last {
      fail error.bad_request("a move is too early or too late for this batch", code: "bad_move")
    }

    if at > 0 and move.week <= moves[at - 1].week {
      fail error.bad_request("each move has to be later than the one before", code: "bad_move")
    }
  }
}

// Whether this is the last of the moves to have been made, that many weeks after this one.
spec fn is_in_force(moves: [Move], at: Int, this_week: Week, ahead: Int) -> Bool {
  moves.get(at) is some(move)
    and move.week.weeks_after(this_week) <= ahead
    and every later in at + 1..moves.size { moves[later].week.weeks_after(this_week) > ahead }
}

// Returns the plan with each week in the zone of the latest move by then, if there has been one.
pub fn applied(plan: [Place], moves: [Move], this_week: Week) -> List<Place> {
  claim result.size == plan.size
  claim every ahead in 0..plan.size {
    every at in 0..moves.size {
      if is_in_force(moves, at, this_week, ahead) { result[ahead].zone_id == moves[at].zone_id }
    }
  }

  // The harm: no move changes an area, or a week before its own.
  claim every ahead in 0..plan.size { result[ahead].area == plan[ahead].area }
  claim every ahead in 0..plan.size {
    if moves.all(move => move.week.weeks_after(this_week) > ahead) { result[ahead] == plan[ahead] }
  }

  List.filled_by(plan.size, ahead => {
    latest = moves.last_where(move => move.week.weeks_after(this_week) <= ahead)
    Place { ..plan[ahead], zone_id: latest?.zone_id else plan[ahead].zone_id }
  })
}
