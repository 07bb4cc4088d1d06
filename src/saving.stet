// Makes a change to the saved logs, and waits for the disk.
import error
import tasks
import server/rules
import server/saved_state
import ./callsigns { Callsign }
import ./memory
import ./rejection { Rejection }
import ./state { Change, database, Limits, Receipt, State }

const max_tries_per_change = 3

// Returns only once the change is on disk.
pub fn save(station: Callsign, change: Change) -> Receipt {
  claim if succeeds {
    any saved_state.Database<State>.change<Receipt>(_, _, _) returned receipt { receipt == result }
  }

  claim before State.apply(_, by, made, _, _) { by == station and made == change }

  // Every station gets the whole of the usual quota.
  claim before State.apply(_, _, _, _, limits) {
    limits == Limits { bytes_in_all: limits.bytes_in_all }
  }

  // The store tidies its files as part of a change. In a folder that's too full for the memory
  // limit, that stops two changes before the store gives it up.
  for _ in 0..max_tries_per_change {
    return tasks.isolated(() => commit(station, change)) catch tasks.StopReport(stop) {
      if stop.reason is :panic { panic("a change only panics on a bug") }
      if stop.reason is :memory and not stop.had_side_effect { continue }
      fail Rejection.down
    }
  }

  fail if change is :add(_) { Rejection.full } else { Rejection.down }
}

fn commit(station: Callsign, change: Change) -> Receipt {
  limits = Limits { bytes_in_all: memory.room_for_logs() }
  database.change(
    rules.no_caller(),
    (state, tx) => state.apply(station, change, tx.now, limits),
  ) catch error.Error(e) {
    Log.line("can't save a change: {e}")
    fail Rejection.down
  }
}
