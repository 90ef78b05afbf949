// Ends each remark's wait. It goes by the steady clock, since a classroom with no internet may have
// a wrong date that someone corrects. After a restart the waits that weren't over begin again, as
// no missing remark could have arrived while the broker was down.
import tasks
import server/rules
import ./remarks { Arrival }
import ./state { database }

// A wait can last up to two ticks longer than it has to.
const tick = 250ms

// At `time`, the wait is over for each remark before `arrival`.
data Deadline { time: MonotonicTime, arrival: Arrival }

// Runs until it's canceled.
pub fn run(wait: Duration) {
  var deadlines = Deque<Deadline>(), due: Arrival = 0
  while tasks.sleep(tick) is :woke {
    now = Clock.monotonic()
    deadlines.push_back(Deadline { time: now + wait, arrival: database.state().board.size })
    while deadlines.first() is some(first) and first.time <= now {
      due = first.arrival
      _ = deadlines.pop_front()
    }

    if due > database.state().board.overdue { end_waits(due) }
  }
}

fn end_waits(due: Arrival) {
  database.change(rules.no_caller(), (state, _) => state.board.end_waits_before(due)) catch e {
    Log.line("can't end a wait, and will try again: {e}")
  }
}
