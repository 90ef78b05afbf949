// Ends each remark's wait. It goes by the steady clock, since a classroom with no internet may have
// a wrong date that someone corrects. After a restart the waits that weren't over begin again, as
// no missing remark could have arrived while the broker was down.
import tasks
import server/rules
import ./remarks { Arrival, Board }
import ./state { database }

// A wait can last up to two ticks longer than it has to.
const tick = 250ms

// By `time`, each remark before `arrival` was on the board.
data Sighting { time: MonotonicTime, arrival: Arrival }

type Waits {
  due: Arrival = 0,  // The wait is over for each remark before this.
  recent: Deque<Sighting> = Deque(),
  history: ProofOnly<List<Sighting>> = proof_only([]),
}
  claim @recent.size <= @history.size
  claim @recent.items() == @history[@history.size - @recent.size..]
  claim every i in 0..@history.size - @recent.size { @history[i].arrival <= @due }

// Notes the board's size, and returns the first remark whose wait isn't over.
fn Waits.observe(edit self, board_size: Arrival, now: MonotonicTime, wait: Duration) -> Arrival {
  claim result == @due and @history == old @history + [Sighting { time: now, arrival: board_size }]

  // **No wait ends early.** It only ends for remarks that were on the board a whole wait ago.
  claim result == old @due
    or any seen in @history { seen.arrival == result and seen.time + wait <= now }

  // **No wait ends late.** It has ended for all that were seen that long ago, if time runs forward.
  claim if runs_forward(@history) {
    every seen in @history {
      if seen.time + wait <= now { seen.arrival <= result }
    }
  }

  latest = Sighting { time: now, arrival: board_size }
  @history = proof_only(@history + [latest])
  @recent.push_back(latest)
  while @recent.first() is some(first) and first.time + wait <= now {
    @due = max(@due, first.arrival)
    _ = @recent.pop_front()
  }

  @due
}

spec fn runs_forward(history: [Sighting]) -> Bool {
  every j in 0..history.size {
    every i in 0..j { history[i].time <= history[j].time }
  }
}

// Runs until it's canceled.
pub fn run(wait: Duration) {
  claim before end_waits(due) { last Waits.observe returned due }
  claim before Waits.observe(_, _, _, length) { length == wait }

  var waits = Waits {}
  while tasks.sleep(tick) is :woke {
    board_size = database.state().board.size
    due = waits.observe(board_size, Clock.monotonic(), wait)
    if due > database.state().board.overdue { end_waits(due) }
  }
}

fn end_waits(due: Arrival) {
  claim before Board.end_waits_before(_, arrival) { arrival == due }

  database.change(rules.no_caller(), (state, _) => state.board.end_waits_before(due)) catch e {
    Log.line("can't end a wait, and will try again: {e}")
  }
}
