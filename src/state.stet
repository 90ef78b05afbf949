// The saved data, and the rules that every change to it has to follow.
import server/saved_state
import server/store
import ./feeds { Position }
import ./proofs/order
import ./pages { Line, Page }
import ./readers { Readers }
import ./remarks { Board, Name }

pub type State { pub board: Board = Board.new(), pub readers: Readers = Readers.new() }

pub State is store.Tables

pub const database = saved_state.Database<State>.new()

pub State is saved_state.Stored {
  // This runs after every change, and nothing is saved if a rule is broken.
  fn rules(before: State, after: State, edit tx: saved_state.Tx) {
    remarks_are_fixed = after.board.remarks.all_old_rows(before.board.remarks, _ => false)
    kept_remarks = tx.keeps_rule("a remark is never changed or removed", remarks_are_fixed)
    proved require kept_remarks

    entries_are_fixed =
      after.readers.feeds.entries.all_old_rows(before.readers.feeds.entries, _ => false)
    tx.guard_rule("a line of a feed is never changed or removed", entries_are_fixed)

    if not tx.skips_proof {
      proof readers.trails_last_as_the_board_grows(before.readers, before.board, after.board)
      proof readers.dependencies_last_as_the_board_grows(before.readers, before.board, after.board)
      proof readers.needs_last_as_the_board_grows(before.readers, before.board, after.board)
      proved require if before.is_valid() { after.is_valid() }
      proved require if before.is_valid() { after.board.undoes_nothing_of(before.board) }
      proved require if before.is_valid() { entries_are_fixed }
      proved require if before.is_valid() { after.new_entries_fit(before) }
      proved require if before.is_valid() { after.new_gaps_are_due(before) }
      proved require if before.is_valid() { after.sets_nobody_back(before) }
      proved require if before.is_valid() { after.leaves_out_backlog(before) }
      proved require after.keeps_starting_points(before)
    }
  }
}

// ## What's proved of every change

spec fn State.is_valid(self) -> Bool { @board.is_valid() and @readers.is_valid(@board) }

pub proof fn a_new_state_is_valid() {
  claim State {}.is_valid()

  readers.new_readers_are_valid()
}

// **Order.** Each new line is from a group that its reader follows, and comes after each of its
// dependencies in those groups, or a marker for it. A REMOVED marker is for a rejected remark that
// an unsent one in those groups names.
spec fn State.new_entries_fit(self, before: State) -> Bool {
  every reader: Name, position: Position {
    if before.readers.feeds.entries.row((reader, position)) is none
        and @readers.feeds.entries.row((reader, position)) is some(entry) {
      order.fits(@readers.feeds, @board, reader, @readers.groups(reader), entry, position)
    }
  }
}

// **Gaps.** Each new GAP is for a remark that an overdue one depends on, directly or not, and
// that either hasn't been posted or is part of a loop. It never comes after that remark.
spec fn State.new_gaps_are_due(self, before: State) -> Bool {
  every reader: Name {
    order.new_gaps_are_due(
      before.readers.feeds,
      @readers.feeds,
      @board,
      reader,
      @readers.groups(reader),
    )
  }
}

// **A new remark keeps its turn.** A remark that has been looked at never counts as new again, so
// no change can put old remarks in line ahead of a new one.
spec fn State.sets_nobody_back(self, before: State) -> Bool {
  every reader: Name {
    @readers.looked_at(reader) >= before.readers.looked_at(reader)
  }
}

// **The backlog stays out.** Each new line is for a remark that isn't backlog, or for one that such
// a remark depends on.
spec fn State.leaves_out_backlog(self, before: State) -> Bool {
  every reader: Name {
    @readers.new_entries_are_called_for(before.readers, @board, reader)
  }
}

// **A starting point never moves.** It's the board's size when it's set, and is only forgotten by a
// list with a higher version.
spec fn State.keeps_starting_points(self, before: State) -> Bool {
  every reader: Name, group: Name {
    was = before.readers.subscription(reader)
    now = @readers.subscription(reader)
    if was.starts.get(group) is some(start) {
      now.starts.get(group) == start or (now.version > was.version and not now.starts.has(group))
    } else {
      not now.starts.has(group) or now.starts.get(group) == @board.size
    }
  }
}

// ## Reading

// Returns a new page for a laptop that has the whole feed, and otherwise an empty one.
pub fn State.new_page(edit self, reader: Name, start: Position, max_steps: Size) -> Page {
  // **The feed doesn't run ahead.** The lines that go into it are just those on this page, so the
  // groups that they had to fit are the ones that the reader follows as they're first sent.
  claim if (old self).is_valid() {
    result.start == start
      and @readers.feeds.size(reader) == old @readers.feeds.size(reader) + result.lines.size
      and (start == old @readers.feeds.size(reader) or result.lines.is_empty())
      and result.shows(@readers.feeds, @board, reader)
  }

  // **No page has the text of a pending or rejected remark.**
  claim if (old self).is_valid() {
    every line in result.lines { line.may_be_seen(@board) }
  }

  // A laptop that has the whole feed always gets nearer to catching up.
  claim if (old self).is_valid() and start == old @readers.feeds.size(reader) and max_steps > 0 {
    @readers.is_caught_up(@board, reader)
      or @readers.work_left(@board, reader) < (old self).readers.work_left(@board, reader)
  }

  // It follows the rules for every change.
  claim identical(@board, old @board) and @keeps_starting_points(old self)
  claim if (old self).is_valid() {
    @is_valid()
      and @readers.feeds.extends(old @readers.feeds, reader)
      and @new_entries_fit(old self)
      and @new_gaps_are_due(old self)
      and @sets_nobody_back(old self)
      and @leaves_out_backlog(old self)
  }

  if start != @readers.feeds.size(reader) { return Page.new(start) }
  patience = @readers.patience(@board, reader)
  @readers.advance(@board, reader, max_steps, patience)
}

// Returns the lines of a feed from `start` on.
pub fn State.lines(self, reader: Name, start: Position, max_lines: Size) -> List<Line> {
  // They're the feed's next entries, with none left out, and each remark is as it was posted.
  claim result.size == min(max(@readers.feeds.size(reader) - start, 0), max_lines)
  claim every index, line in result {
    @readers.feeds.entries.row((reader, start + index)) is some(entry) and line.shows(entry, @board)
  }

  claim if @is_valid() {
    every line in result { line.may_be_seen(@board) }
  }

  var lines = List<Line>()
  for position in start..min(start + max_lines, @readers.feeds.size(reader)) {
    lines.push(Line.of(@readers.feeds.entry(reader, position), @board))
  }

  lines
}
