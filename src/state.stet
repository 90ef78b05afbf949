// The saved data, and the rules that every change to it has to follow.
import server/saved_state
import server/store
import ./feeds { Position }
import ./readers { Readers }
import ./remarks { Board, Name, Remark, RemarkId }

pub type State { pub board: Board = Board.new(), pub readers: Readers = Readers.new() }

pub State is store.Tables

pub const database = saved_state.Database<State>.new()

pub State is saved_state.Stored {
  // This runs after every change, and nothing is saved if a rule is broken.
  fn rules(before: State, after: State, edit tx: saved_state.Tx) {
    remarks_are_fixed = after.board.remarks.all_old_rows(before.board.remarks, _ => false)
    tx.guard_rule("a remark is never changed or removed", remarks_are_fixed)
  }
}

// An entry of a feed, with all that its reader is sent.
pub type Line = remark(RemarkId, Remark) | gap(RemarkId)

// Returns the lines of a feed from `start` on.
pub fn State.lines(self, reader: Name, start: Position, max_lines: Size) -> List<Line> {
  var lines = List<Line>()
  for position in start..min(start + max_lines, @readers.feeds.size(reader)) {
    lines.push(match @readers.feeds.entry(reader, position) {
      :remark(id) => :remark(id, @board.remark(id))
      :gap(id) => :gap(id)
    })
  }

  lines
}
