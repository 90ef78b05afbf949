// Why a new remark doesn't wait for a stalled one, however much is held. Only claims use this.
part of readers

// How many remarks have been looked at for this reader.
pub spec fn Readers.looked_at(self, reader: Name) -> Arrival { @cursors_of(reader).news.offered }

// A count that each step raises while there are new remarks. Every 10, one more has been looked at.
// The exception is a step that adds one of the next new remark's own REMOVED markers.
pub spec fn Readers.turn(self, board: Board, reader: Name) -> Int {
  claim 10 * @looked_at(reader) <= result < 10 * (@looked_at(reader) + 1)

  cursors = @cursors_of(reader)
  is_next_owed = board.arrivals.row(cursors.news.offered) is some(id) and @owes(reader, id)
  10 * cursors.news.offered
    + min(cursors.news.steps_ahead, max_steps_ahead)
    + if is_next_owed { 0 } else { 1 }
}

// Whether the entry is this arrival's remark, or a REMOVED marker for one that it names.
spec fn is_own_entry(board: Board, arrival: Arrival, entry: Entry) -> Bool {
  board.arrivals.row(arrival) is some(id)
    and (entry == :remark(id) or (entry is :removed(rejected) and names(board, id, rejected)))
}

// How many of the lines are REMOVED markers that the arrivals from `first` to `last` name.
pub spec fn count_own_markers(board: Board, lines: [Line], first: Arrival, last: Arrival) -> Int {
  lines.count(line => is_own_marker(board, line, first, last))
}

spec fn is_own_marker(board: Board, line: Line, first: Arrival, last: Arrival) -> Bool {
  line is :removed(id) and any arrival: Arrival {
    first <= arrival <= last and is_own_entry(board, arrival, :removed(id))
  }
}

proof fn own_markers_add_up(board: Board, lines: [Line], first: Arrival, last: Arrival) {
  claim every later: Arrival {
    if later >= last {
      count_own_markers(board, lines, first, later) >= count_own_markers(board, lines, first, last)
    }
  }

  if not lines.is_empty() {
    own_markers_add_up(board, lines[..lines.size - 1], first, last)
  }
}

// Whether a reply to this remark is held: it's in the reader's groups, and has yet to go out.
spec fn Readers.lacks(self, board: Board, reader: Name, question: RemarkId) -> Bool {
  @groups(reader).has(question.group)
    and not @feeds.has_gone_out(reader, question)
    and not board.was_rejected(question)
}

spec fn Readers.lacks_question_of(self, board: Board, reader: Name, id: RemarkId) -> Bool {
  board.remarks.row(id) is some(remark)
    and any question in remark.dependencies { @lacks(board, reader, question) }
}

// Whether each of these arrivals has gone out, unless it's from before its group was joined or
// lacked a question in `was`. The other exception is one on the trail, which an overdue remark
// depends on.
pub spec fn Readers.let_through(
  self,
  was: Readers,
  board: Board,
  reader: Name,
  start: Arrival,
  end: Arrival,
) -> Bool {
  start <= end and every arrival in start..end {
    if board.arrivals.row(arrival) is some(id)
        and @owes(reader, id)
        and not @subscription(reader).is_old(id.group, arrival) {
      was.lacks_question_of(board, reader, id) or @is_on_trail(reader, id)
    }
  }
}

// Whether each remark that was on the trail is still there, has gone out, or lacks a question.
spec fn Readers.keeps_trail_of(self, was: Readers, board: Board, reader: Name) -> Bool {
  every id: RemarkId {
    if was.is_on_trail(reader, id) and @owes(reader, id) {
      @is_on_trail(reader, id) or @lacks_question_of(board, reader, id)
    }
  }
}
