// Why a glance only finds a GAP that's due. Only claims use this.
part of readers

spec fn Readers.may_mark_gap(self, board: Board, reader: Name, id: RemarkId) -> Bool {
  opaque
  @groups(reader).has(id.group)
    and not @feeds.has_gone_out(reader, id)
    and not board.awaits_decision(id)
    and if board.is_valid() and @fetches_with_reason(board, reader) {
      is_gap_due(board, @groups(reader), id) and is_called_for(board, @subscription(reader), id)
    }
}

// Whether the path is a chain of dependencies from an overdue remark that the reader is to get.
spec fn Readers.is_due_path(self, board: Board, reader: Name, path: [RemarkId]) -> Bool {
  opaque
  not path.is_empty()
    and if board.is_valid() and @fetches_with_reason(board, reader) {
      (any arrival in 0..board.overdue { board.arrivals.row(arrival) == path[0] })
        and is_chain(board, @groups(reader), path)
        and is_called_for(board, @subscription(reader), path[path.size - 1])
    }
}

spec fn Cursors.only_glanced_since(self, was: Cursors) -> Bool {
  (@glances.suspect is none or @glances.suspect == was.glances.suspect)
    and self == Cursors { ..was, glances: @glances }
}

spec fn Cursors.only_suspected_since(self, was: Cursors) -> Bool {
  self == Cursors { ..was, glances: GlanceCursors { ..was.glances, suspect: @glances.suspect } }
}

proof fn is_due_by(board: Board, groups: [Name], chain: Chain, id: RemarkId) {
  claim if calls_for_gap(board, groups, chain.ids, id) { is_gap_due(board, groups, id) }
}

proof fn a_path_begins(
  readers: Readers,
  board: Board,
  reader: Name,
  arrival: Arrival,
  id: RemarkId,
) {
  require arrival < board.overdue and board.arrivals.row(arrival) == id
  require readers.wants(reader, id, arrival)
  claim readers.is_due_path(board, reader, [id])
}

proof fn a_path_goes_on(
  readers: Readers,
  board: Board,
  reader: Name,
  path: [RemarkId],
  id: RemarkId,
) {
  require readers.is_due_path(board, reader, path)
    and path.last() is some(last)
    and names(board, last, id)
  require readers.lacks(board, reader, id) and not board.awaits_decision(id)
  claim if path.has(id) or board.remarks.row(id) is none {
    readers.may_mark_gap(board, reader, id)
  } else {
    readers.is_due_path(board, reader, path + [id])
  }

  is_due_by(board, readers.groups(reader), Chain { ids: path }, id)
  questions_are_called_for(board, readers.subscription(reader), path[path.size - 1])
}
