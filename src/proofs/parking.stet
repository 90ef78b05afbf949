// Why a remark is only set aside if it depends on a pending one. Only claims use this.
part of readers

// Whether `id` depends on a remark that has been queued, and has to wait for any decision on it.
spec fn Readers.waits_on(self, board: Board, reader: Name, id: RemarkId, queued: RemarkId) -> Bool {
  depends_on(board, @groups(reader), id, queued)
    and @groups(reader).has(queued.group)
    and board.reviews.row(queued) is not none
    and not (board.awaits_decision(queued) and @feeds.has_gone_out(reader, queued))
}

spec fn Readers.is_parked(
  self,
  board: Board,
  reader: Name,
  id: RemarkId,
  counted: Decision,
) -> Bool {
  @parked.row((reader, id)) is some(parking) and board.is_undecided_after(parking.pending, counted)
}

spec fn Readers.may_search(
  self,
  board: Board,
  reader: Name,
  id: RemarkId,
  counted: Decision,
) -> Bool {
  @lacks(board, reader, id)
    and not board.awaits_decision(id)
    and not @is_parked(board, reader, id, counted)
}

spec fn Readers.each_parked_one_waits(self, board: Board, reader: Name) -> Bool {
  every id: RemarkId {
    if @parked.row((reader, id)) is some(parking) { @waits_on(board, reader, id, parking.pending) }
  }
}

spec fn Readers.parks_with_reason(self, board: Board, reader: Name, cursors: Cursors) -> Bool {
  cursors.parking.handled <= cursors.parking.counted <= board.decided
    and @each_parked_one_waits(board, reader)
    and (every id: RemarkId {
      if @spreading.row((reader, id)) is some(parking) {
        board.remarks.row(id) is not none
          and @waits_on(board, reader, id, parking.pending)
          and board.is_undecided_after(parking.pending, cursors.parking.counted)
      }
    })
    and (every id: RemarkId, blocker: RemarkId {
      if @looped.row((reader, id)) is some(looped) and looped.blockers.has(blocker) {
        @groups(reader).has(id.group) and names(board, id, blocker)
      }
    })
    and every arrival: Arrival {
      if @deferred.row((reader, arrival)) is some(hold) {
        arrival < board.overdue
          and board.arrivals.row(arrival) is some(id)
          and @waits_on(board, reader, id, hold.blocker)
          and board.is_undecided_after(hold.blocker, cursors.parking.handled)
      }
    }
}

proof fn depends_by(
  board: Board,
  groups: [Name],
  chain: Chain,
  reply: RemarkId,
  question: RemarkId,
) {
  require joins(board, groups, chain.ids, reply, question)
  claim depends_on(board, groups, reply, question)
}

proof fn a_reply_depends_too(
  board: Board,
  groups: [Name],
  reply: RemarkId,
  named: RemarkId,
  question: RemarkId,
) {
  spec is_reply = groups.has(reply.group) and names(board, reply, named)
  claim if is_reply and (named == question or depends_on(board, groups, named, question)) {
    depends_on(board, groups, reply, question)
  }

  if is_reply {
    depends_by(board, groups, Chain { ids: [reply] }, reply, named)
    prove every chain: Chain {
      if joins(board, groups, chain.ids, named, question) {
        depends_on(board, groups, reply, question)
      }
    } by {
      depends_by(board, groups, Chain { ids: [reply] + chain.ids }, reply, question)
    }
  }
}

pub proof fn dependencies_last_as_the_board_grows(readers: Readers, was: Board, now: Board) {
  claim every reader: Name, reply: RemarkId, question: RemarkId {
    if now.extends(was) and depends_on(was, readers.groups(reader), reply, question) {
      depends_on(now, readers.groups(reader), reply, question)
    }
  }
}
