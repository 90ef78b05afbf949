// Why a backlog remark is only sent if one outside the backlog depends on it. Only claims use this.
part of readers

// Whether `id` is a remark in the reader's groups that isn't backlog, or such a one depends on it.
pub spec fn is_called_for(board: Board, subscription: Subscription, id: RemarkId) -> Bool {
  opaque
  any arrival: Arrival { calls_for(board, subscription, arrival, id) }
}

spec fn calls_for(
  board: Board,
  subscription: Subscription,
  arrival: Arrival,
  id: RemarkId,
) -> Bool {
  board.arrivals.row(arrival) is some(reply)
    and subscription.groups.has(reply.group)
    and arrival >= (subscription.starts.get(reply.group) else 0)
    and (reply == id or depends_on(board, subscription.groups, reply, id))
}

pub spec fn Readers.new_entries_are_called_for(
  self,
  was: Readers,
  board: Board,
  reader: Name,
) -> Bool {
  every position: Position {
    if was.feeds.entries.row((reader, position)) is none
        and @feeds.entries.row((reader, position)) is some(entry) {
      is_called_for(board, @subscription(reader), entry.id())
    }
  }
}

spec fn Readers.fetches_with_reason(self, board: Board, reader: Name) -> Bool {
  (every group: Name, arrival: Arrival {
    if @subscription(reader).is_old(group, arrival) { arrival < board.size }
  })
    and (every id: RemarkId {
      if @is_on_trail(reader, id) { is_called_for(board, @subscription(reader), id) }
    })
    and every arrival: Arrival {
      if @needed.row((reader, arrival)) is some(need) {
        board.arrivals.row(arrival) is some(id)
          and is_called_for(board, @subscription(reader), id)
          and (need is not :unsettled or arrival < board.overdue)
      }
    }
}

// Whether the only changes to the reader's needs are that remarks have been queued, or that the one
// at `arrival` has been dropped because it isn't owed.
spec fn Readers.keeps_needs_of(
  self,
  was: Readers,
  board: Board,
  reader: Name,
  arrival: Arrival,
) -> Bool {
  every each: Arrival {
    need = @needed.row((reader, each))
    need == was.needed.row((reader, each))
      or (need is some(:queued(_)) and was.needed.row((reader, each)) is none)
      or (need is none
        and each == arrival
        and board.arrivals.row(arrival) is some(id)
        and not @owes(reader, id))
  }
}

// Whether a remark that was still to be fetched or settled has been dropped.
spec fn Readers.dropped_need(self, was: Readers, reader: Name, arrival: Arrival) -> Bool {
  was.needed.row((reader, arrival)) is some(:queued(_) | :unsettled)
    and @needed.row((reader, arrival)) is none
}

proof fn a_remark_calls_for_itself(board: Board, subscription: Subscription, arrival: Arrival) {
  claim if board.arrivals.row(arrival) is some(id) and calls_for(board, subscription, arrival, id) {
    is_called_for(board, subscription, id)
  }
}

proof fn questions_are_called_for(board: Board, subscription: Subscription, reply: RemarkId) {
  claim every question: RemarkId {
    if is_called_for(board, subscription, reply)
        and subscription.groups.has(reply.group)
        and names(board, reply, question) {
      is_called_for(board, subscription, question)
    }
  }

  prove every question: RemarkId, arrival: Arrival {
    if calls_for(board, subscription, arrival, reply)
        and subscription.groups.has(reply.group)
        and names(board, reply, question) {
      calls_for(board, subscription, arrival, question)
    }
  } by {
    if board.arrivals.row(arrival) is some(first) {
      a_chain_goes_on(board, subscription.groups, first, reply, question)
    }
  }
}

proof fn a_chain_goes_on(
  board: Board,
  groups: [Name],
  first: RemarkId,
  last: RemarkId,
  question: RemarkId,
) {
  require groups.has(last.group) and names(board, last, question)
  claim if first == last or depends_on(board, groups, first, last) {
    depends_on(board, groups, first, question)
  }

  depends_by(board, groups, Chain { ids: [last] }, last, question)
  prove every chain: Chain {
    if joins(board, groups, chain.ids, first, last) { depends_on(board, groups, first, question) }
  } by {
    depends_by(board, groups, Chain { ids: chain.ids + [last] }, first, question)
  }
}

pub proof fn needs_last_as_the_board_grows(readers: Readers, was: Board, now: Board) {
  claim every reader: Name, id: RemarkId {
    if now.extends(was) and is_called_for(was, readers.subscription(reader), id) {
      is_called_for(now, readers.subscription(reader), id)
    }
  }
}
