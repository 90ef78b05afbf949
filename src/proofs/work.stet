// Why a reader catches up: each step lowers a count of the work that's left. Only claims use this.
part of readers

// How many more steps it can take to catch this reader up, if nothing else happens.
pub spec fn Readers.work_left(self, board: Board, reader: Name) -> Int {
  @work_at(board, reader, @cursors_of(reader))
}

spec fn Readers.work_at(self, board: Board, reader: Name, cursors: Cursors) -> Int {
  @work_before(board, reader, cursors.parking.counted, board.size)
    + max(board.size - cursors.news.offered, 0)
    + max(board.size - cursors.news.previewed, 0)
    + max(board.overdue - cursors.trail.settled, 0)
    + max(cursors.joining.changed_at - cursors.joining.swept, 0)
    + max(cursors.joining.changed_at - cursors.joining.holds_updated, 0)
    + max(cursors.joining.changed_at - cursors.joining.finished, 0)
    + 2 * max(@feeds.size(reader) - cursors.lanes.woken, 0)
    + @waves.count_in(:under(reader))
    + 2 * max(board.decided - cursors.lanes.heard, 0)
    + max(board.decided - cursors.parking.handled, 0)
    + if cursors.parking.counted < board.decided { 7 * board.size + 1 } else { 0 }
}

spec fn Readers.work_before(
  self,
  board: Board,
  reader: Name,
  counted: Decision,
  end: Arrival,
) -> Int {
  claim 0 <= result <= 142 * end

  if end == 0 {
    0
  } else {
    @work_before(board, reader, counted, end - 1) + @work_for(board, reader, counted, end - 1)
  }
}

// A remark can be fetched, be searched, be taken up again, go out, join a wave and leave it. Each
// dependency can get a marker, join a wave, leave it, and wake the remark.
spec fn Readers.work_for(
  self,
  board: Board,
  reader: Name,
  counted: Decision,
  arrival: Arrival,
) -> Int {
  claim 0 <= result <= 142

  id = board.arrivals.row(arrival) else return 0
  remark = board.remarks.row(id) else return 0
  is_due = @deferred.row((reader, arrival)) is some(hold)
    and not board.is_undecided_after(hold.blocker, counted)
  fetching = match @needed.row((reader, arrival)) {
    none => if @owes(reader, id) { 2 } else { 0 }
    some(:queued(_)) => 2
    some(:unsettled) => 1
    some(:held) => 0
  }

  own = @search_work(board, reader, counted, id)
    + fetching
    + (if is_due { 1 } else { 0 })
    + if @owes(reader, id) { 3 } else { 0 }
  is_stale = @holds.row((reader, arrival)) is some(hold)
    and (@feeds.has_gone_out(reader, hold.blocker)
      or board.was_rejected(hold.blocker)
      or not remark.dependencies.has(hold.blocker))
  own + 4 * count_missing(@feeds, reader, remark.dependencies) + if is_stale { 1 } else { 0 }
}

// A remark can go on the trail and leave it, twice if it's looped, and then spread its parking.
spec fn Readers.search_work(
  self,
  board: Board,
  reader: Name,
  counted: Decision,
  id: RemarkId,
) -> Int {
  is_looped = @looped.row((reader, id)) is not none
  searching = if @is_on_trail(reader, id) {
    if is_looped { 3 } else { 5 }
  } else if @owes(reader, id) and not @is_parked(board, reader, id, counted) {
    if is_looped { 4 } else { 6 }
  } else {
    if is_looped { 2 } else { 0 }
  }

  searching + if @spreading.row((reader, id)) is none { 0 } else { 1 }
}

spec fn count_missing(all: Feeds, reader: Name, ids: [RemarkId]) -> Int {
  claim 0 <= result <= ids.size

  ids.count(id => not all.has_gone_out(reader, id))
}

// Whether a step that left these cursors has done some work, unless it only found an entry.
spec fn Readers.has_less_work(
  self,
  cursors: Cursors,
  was: Readers,
  was_at: Cursors,
  board: Board,
  reader: Name,
  found: Entry?,
) -> Bool {
  @work_at(board, reader, cursors) + (if found is none { 1 } else { 0 })
    <= was.work_at(board, reader, was_at)
}

// **The work is bounded,** by the sizes of the board and the feed, and the number of decisions.
pub proof fn work_is_bounded(readers: Readers, board: Board, reader: Name) {
  require board.is_valid(), readers.is_valid(board)
  claim 0
    <= readers.work_left(board, reader)
    <= 155 * board.size + 4 * board.decided + 2 * readers.feeds.size(reader)
}

// If no remark's work has grown, the total has fallen by as much as any one's has. That takes
// induction, so each step that changes a table has to call this.
proof fn savings_add_up(
  was: Readers,
  now: Readers,
  board: Board,
  reader: Name,
  counted: Decision,
  end: Arrival,
) {
  spec none_grew = every arrival in 0..end {
    now.work_for(board, reader, counted, arrival) <= was.work_for(board, reader, counted, arrival)
  }

  spec saving =
    was.work_before(board, reader, counted, end) - now.work_before(board, reader, counted, end)
  claim if none_grew { saving >= 0 }
  claim if none_grew {
    every arrival in 0..end {
      saving
        >= was.work_for(board, reader, counted, arrival)
          - now.work_for(board, reader, counted, arrival)
    }
  }

  if end > 0 { savings_add_up(was, now, board, reader, counted, end - 1) }
}

// When more decisions count, each remark may have to be searched and taken up again.
proof fn decisions_add_little(
  readers: Readers,
  board: Board,
  reader: Name,
  counted: Decision,
  end: Arrival,
) {
  claim readers.work_before(board, reader, board.decided, end)
    <= readers.work_before(board, reader, counted, end) + 7 * end

  if end > 0 {
    decisions_add_little(readers, board, reader, counted, end - 1)
  }
}

proof fn fewer_are_missing(was: Feeds, now: Feeds, reader: Name, ids: [RemarkId]) {
  require every id: RemarkId {
    if was.has_gone_out(reader, id) { now.has_gone_out(reader, id) }
  }

  claim count_missing(now, reader, ids) <= count_missing(was, reader, ids)
  claim every id in ids {
    if now.has_gone_out(reader, id) and not was.has_gone_out(reader, id) {
      count_missing(now, reader, ids) < count_missing(was, reader, ids)
    }
  }

  if not ids.is_empty() { fewer_are_missing(was, now, reader, ids[..ids.size - 1]) }
}

proof fn a_link_is_progress(
  was: Readers,
  now: Readers,
  board: Board,
  reader: Name,
  counted: Decision,
  id: RemarkId,
) {
  require identical(now, Readers { ..was, trails: now.trails }),
    now.trails.differs_only_at(was.trails, (reader, id))
  require now.is_on_trail(reader, id),
    not was.is_on_trail(reader, id),
    board.remarks.row(id) is not none
  claim if board.is_valid() and was.may_search(board, reader, id, counted) {
    now.work_before(board, reader, counted, board.size)
      < was.work_before(board, reader, counted, board.size)
  }

  savings_add_up(was, now, board, reader, counted, board.size)
}

proof fn a_line_is_progress(was: Readers, now: Readers, board: Board, reader: Name, entry: Entry) {
  require board.is_valid(), identical(now, Readers { ..was, feeds: now.feeds })
  require now.feeds.extends(was.feeds, reader), now.feeds.size(reader) == was.feeds.size(reader) + 1
  require was.feeds.position_of(reader, entry) is none,
    now.feeds.position_of(reader, entry) is not none
  require match entry {
    :remark(id) => was.owes(reader, id) and board.remarks.row(id) is not none
    :removed(id) => not was.feeds.has_gone_out(reader, id)
      and any reply: RemarkId { names(board, reply, id) }
    :gap(id) => not was.feeds.has_gone_out(reader, id) and is_gap_due(board, was.groups(reader), id)
  }

  claim now.work_left(board, reader) < was.work_left(board, reader)

  counted = was.cursors_of(reader).parking.counted
  prove every arrival in 0..board.size {
    now.work_for(board, reader, counted, arrival) <= was.work_for(board, reader, counted, arrival)
      and if board.arrivals.row(arrival) is some(id)
          and (entry == :remark(id)
            or (entry is :gap(missing) | :removed(missing) and names(board, id, missing))) {
              now.work_for(board, reader, counted, arrival) + 3
                <= was.work_for(board, reader, counted, arrival)
            }
  } by {
    if board.arrivals.row(arrival) is some(id) and board.remarks.row(id) is some(remark) {
      fewer_are_missing(was.feeds, now.feeds, reader, remark.dependencies)
    }
  }

  savings_add_up(was, now, board, reader, counted, board.size)
  if entry is :gap(missing) {
    prove any id: RemarkId { names(board, id, missing) }
  }
}
