// Why a reader catches up: each step lowers a count of the work that's left. Only claims use this.
part of readers

// How many more steps it can take to catch this reader up, if nothing else happens.
pub spec fn Readers.work_left(self, board: Board, reader: Name) -> Int {
  @work_at(board, reader, @cursors_of(reader))
}

spec fn Readers.work_at(self, board: Board, reader: Name, cursors: Cursors) -> Int {
  @work_before(board, reader, board.size)
    + max(board.size - cursors.offered, 0)
    + max(board.overdue - cursors.settled, 0)
    + max(cursors.recheck_end - cursors.recheck_from, 0)
    + 2 * max(@feeds.size(reader) - cursors.woken, 0)
    + @waves.count_in(:under(reader))
}

spec fn Readers.work_before(self, board: Board, reader: Name, end: Arrival) -> Int {
  claim 0 <= result <= 134 * end

  if end == 0 {
    0
  } else {
    @work_before(board, reader, end - 1) + @work_for(board, reader, end - 1)
  }
}

// A remark can go on the trail, go out, join a wave, leave it, and leave the trail. Each dependency
// can get a marker, join a wave, leave it, and wake the remark.
spec fn Readers.work_for(self, board: Board, reader: Name, arrival: Arrival) -> Int {
  claim 0 <= result <= 134

  id = board.arrivals.row(arrival) else return 0
  remark = board.remarks.row(id) else return 0
  own = match (@owes(reader, id), @is_on_trail(reader, id)) {
    (true, false) => 5
    (true, true) => 4
    (false, true) => 1
    (false, false) => 0
  }

  is_stale = @holds.row((reader, arrival)) is some(hold)
    and (@feeds.has_gone_out(reader, hold.blocker) or not remark.dependencies.has(hold.blocker))
  own + 4 * count_missing(@feeds, reader, remark.dependencies) + if is_stale { 1 } else { 0 }
}

spec fn count_missing(all: Feeds, reader: Name, ids: [RemarkId]) -> Int {
  claim 0 <= result <= ids.size

  ids.count(id => not all.has_gone_out(reader, id))
}

// Whether a step that left these cursors has done some work, unless it only found an entry.
spec fn Readers.has_less_work(
  self,
  cursors: Cursors,
  was: Readers,
  was_at: Cursors,
  board: Board,
  reader: Name,
  found: Entry?,
) -> Bool {
  @work_at(board, reader, cursors) + (if found is none { 1 } else { 0 })
    <= was.work_at(board, reader, was_at)
}

// **The work is bounded,** by the size of the board and of the feed.
pub proof fn work_is_bounded(readers: Readers, board: Board, reader: Name) {
  require board.is_valid(), readers.is_valid(board)
  claim 0 <= readers.work_left(board, reader) <= 137 * board.size + 2 * readers.feeds.size(reader)
}

// If no remark's work has grown, the total has fallen by as much as any one's has.
proof fn savings_add_up(was: Readers, now: Readers, board: Board, reader: Name, end: Arrival) {
  spec none_grew = every arrival in 0..end {
    now.work_for(board, reader, arrival) <= was.work_for(board, reader, arrival)
  }

  spec saving = was.work_before(board, reader, end) - now.work_before(board, reader, end)
  claim if none_grew { saving >= 0 }
  claim if none_grew {
    every arrival in 0..end {
      saving >= was.work_for(board, reader, arrival) - now.work_for(board, reader, arrival)
    }
  }

  if end > 0 { savings_add_up(was, now, board, reader, end - 1) }
}

proof fn fewer_are_missing(was: Feeds, now: Feeds, reader: Name, ids: [RemarkId]) {
  require every id: RemarkId {
    if was.has_gone_out(reader, id) { now.has_gone_out(reader, id) }
  }

  claim count_missing(now, reader, ids) <= count_missing(was, reader, ids)
  claim every id in ids {
    if now.has_gone_out(reader, id) and not was.has_gone_out(reader, id) {
      count_missing(now, reader, ids) < count_missing(was, reader, ids)
    }
  }

  if not ids.is_empty() { fewer_are_missing(was, now, reader, ids[..ids.size - 1]) }
}

proof fn a_line_is_progress(was: Readers, now: Readers, board: Board, reader: Name, entry: Entry) {
  require board.is_valid(), identical(now, Readers { ..was, feeds: now.feeds })
  require now.feeds.extends(was.feeds, reader), now.feeds.size(reader) == was.feeds.size(reader) + 1
  require was.feeds.position_of(reader, entry) is none,
    now.feeds.position_of(reader, entry) is not none
  require match entry {
    :remark(id) => was.owes(reader, id) and board.remarks.row(id) is not none
    :gap(id) | :removed(id) =>
      not was.feeds.has_gone_out(reader, id) and is_marker_due(board, was.groups(reader), id)
  }

  claim now.work_left(board, reader) < was.work_left(board, reader)

  prove every arrival in 0..board.size {
    now.work_for(board, reader, arrival) <= was.work_for(board, reader, arrival)
      and if board.arrivals.row(arrival) is some(id)
          and (entry == :remark(id) or (entry is :gap(missing) and names(board, id, missing))) {
            now.work_for(board, reader, arrival) + 3 <= was.work_for(board, reader, arrival)
          }
  } by {
    if board.arrivals.row(arrival) is some(id) and board.remarks.row(id) is some(remark) {
      fewer_are_missing(was.feeds, now.feeds, reader, remark.dependencies)
    }
  }

  savings_add_up(was, now, board, reader, board.size)
  if entry is :gap(missing) {
    prove any id: RemarkId { names(board, id, missing) }
  }
}
