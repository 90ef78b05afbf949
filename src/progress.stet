// Why a reader's cursors and holds never lose a remark. Only claims use this.
part of readers

// Whether the reader follows this remark's group, and hasn't been given it.
pub spec fn Readers.owes(self, reader: Name, id: RemarkId) -> Bool {
  @groups(reader).has(id.group) and @feeds.position_of(reader, :remark(id)) is none
}

spec fn Readers.is_on_trail(self, reader: Name, id: RemarkId) -> Bool {
  @trails.row((reader, id)) is not none
}

// Whether a remark is held for one of its own dependencies, whose entry is still to wake it.
spec fn Readers.will_wake(
  self,
  board: Board,
  reader: Name,
  arrival: Arrival,
  woken: Position,
) -> Bool {
  @holds.row((reader, arrival)) is some(hold)
    and board.arrivals.row(arrival) is some(id)
    and board.remarks.row(id) is some(remark)
    and remark.dependencies.has(hold.blocker)
    and @groups(reader).has(hold.blocker.group)
    and (not @feeds.has_among_first(reader, hold.blocker, woken)
      or @waves.row((reader, hold.blocker)) is not none)
}

// Whether some later step will look at each remark that the reader is owed.
spec fn Readers.keeps_track(self, board: Board, reader: Name, cursors: Cursors) -> Bool {
  @waves.count_in(:under(reader)) <= cursors.woken <= @feeds.size(reader)
    and cursors.settled <= cursors.offered <= board.size
    and cursors.recheck_end <= board.size
    and (every id: RemarkId {
      @waves.row((reader, id)) is none or @feeds.has_gone_out(reader, id)
    })
    and (every arrival: Arrival {
      @holds.row((reader, arrival)) is none or arrival < board.size
    })
    and every arrival: Arrival {
      if board.arrivals.row(arrival) is some(id) and @owes(reader, id) {
        arrival >= cursors.settled
          and (arrival >= cursors.offered
            or cursors.recheck_from <= arrival < cursors.recheck_end
            or @is_on_trail(reader, id)
            or @will_wake(board, reader, arrival, cursors.woken))
      }
    }
}

spec fn Readers.is_on_course(self, board: Board, reader: Name, cursors: Cursors) -> Bool {
  @keeps_track(board, reader, cursors) and @search(board, reader, cursors).is_valid()
}

pub spec fn Readers.is_valid(self, board: Board) -> Bool {
  @feeds.is_valid() and every reader: Name { @is_on_course(board, reader, @cursors_of(reader)) }
}

// Whether this is `was` with at most one reader's holds, waves and trail changed.
spec fn Readers.differs_only_for(self, was: Readers, reader: Name) -> Bool {
  identical(self, Readers { ..was, holds: @holds, waves: @waves, trails: @trails })
    and (every other: Name {
      other == reader or @waves.count_in(:under(other)) == was.waves.count_in(:under(other))
    })
    and (every other: Name, id: RemarkId {
      other == reader or @waves.row((other, id)) == was.waves.row((other, id))
    })
    and (every other: Name, arrival: Arrival {
      other == reader or @holds.row((other, arrival)) == was.holds.row((other, arrival))
    })
    and every other: Name, id: RemarkId {
      other == reader or @trails.row((other, id)) == was.trails.row((other, id))
    }
}

// What each kind of step promises, where `found` is the entry that it returns.
spec fn Readers.took_a_step(
  self,
  cursors: Cursors,
  found: Entry?,
  was: Readers,
  was_at: Cursors,
  board: Board,
  reader: Name,
) -> Bool {
  was_valid = board.is_valid() and @feeds.is_valid() and was.is_on_course(board, reader, was_at)
  @differs_only_for(was, reader)
    and (if found is some(entry) { may_go_out(@feeds, board, reader, @groups(reader), entry) })
    and if was_valid {
      @is_on_course(board, reader, cursors)
        and @keeps_trail_of(was, reader)
        and @let_through(was, board, reader, was_at.offered, cursors.offered)
        and @has_less_work(cursors, was, was_at, board, reader, found)
        and if found is some(:gap(id)) { is_marker_due(board, @groups(reader), id) }
    }
}

pub proof fn new_readers_are_valid() {
  claim Readers.new().is_valid(Board.new())

  prove every reader: Name {
    Readers.new().search(Board.new(), reader, Cursors {}).is_valid()
  } by {
    an_idle_trail(Readers.new().search(Board.new(), reader, Cursors {}))
  }
}

// **Nothing is held without a reason.** Once a reader is caught up, they have each remark in their
// groups, unless its wait isn't over and they lack one of its own dependencies in those groups.
pub proof fn nothing_is_held_without_a_reason(
  readers: Readers,
  board: Board,
  reader: Name,
  id: RemarkId,
) {
  require board.is_valid() and readers.is_valid(board) and readers.is_caught_up(board, reader)
  claim if board.remarks.row(id) is some(remark) and readers.owes(reader, id) {
    (every arrival in 0..board.overdue { board.arrivals.row(arrival) != id })
      and any question in remark.dependencies {
        readers.groups(reader).has(question.group)
          and not readers.feeds.has_gone_out(reader, question)
      }
  }

  search = readers.search(board, reader, readers.cursors_of(reader))
  a_busy_trail(search)
  an_idle_trail(search)
}
