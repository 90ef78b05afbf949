// Why a reader's cursors and holds never lose a remark. Only claims use this.
part of readers

// Whether the reader follows this remark's group, and hasn't been given it.
pub spec fn Readers.owes(self, reader: Name, id: RemarkId) -> Bool {
  @groups(reader).has(id.group) and @feeds.position_of(reader, :remark(id)) is none
}

// Whether the remark is in a group's backlog, or among its earlier remarks.
spec fn Subscription.is_old(self, group: Name, arrival: Arrival) -> Bool {
  opaque
  match @starts.get(group) {
    some(start) => arrival < start
    none => @earlier.get(group) is some(its) and its.arrivals.start <= arrival < its.arrivals.end
  }
}

spec fn Readers.leaves_out(self, reader: Name, id: RemarkId, arrival: Arrival) -> Bool {
  @subscription(reader).is_old(id.group, arrival) and @needed.row((reader, arrival)) is none
}

// Whether the reader is owed this remark. A backlog or earlier one also has to have been sent for.
spec fn Readers.wants(self, reader: Name, id: RemarkId, arrival: Arrival) -> Bool {
  @owes(reader, id) and not @leaves_out(reader, id, arrival)
}

// Whether this is an unsent backlog or earlier remark that nothing has sent for.
spec fn Readers.overlooks(self, board: Board, reader: Name, id: RemarkId) -> Bool {
  @owes(reader, id) and any arrival: Arrival {
    board.arrivals.row(arrival) == id and @leaves_out(reader, id, arrival)
  }
}

spec fn Readers.is_on_trail(self, reader: Name, id: RemarkId) -> Bool {
  @trails.row((reader, id)) is not none
}

// Whether a remark is held for one of its own dependencies that the reader lacks.
spec fn Readers.is_held(self, board: Board, reader: Name, arrival: Arrival) -> Bool {
  @holds.row((reader, arrival)) is some(hold)
    and board.arrivals.row(arrival) is some(id)
    and names(board, id, hold.blocker)
    and @lacks(board, reader, hold.blocker)
    and not @overlooks(board, reader, hold.blocker)
}

// Whether a remark is held for one of its own dependencies, whose entry or rejection is still to
// wake it.
spec fn Readers.will_wake(
  self,
  board: Board,
  reader: Name,
  arrival: Arrival,
  woken: Position,
  heard: Decision,
) -> Bool {
  @holds.row((reader, arrival)) is some(hold)
    and board.arrivals.row(arrival) is some(id)
    and board.remarks.row(id) is some(remark)
    and remark.dependencies.has(hold.blocker)
    and @groups(reader).has(hold.blocker.group)
    and not @overlooks(board, reader, hold.blocker)
    and (not (@feeds.has_among_first(reader, hold.blocker, woken)
        or board.is_rejected_among_first(hold.blocker, heard))
      or @waves.row((reader, hold.blocker)) is not none)
}

// Whether some later step will look at each remark that the reader wants.
spec fn Readers.keeps_track(self, board: Board, reader: Name, cursors: Cursors) -> Bool {
  @waves.count_in(:under(reader)) <= cursors.lanes.woken + cursors.lanes.heard
    and cursors.lanes.woken <= @feeds.size(reader)
    and cursors.lanes.heard <= board.decided
    and cursors.trail.settled <= cursors.news.offered <= board.size
    and cursors.trail.settled <= board.overdue
    and cursors.joining.changed_at <= board.size
    and (if cursors.glances.suspect is some(arrival) { arrival < board.size })
    and (every id: RemarkId {
      @waves.row((reader, id)) is none or @feeds.has_gone_out(reader, id) or board.was_rejected(id)
    })
    and (every id: RemarkId {
      if @trails.row((reader, id))?.skipped is some(arrival) { board.arrivals.row(arrival) == id }
    })
    and (every arrival: Arrival {
      @holds.row((reader, arrival)) is none or arrival < board.size
    })
    and every arrival: Arrival {
      if board.arrivals.row(arrival) is some(id)
          and @wants(reader, id, arrival)
          and @needed.row((reader, arrival)) is not some(:queued(_)) {
        (arrival >= cursors.trail.settled
            or @deferred.row((reader, arrival)) is not none
            or @needed.row((reader, arrival)) is some(:unsettled))
          and (arrival >= cursors.news.offered
            or cursors.joining.swept <= arrival < cursors.joining.changed_at
            or @trails.row((reader, id))?.skipped == arrival
            or @will_wake(board, reader, arrival, cursors.lanes.woken, cursors.lanes.heard))
      }
    }
}

// Whether `sweep_board` has yet to reach each of a joined group's earlier remarks that's left out.
spec fn Readers.will_bring_the_rest(self, board: Board, reader: Name, cursors: Cursors) -> Bool {
  every arrival: Arrival {
    if board.arrivals.row(arrival) is some(id)
        and @owes(reader, id)
        and @leaves_out(reader, id, arrival)
        and arrival >= @start(reader, id.group) {
      cursors.joining.swept <= arrival < cursors.joining.changed_at
    }
  }
}

spec fn Readers.is_on_course(self, board: Board, reader: Name, cursors: Cursors) -> Bool {
  @keeps_track(board, reader, cursors)
    and @will_bring_the_rest(board, reader, cursors)
    and @search(board, reader, cursors).is_valid()
    and @parks_with_reason(board, reader, cursors)
    and @fetches_with_reason(board, reader)
}

// `is_on_course` is often too much for the prover in one search. Calling this has it prove the
// parts one at a time. They depend on what the step has just done, so each such step needs its own
// call.
proof fn on_course_part_by_part(
  readers: Readers,
  board: Board,
  reader: Name,
  cursors: Cursors,
  given: Bool,
) {
  require if given { readers.keeps_track(board, reader, cursors) }
  require if given { readers.will_bring_the_rest(board, reader, cursors) }
  require if given { readers.parks_with_reason(board, reader, cursors) }
  require if given { readers.fetches_with_reason(board, reader) }
  claim if given and readers.search(board, reader, cursors).is_valid() {
    readers.is_on_course(board, reader, cursors)
  }
}

pub spec fn Readers.is_valid(self, board: Board) -> Bool {
  @feeds.is_valid() and every reader: Name { @is_on_course(board, reader, @cursors_of(reader)) }
}

// Whether this is `was` with at most one reader's holds, waves, trail, parking and needs changed.
spec fn Readers.differs_only_for(self, was: Readers, reader: Name) -> Bool {
  identical(@feeds, was.feeds)
    and identical(@subscriptions, was.subscriptions)
    and identical(@cursors, was.cursors)
    and every other: Name { other == reader or @has_same_rows(was, other) }
}

spec fn Readers.has_same_rows(self, was: Readers, reader: Name) -> Bool {
  @waves.count_in(:under(reader)) == was.waves.count_in(:under(reader))
    and (every id: RemarkId {
      @waves.row((reader, id)) == was.waves.row((reader, id))
        and @trails.row((reader, id)) == was.trails.row((reader, id))
        and @parked.row((reader, id)) == was.parked.row((reader, id))
        and @looped.row((reader, id)) == was.looped.row((reader, id))
        and @spreading.row((reader, id)) == was.spreading.row((reader, id))
    })
    and every arrival: Arrival {
      @holds.row((reader, arrival)) == was.holds.row((reader, arrival))
        and @deferred.row((reader, arrival)) == was.deferred.row((reader, arrival))
        and @needed.row((reader, arrival)) == was.needed.row((reader, arrival))
    }
}

proof fn others_stay_on_course(was: Readers, now: Readers, board: Board, reader: Name) {
  require identical(now.feeds, was.feeds),
    every other: Name {
      other == reader
        or (identical(now.subscription(other), was.subscription(other))
          and now.cursors_of(other) == was.cursors_of(other)
          and now.has_same_rows(was, other))
    }

  claim if was.is_valid(board) and now.is_on_course(board, reader, now.cursors_of(reader)) {
    now.is_valid(board)
  }

  other_trails_last(was, now, board, reader)
}

// `stepped` is what a step left, and `now` is that with the step's cursors saved.
proof fn a_step_is_saved(was: Readers, stepped: Readers, now: Readers, board: Board, reader: Name) {
  require identical(now, Readers { ..stepped, cursors: now.cursors })
  require now.cursors.differs_only_at(stepped.cursors, reader),
    stepped.differs_only_for(was, reader)

  spec cursors = now.cursors_of(reader)
  claim if was.is_valid(board) and stepped.is_on_course(board, reader, cursors) {
    now.is_valid(board)
  }

  claim now.work_at(board, reader, cursors) <= stepped.work_at(board, reader, cursors)

  savings_add_up(stepped, now, board, reader, cursors.parking.counted, board.size)
  others_stay_on_course(was, now, board, reader)
}

spec fn Readers.has_steps(self, board: Board, reader: Name) -> Bool {
  cursors = @cursors_of(reader)
  cursors.news.offered < board.size
    or cursors.joining.is_sweeping()
    or @has_older_steps(board, reader, cursors)
}

spec fn Readers.has_older_steps(self, board: Board, reader: Name, cursors: Cursors) -> Bool {
  cursors.lanes.woken < @feeds.size(reader)
    or cursors.lanes.heard < board.decided
    or cursors.is_behind(board)
    or (any id: RemarkId { @waves.row((reader, id)) is not none })
    or (any id: RemarkId { @spreading.row((reader, id)) is not none })
    or any arrival: Arrival {
      @needed.row((reader, arrival)) is some(:queued(_) | :unsettled)
    }
}

spec fn Readers.can_step(self, board: Board, reader: Name, cursors: Cursors) -> Bool {
  board.is_valid() and @feeds.is_valid() and @is_on_course(board, reader, cursors)
}

// What part of a step promises, if it leaves the cursors alone.
spec fn Readers.stayed_on_course(
  self,
  was: Readers,
  board: Board,
  reader: Name,
  cursors: Cursors,
) -> Bool {
  @differs_only_for(was, reader)
    and if was.can_step(board, reader, cursors) {
      @is_on_course(board, reader, cursors)
        and @keeps_trail_of(was, board, reader)
        and @work_at(board, reader, cursors) <= was.work_at(board, reader, cursors)
    }
}

proof fn sending_for_is_safe(
  was: Readers,
  now: Readers,
  board: Board,
  reader: Name,
  arrival: Arrival,
  cursors: Cursors,
) {
  require identical(now, Readers { ..was, needed: now.needed })
  require now.needed.differs_only_at(was.needed, (reader, arrival))
  require match was.needed.row((reader, arrival)) {
    some(need) => now.needed.row((reader, arrival)) == need
    none => now.needed.row((reader, arrival)) is some(:queued(_))
  }

  spec is_due = board.arrivals.row(arrival) is some(id)
    and was.owes(reader, id)
    and is_called_for(board, was.subscription(reader), id)
  claim if is_due { now.stayed_on_course(was, board, reader, cursors) }

  if is_due and was.can_step(board, reader, cursors) {
    prove every id: RemarkId {
      was.overlooks(board, reader, id) or not now.overlooks(board, reader, id)
    }

    on_course_part_by_part(now, board, reader, cursors, given: true)
    prove now.keeps_trail_of(was, board, reader)
  }

  savings_add_up(was, now, board, reader, cursors.parking.counted, board.size)
}

// What each kind of step promises, where `found` is the entry that it returns.
spec fn Readers.took_a_step(
  self,
  cursors: Cursors,
  found: Entry?,
  was: Readers,
  was_at: Cursors,
  board: Board,
  reader: Name,
) -> Bool {
  was_valid = board.is_valid() and @feeds.is_valid() and was.is_on_course(board, reader, was_at)
  @differs_only_for(was, reader)
    and (if found is some(entry) { may_go_out(@feeds, board, reader, @groups(reader), entry) })
    and if was_valid {
      @is_on_course(board, reader, cursors)
        and @keeps_trail_of(was, board, reader)
        and @let_through(was, board, reader, was_at.news.offered, cursors.news.offered)
        and @has_less_work(cursors, was, was_at, board, reader, found)
        and (if found is some(entry) { is_called_for(board, @subscription(reader), entry.id()) })
        and if found is some(:gap(id)) {
          is_gap_due(board, @groups(reader), id) and not board.awaits_decision(id)
        }
    }
}

pub proof fn new_readers_are_valid() {
  claim Readers.new().is_valid(Board.new())

  prove every reader: Name {
    Readers.new().search(Board.new(), reader, Cursors {}).is_valid()
  } by {
    an_idle_trail(Readers.new().search(Board.new(), reader, Cursors {}))
  }
}

// **Nothing is held without a reason.** Once a reader is caught up, they have each remark in their
// groups that isn't backlog, unless they lack one of its own dependencies in those groups that
// wasn't rejected. If that one is backlog it has been sent for, and the same goes for it. If a
// remark's wait is over, it also depends on a pending remark whose GAP they don't have.
pub proof fn nothing_is_held_without_a_reason(
  readers: Readers,
  board: Board,
  reader: Name,
  arrival: Arrival,
) {
  require board.is_valid() and readers.is_valid(board) and readers.is_caught_up(board, reader)
  claim if board.arrivals.row(arrival) is some(id)
      and readers.owes(reader, id)
      and (arrival >= (readers.subscription(reader).starts.get(id.group) else 0)
        or not readers.overlooks(board, reader, id)) {
    (any question: RemarkId {
      names(board, id, question)
        and readers.lacks(board, reader, question)
        and not readers.overlooks(board, reader, question)
    })
      and (arrival >= board.overdue or any pending: RemarkId {
        board.awaits_decision(pending) and readers.waits_on(board, reader, id, pending)
      })
  }

  search = readers.search(board, reader, readers.cursors_of(reader))
  an_idle_trail(search)
}
