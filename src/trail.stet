// Sends each remark whose wait is over, and marks the gaps that it's held for.
part of readers

// A trail leads from a remark whose wait is over to one that it depends on, and so on. It's saved
// between steps, so that a long chain doesn't hold up other readers.
data Link {
  needed_by: RemarkId?,
  skipped: Arrival? = none,  // the remark's arrival, if `offer` has left it without a hold
}

data TrailCursors {
  settled: Arrival = 0,       // Each remark before this is released, deferred or passed over.
  chasing: RemarkId? = none,  // the end of the reader's trail
}

// Works on the earliest remark whose wait is over, until it has gone out or been deferred.
fn Readers.settle(edit self, board: Board, reader: Name, edit cursors: Cursors) -> Entry? {
  proved require cursors.trail.settled < board.overdue and cursors.trail.chasing is none
  claim @took_a_step(cursors, result, old self, old cursors, board, reader)
  claim cursors.news.steps_ahead == old cursors.news.steps_ahead

  if @pursue(board, reader, cursors.trail.settled, edit cursors) is some(entry) { return entry }
  if cursors.trail.chasing is none {
    prove if @is_held(board, reader, cursors.trail.settled) {
      @will_wake(board, reader, cursors.trail.settled, cursors.lanes.woken, cursors.lanes.heard)
    }

    cursors.trail.settled += 1
    cursors.news.offered = max(cursors.news.offered, cursors.trail.settled)
  }

  none
}

// Returns an overdue remark's next entry, or starts a trail from it. If it does neither, the remark
// has been deferred or isn't owed.
fn Readers.pursue(
  edit self,
  board: Board,
  reader: Name,
  arrival: Arrival,
  edit cursors: Cursors,
) -> Entry? {
  proved require cursors.trail.chasing is none
  spec was_valid = (old self).can_step(board, reader, old cursors) and arrival < board.overdue
  claim cursors.only_chased_since(old cursors)
  claim @differs_only_for(old self, reader) and identical(@waves, old @waves)
  claim @keeps_needs_of(old self, board, reader, arrival)
  claim if result is some(entry) {
    identical(self, old self)
      and cursors == old cursors
      and entry is not :gap(_)
      and may_go_out(@feeds, board, reader, @groups(reader), entry)
  }

  claim if was_valid {
    @is_on_course(board, reader, cursors)
      and @keeps_trail_of(old self, board, reader)
      and if result is some(entry) { is_called_for(board, @subscription(reader), entry.id()) }
  }

  claim if board.is_valid()
      and result is none
      and cursors.trail.chasing is none
      and board.arrivals.row(arrival) is some(id)
      and @wants(reader, id, arrival) {
    @deferred.row((reader, arrival)) is not none and @is_held(board, reader, arrival)
  }

  claim if was_valid and result is none {
    was_due = (old @deferred).row((reader, arrival)) is some(hold)
      and not board.is_undecided_after(hold.blocker, cursors.parking.counted)
    @work_before(board, reader, cursors.parking.counted, board.size)
        + (if was_due
            or @dropped_need(old self, reader, arrival)
            or cursors.trail.chasing is not none {
              1
            } else {
              0
            })
      <= (old self).work_before(board, reader, cursors.parking.counted, board.size)
  }

  spec was = @search(board, reader, cursors)
  proof an_idle_trail(was)
  id = board.id_at(arrival)
  proof a_remark_calls_for_itself(board, @subscription(reader), arrival)
  proof questions_are_called_for(board, @subscription(reader), id)
  is_finished = not is_owed(@feeds, reader, @groups(reader), id)
  if is_finished {
    @parked.remove((reader, id))
    @looped.remove((reader, id))
  }

  if is_finished or @is_left_out(reader, id, arrival) {
    @holds.remove((reader, arrival))
    @needed.remove((reader, arrival))
    @deferred.remove((reader, arrival))
    proof savings_add_up(old self, self, board, reader, cursors.parking.counted, board.size)
    return none
  }

  blocker = match @readiness(board, reader, id) {
    :ready(entry) => return entry
    :held(first) => first
  }

  if @parked_for(board, reader, id, cursors.parking.counted) is some(pending) {
    @hold(board, reader, arrival, blocker)
    @deferred.put((reader, arrival), Hold { blocker: pending })
    proof on_course_part_by_part(self, board, reader, cursors, given: was_valid)
  } else {
    @trails.put((reader, id), Link { needed_by: none })
    cursors.trail.chasing = id
    proof on_course_part_by_part(self, board, reader, cursors, given: was_valid)
    prove if was.is_valid() and arrival < board.overdue {
      @search(board, reader, cursors).is_valid()
    } by {
      a_trail_grows(was, @search(board, reader, cursors))
    }
  }

  proof savings_add_up(old self, self, board, reader, cursors.parking.counted, board.size)
  none
}

// A remark whose wait is over goes out after all that it depends on, directly or not. Those that
// have arrived go out themselves, and those that haven't get markers. If they form a loop, no order
// would do, so one of them gets a marker too. If one is pending, the trail is parked instead.
//
// This is one step of that search, at `id`, which is the end of the trail.
fn Readers.chase(
  edit self,
  board: Board,
  reader: Name,
  id: RemarkId,
  edit cursors: Cursors,
) -> Entry? {
  proved require cursors.trail.chasing == id
  claim @took_a_step(cursors, result, old self, old cursors, board, reader)
  claim cursors.only_chased_since(old cursors)

  spec was = @search(board, reader, cursors)
  proof a_busy_trail(was)
  proof questions_are_called_for(board, @subscription(reader), id)
  groups = @groups(reader)
  if not is_owed(@feeds, reader, groups, id) {
    _ = @backtrack(reader, id, edit cursors)
    proof savings_add_up(old self, self, board, reader, cursors.parking.counted, board.size)
    proof a_trail_shrinks(was, @search(board, reader, cursors), id)
    prove if (old self).keeps_track(board, reader, old cursors) {
      @keeps_track(board, reader, cursors)
    }

    prove if (old self).parks_with_reason(board, reader, old cursors) {
      @parks_with_reason(board, reader, cursors)
    }

    prove @keeps_trail_of(old self, board, reader)
    return none
  }

  var blocker = match @readiness(board, reader, id) {
    :ready(entry) => return entry
    :held(first) => first
  }

  // Probing reads the dependencies again and searches each loop twice, which is wasted if nothing
  // can be parked. An empty queue doesn't show that, since parking outlasts a decision.
  if board.has_ever_queued() {
    blocker = try @probe(board, reader, id, blocker, edit cursors)
  }

  prove if board.is_valid() { @may_search(board, reader, blocker, cursors.parking.counted) }
  proof a_trail_calls_for_a_gap(was, blocker)
  if not board.remarks.has(blocker) or @trails.has((reader, blocker)) { return :gap(blocker) }
  @trails.put((reader, blocker), Link { needed_by: id })
  proof a_link_is_progress(old self, self, board, reader, cursors.parking.counted, blocker)
  cursors.trail.chasing = blocker
  proof a_trail_grows(was, @search(board, reader, cursors))
  none
}

fn Readers.backtrack(edit self, reader: Name, id: RemarkId, edit cursors: Cursors) -> Link {
  link = @trails.get((reader, id)) else panic("the remark that's being chased is on the trail")
  @trails.remove((reader, id))
  cursors.trail.chasing = link.needed_by
  link
}
