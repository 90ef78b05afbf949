// Changes a reader's groups, and then goes back over older remarks without holding up a
// conversation.
//
// A joined group's earlier remarks are left out like a backlog, so a reply fetches just those that
// it needs. Three passes follow a change. `update_holds` goes at once, since a held conversation
// may now be free. When there's nothing else to do, `finish_begun_groups` and then `sweep_board`
// bring the rest of the earlier remarks.
part of readers

// How many holds one step may go through.
const max_holds_per_step = 8

// The end of a sweep takes turns with new remarks. So few can't delay today's discussion, and a
// small board is then read in the order that it was written.
const short_sweep = 8

// Each pass has a cursor, which runs up to `changed_at`.
data JoiningCursors {
  changed_at: Arrival = 0,  // the board's size when the groups last changed
  holds_updated: Arrival = 0,
  finished: Arrival = 0,
  swept: Arrival = 0,
}

fn JoiningCursors.is_updating_holds(self) -> Bool { @holds_updated < @changed_at }

fn JoiningCursors.is_sweeping(self) -> Bool { @swept < @changed_at }

fn JoiningCursors.is_nearly_swept(self) -> Bool { 0 < @changed_at - @swept <= short_sweep }

// ## Changing groups

// Does nothing unless `wanted` is newer than the reader's subscription.
pub fn Readers.follow(edit self, board: Board, reader: Name, wanted: GroupList) {
  spec is_newer = wanted.version > (old @subscription(reader)).version
  claim if is_newer { @groups(reader) == wanted.groups } else { identical(self, old self) }
  claim @subscriptions.differs_only_at(old @subscriptions, reader)
  claim every anyone: Name {
    starts_afresh = is_newer
      and anyone == reader
      and not wanted.groups.any(group => (old self).subscription(reader).lists(group))
    @looked_at(anyone) == if starts_afresh { board.size } else { (old self).looked_at(anyone) }
  }

  claim if board.is_valid() and (old self).is_valid(board) { @is_valid(board) }

  // A group with a `+` keeps its starting point, or else starts now. No other group has one.
  claim if is_newer {
    @subscription(reader).version == wanted.version and every group: Name {
      start = (old @subscription(reader)).starts.get(group) else board.size
      @subscription(reader).starts.get(group)
        == if wanted.from_now.has(group) { some(start) } else { none }
    }
  }

  // Nothing more is put off in a group that's kept without a `+`.
  claim every group: Name, arrival: Arrival {
    if (old self).groups(reader).has(group)
        and not wanted.from_now.has(group)
        and @subscription(reader).is_old(group, arrival) {
      (old self).subscription(reader).is_old(group, arrival)
    }
  }

  was = @subscription(reader)
  if wanted.version <= was.version { return }
  cursors = @cursors_of(reader)
  @subscriptions.put(reader, was.replaced_by(wanted, board.size, cursors.joining))

  // What was held or passed over depended on the old groups, so go through it again.
  _ = @trails.remove_range(:under(reader))
  _ = @parked.remove_range(:under(reader))
  _ = @deferred.remove_range(:under(reader))
  _ = @looped.remove_range(:under(reader))
  _ = @spreading.remove_range(:under(reader))
  _ = @needed.remove_range(:under(reader))

  // If every group is new, all that has arrived is left out for now, so only the sweep looks.
  keeps_a_group = wanted.groups.any(group => was.lists(group))
  @cursors.put(reader, Cursors {
    ..cursors,
    news: NewsCursors {
      ..cursors.news,
      offered: if keeps_a_group { cursors.news.offered } else { board.size },
    },
    trail: TrailCursors { settled: if keeps_a_group { 0 } else { board.overdue } },
    joining: JoiningCursors {
      changed_at: board.size,
      holds_updated: if @holds.count_under(reader) > 0 { 0 } else { board.size },
      finished: @subscription(reader).first_to_finish() else board.size,
    },
    glances: GlanceCursors { ..cursors.glances, glanced: 0, glanced_back: Span {} },
  })

  prove if board.is_valid() and (old self).is_valid(board) { @is_valid(board) } by {
    others_stay_on_course(old self, self, board, reader)
    an_idle_trail(@search(board, reader, @cursors_of(reader)))
    prove every arrival: Arrival {
      @needed.row((reader, arrival)) is none and @deferred.row((reader, arrival)) is none
    }

    prove every id: RemarkId {
      key = (reader, id)
      @trails.row(key) is none
        and @parked.row(key) is none
        and @looped.row(key) is none
        and @spreading.row(key) is none
    }

    // This is why the cursors may skip ahead.
    prove every id: RemarkId, arrival: Arrival {
      keeps_a_group or arrival >= board.size or not @wants(reader, id, arrival)
    }

    prove @keeps_track(board, reader, @cursors_of(reader))
    prove @parks_with_reason(board, reader, @cursors_of(reader))
    prove @fetches_with_reason(board, reader)
  }
}

fn Subscription.replaced_by(
  self,
  wanted: GroupList,
  now: Arrival,
  passes: JoiningCursors,
) -> Subscription {
  claim result.version == wanted.version and result.groups == wanted.groups
  claim every group: Name {
    result.starts.get(group)
      == if wanted.from_now.has(group) { some(@starts.get(group) else now) } else { none }
  }

  claim every group: Name, arrival: Arrival {
    if result.is_old(group, arrival) {
      @is_old(group, arrival)
        or (arrival < now and (wanted.from_now.has(group) or not @groups.has(group)))
    }
  }

  claim every group: Name, arrival: Arrival {
    if wanted.groups.has(group)
        and not @groups.has(group)
        and not @starts.has(group)
        and arrival < now {
      result.is_old(group, arrival)
    }
  }

  var starts = Map<Name, Arrival>()
  for index, group in wanted.from_now {
    invariant every each: Name {
      starts.get(each)
        == if wanted.from_now[..index].has(each) { some(@starts.get(each) else now) } else { none }
    }

    starts[group] = @starts.get(group) else now
  }

  earlier = @earlier_in(wanted, now, passes)
  Subscription { version: wanted.version, groups: wanted.groups, starts, earlier }
}

// Returns the earlier remarks that are still to be brought, for each of the new list's groups.
fn Subscription.earlier_in(
  self,
  wanted: GroupList,
  now: Arrival,
  passes: JoiningCursors,
) -> Map<Name, Earlier> {
  claim every group: Name {
    rest = @still_to_bring(group, now, passes)
    is_kept = wanted.groups.has(group)
      and rest.arrivals.start < rest.arrivals.end
      and not wanted.from_now.has(group)
    result.get(group) == if is_kept { some(rest) } else { none }
  }

  var earlier = Map<Name, Earlier>()
  for index, group in wanted.groups {
    invariant every each: Name {
      its = @still_to_bring(each, now, passes)
      is_kept = wanted.groups[..index].has(each)
        and its.arrivals.start < its.arrivals.end
        and not wanted.from_now.has(each)
      earlier.get(each) == if is_kept { some(its) } else { none }
    }

    rest = @still_to_bring(group, now, passes)
    if rest.arrivals.start < rest.arrivals.end and not wanted.from_now.has(group) {
      earlier[group] = rest
    }
  }

  earlier
}

fn Subscription.still_to_bring(self, group: Name, now: Arrival, passes: JoiningCursors) -> Earlier {
  if not @groups.has(group) { return Earlier { arrivals: Span { end: now } } }
  if @starts.get(group) is some(end) { return Earlier { arrivals: Span { end } } }
  earlier = @earlier.get(group) else return Earlier {}
  reached = if earlier.was_begun { passes.finished } else { passes.swept }
  if reached <= earlier.arrivals.start { return earlier }
  Earlier { arrivals: Span { ..earlier.arrivals, start: reached }, was_begun: true }
}

fn Subscription.first_to_finish(self) -> Arrival? {
  @earlier.values().filter(each => each.was_begun).map(each => each.arrivals.start).min()
}

// ## Going back over older remarks

fn Readers.is_earlier(self, board: Board, reader: Name, id: RemarkId) -> Bool {
  @subscription(reader).earlier.get(id.group) is some(earlier)
    and board.arrival_of(id) is some(arrival)
    and arrival < earlier.arrivals.end
}

fn Readers.holds_from(self, reader: Name, start: Arrival) -> List<((Name, Arrival), Hold)> {
  claim every (key, _) in result { key.1 >= start and @holds.row((reader, key.1)) is not none }

  @holds.all().under(reader).from((reader, start)).limit(max_holds_per_step).to_list()
}

// Looks again at a remark that was held under the old groups. This sends nothing, so that every
// conversation is back in its lane before any goes on.
fn Readers.update_holds(edit self, board: Board, reader: Name, edit cursors: Cursors) {
  proved require cursors.joining.is_updating_holds()
  claim @took_a_step(cursors, none, old self, old cursors, board, reader)
  claim cursors == Cursors {
    ..old cursors,
    joining: JoiningCursors { ..old cursors.joining, holds_updated: cursors.joining.holds_updated },
  }

  groups = @groups(reader)
  holds = @holds_from(reader, cursors.joining.holds_updated)
  affected = holds.first_where(((_, hold)) => {
    not groups.has(hold.blocker.group) or @old_remarks(reader, hold.blocker.group).end > 0
  })

  ((_, arrival), hold) = affected else {
    cursors.joining.holds_updated = if holds.last() is some((key, _)) {
      key.1 + 1
    } else {
      cursors.joining.changed_at
    }

    return
  }

  // Those that leaving a group has freed are in no wave, so they share one place in the queue.
  is_ready = @offer(board, reader, arrival, cursors) is not none
  if is_ready and not groups.has(hold.blocker.group) {
    @send_for(reader, arrival, place: 0)
    proof a_remark_calls_for_itself(board, @subscription(reader), arrival)
    proof sending_for_is_safe(old self, self, board, reader, arrival, cursors)
  }

  spec was_valid = (old self).can_step(board, reader, cursors)
  proof on_course_part_by_part(self, board, reader, cursors, given: was_valid)
  prove @stayed_on_course(old self, board, reader, cursors)
  cursors.joining.holds_updated = arrival + 1
}

// Finishes the earlier remarks that had been begun, ahead of those of a group that was joined
// since.
fn Readers.finish_begun_groups(
  edit self,
  board: Board,
  reader: Name,
  edit cursors: Cursors,
) -> Entry? {
  proved require cursors.joining.finished < cursors.joining.changed_at
  claim @took_a_step(cursors, result, old self, old cursors, board, reader)
  claim cursors == Cursors {
    ..old cursors,
    joining: JoiningCursors { ..old cursors.joining, finished: cursors.joining.finished },
  }

  id = board.id_at(cursors.joining.finished)
  if @was_begun(reader, id.group) and @is_to_bring(reader, id, cursors.joining.finished) {
    if @bring(board, reader, id, cursors.joining.finished, cursors) is some(entry) { return entry }
  }

  cursors.joining.finished += 1
  none
}

fn Readers.was_begun(self, reader: Name, group: Name) -> Bool {
  @subscriptions.read(reader, subscription => subscription.earlier.get(group)?.was_begun == true)
    else false
}

// Looks again at the next of all the remarks that had arrived when the groups changed.
fn Readers.sweep_board(edit self, board: Board, reader: Name, edit cursors: Cursors) -> Entry? {
  proved require cursors.joining.is_sweeping()
  claim @took_a_step(cursors, result, old self, old cursors, board, reader)
  claim cursors == Cursors {
    ..old cursors,
    joining: JoiningCursors { ..old cursors.joining, swept: cursors.joining.swept },
  }

  arrival = cursors.joining.swept
  id = board.id_at(arrival)
  entry = if @is_to_bring(reader, id, arrival) {
    @bring(board, reader, id, arrival, cursors)
  } else {
    @offer(board, reader, arrival, cursors)
  }

  if entry is none { cursors.joining.swept += 1 }
  spec was_valid = (old self).can_step(board, reader, old cursors)
  proof on_course_part_by_part(self, board, reader, cursors, given: was_valid)
  entry
}

fn Readers.is_to_bring(self, reader: Name, id: RemarkId, arrival: Arrival) -> Bool {
  @is_left_out(reader, id, arrival) and arrival >= @start(reader, id.group)
}

// Returns an earlier remark's entry if the reader is ready for it, and otherwise sends for it.
fn Readers.bring(
  edit self,
  board: Board,
  reader: Name,
  id: RemarkId,
  arrival: Arrival,
  cursors: Cursors,
) -> Entry? {
  proved require board.arrivals.row(arrival) == id and arrival >= @start(reader, id.group)
  proved require @leaves_out(reader, id, arrival)
  claim @stayed_on_course(old self, board, reader, cursors)
  claim match result {
    some(entry) => identical(self, old self)
      and entry is not :gap(_)
      and may_go_out(@feeds, board, reader, @groups(reader), entry)
      and is_called_for(board, @subscription(reader), entry.id())
    none => not @owes(reader, id) or @needed.row((reader, arrival)) is some(:queued(_))
  }

  if not is_owed(@feeds, reader, @groups(reader), id) { return none }
  proof a_remark_calls_for_itself(board, @subscription(reader), arrival)
  proof questions_are_called_for(board, @subscription(reader), id)
  blocker = match @readiness(board, reader, id) {
    :ready(entry) => return entry
    :held(first) => first
  }

  @hold(board, reader, arrival, blocker)
  proof savings_add_up(old self, self, board, reader, cursors.parking.counted, board.size)
  spec was_valid = (old self).can_step(board, reader, cursors)
  proof on_course_part_by_part(self, board, reader, cursors, given: was_valid)
  spec held = self
  @send_for(reader, arrival, place: arrival)
  proof sending_for_is_safe(held, self, board, reader, arrival, cursors)
  none
}

fn Readers.send_for(edit self, reader: Name, arrival: Arrival, place: Size) {
  if not @needed.has((reader, arrival)) { @needed.put((reader, arrival), :queued(place)) }
}
