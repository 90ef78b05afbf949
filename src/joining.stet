// Goes back over older remarks after a change of groups, without holding up a conversation.
//
// A joined group's earlier remarks are left out like a backlog, so a reply fetches just those that
// it needs. `recheck` brings the rest, whenever there's nothing else to do.
part of readers

// How many holds one step may go through.
const max_holds_per_step = 8

// The arrivals from `start` to just before `end`.
pub data Span { start: Arrival = 0, end: Arrival = 0 }

fn Span.has(self, arrival: Arrival) -> Bool { @start <= arrival < @end }

// Whether these earlier remarks were already going out when the groups last changed.
fn Span.was_begun(self) -> Bool { @start > 0 }

fn Cursors.is_revisiting(self) -> Bool { @revisited < @recheck_end }

fn Cursors.is_rechecking(self) -> Bool { @recheck_from < @recheck_end }

// Returns the earlier remarks that are still to be brought, for each of the new list's groups.
fn Subscription.earlier_in(
  self,
  wanted: GroupList,
  now: Arrival,
  cursors: Cursors,
) -> Map<Name, Span> {
  claim every group: Name {
    span = @still_to_bring(group, now, cursors)
    is_kept = wanted.groups.has(group) and span.start < span.end and not wanted.from_now.has(group)
    result.get(group) == if is_kept { some(span) } else { none }
  }

  var earlier = Map<Name, Span>()
  for index, group in wanted.groups {
    invariant every each: Name {
      its = @still_to_bring(each, now, cursors)
      is_kept =
        wanted.groups[..index].has(each) and its.start < its.end and not wanted.from_now.has(each)
      earlier.get(each) == if is_kept { some(its) } else { none }
    }

    span = @still_to_bring(group, now, cursors)
    if span.start < span.end and not wanted.from_now.has(group) { earlier[group] = span }
  }

  earlier
}

fn Subscription.still_to_bring(self, group: Name, now: Arrival, cursors: Cursors) -> Span {
  if not @groups.has(group) { return Span { end: now } }
  if @starts.get(group) is some(end) { return Span { end } }
  span = @earlier.get(group) else Span {}
  reached = if span.was_begun() { cursors.carried } else { cursors.recheck_from }
  Span { ..span, start: max(span.start, reached) }
}

fn Subscription.first_to_carry(self) -> Arrival? {
  @earlier.values().filter(span => span.was_begun()).map(span => span.start).min()
}

fn Readers.is_earlier(self, board: Board, reader: Name, id: RemarkId) -> Bool {
  @subscription(reader).earlier.get(id.group) is some(span)
    and board.arrival_of(id) is some(arrival)
    and arrival < span.end
}

fn Readers.holds_from(self, reader: Name, start: Arrival) -> List<((Name, Arrival), Hold)> {
  claim every (key, _) in result { key.1 >= start and @holds.row((reader, key.1)) is not none }

  @holds.all().under(reader).from((reader, start)).limit(max_holds_per_step).to_list()
}

// Looks again at a remark that was held under the old groups. This sends nothing, so that every
// conversation is back in its lane before any goes on.
fn Readers.revisit(edit self, board: Board, reader: Name, edit cursors: Cursors) {
  proved require cursors.is_revisiting()
  claim @took_a_step(cursors, none, old self, old cursors, board, reader)
  claim cursors == Cursors { ..old cursors, revisited: cursors.revisited }

  groups = @groups(reader)
  holds = @holds_from(reader, cursors.revisited)
  affected = holds.first_where(((_, hold)) => {
    not groups.has(hold.blocker.group) or @old_remarks(reader, hold.blocker.group).end > 0
  })

  ((_, arrival), hold) = affected else {
    cursors.revisited = if holds.last() is some((key, _)) { key.1 + 1 } else { cursors.recheck_end }
    return
  }

  // Those that leaving a group has freed are in no wave, so they share one place in the queue.
  is_ready = @offer(board, reader, arrival, cursors) is not none
  if is_ready and not groups.has(hold.blocker.group) {
    @send_for(reader, arrival, place: 0)
    proof a_remark_calls_for_itself(board, @subscription(reader), arrival)
    proof sending_for_is_safe(old self, self, board, reader, arrival, cursors)
  }

  spec was_valid = (old self).can_step(board, reader, cursors)
  prove if was_valid { @keeps_track(board, reader, cursors) }
  prove if was_valid { @will_bring_the_rest(board, reader, cursors) }
  prove if was_valid { @parks_with_reason(board, reader, cursors) }
  prove if was_valid { @fetches_with_reason(board, reader) }
  prove @stayed_on_course(old self, board, reader, cursors)
  cursors.revisited = arrival + 1
}

// Finishes the earlier remarks that had been begun, ahead of those of a group that was joined
// since.
fn Readers.carry_on(edit self, board: Board, reader: Name, edit cursors: Cursors) -> Entry? {
  proved require cursors.carried < cursors.recheck_end
  claim @took_a_step(cursors, result, old self, old cursors, board, reader)
  claim cursors == Cursors { ..old cursors, carried: cursors.carried }

  id = board.id_at(cursors.carried)
  if @old_remarks(reader, id.group).was_begun() and @is_to_bring(reader, id, cursors.carried) {
    if @bring(board, reader, id, cursors.carried, cursors) is some(entry) { return entry }
  }

  cursors.carried += 1
  none
}

// Looks again at a remark, now that the reader's groups have changed.
fn Readers.recheck(edit self, board: Board, reader: Name, edit cursors: Cursors) -> Entry? {
  proved require cursors.is_rechecking()
  claim @took_a_step(cursors, result, old self, old cursors, board, reader)
  claim cursors == Cursors { ..old cursors, recheck_from: cursors.recheck_from }

  arrival = cursors.recheck_from
  id = board.id_at(arrival)
  entry = if @is_to_bring(reader, id, arrival) {
    @bring(board, reader, id, arrival, cursors)
  } else {
    @offer(board, reader, arrival, cursors)
  }

  if entry is none { cursors.recheck_from += 1 }
  spec was_valid = (old self).can_step(board, reader, old cursors)
  prove if was_valid { @keeps_track(board, reader, cursors) }
  prove if was_valid { @will_bring_the_rest(board, reader, cursors) }
  prove if was_valid { @parks_with_reason(board, reader, cursors) }
  prove if was_valid { @fetches_with_reason(board, reader) }
  entry
}

fn Readers.is_to_bring(self, reader: Name, id: RemarkId, arrival: Arrival) -> Bool {
  @is_left_out(reader, id, arrival) and arrival >= @start(reader, id.group)
}

// Returns an earlier remark's entry if the reader is ready for it, and otherwise sends for it.
fn Readers.bring(
  edit self,
  board: Board,
  reader: Name,
  id: RemarkId,
  arrival: Arrival,
  cursors: Cursors,
) -> Entry? {
  proved require board.arrivals.row(arrival) == id and arrival >= @start(reader, id.group)
  proved require @leaves_out(reader, id, arrival)
  claim @stayed_on_course(old self, board, reader, cursors)
  claim match result {
    some(entry) => identical(self, old self)
      and entry is not :gap(_)
      and may_go_out(@feeds, board, reader, @groups(reader), entry)
      and is_called_for(board, @subscription(reader), entry.id())
    none => not @owes(reader, id) or @needed.row((reader, arrival)) is some(:queued(_))
  }

  if not is_owed(@feeds, reader, @groups(reader), id) { return none }
  proof a_remark_calls_for_itself(board, @subscription(reader), arrival)
  proof questions_are_called_for(board, @subscription(reader), id)
  blocker = match @readiness(board, reader, id) {
    :ready(entry) => return entry
    :held(first) => first
  }

  @hold(board, reader, arrival, blocker)
  proof savings_add_up(old self, self, board, reader, cursors.resume_end, board.size)
  spec was_valid = (old self).can_step(board, reader, cursors)
  prove if was_valid { @keeps_track(board, reader, cursors) }
  prove if was_valid { @will_bring_the_rest(board, reader, cursors) }
  prove if was_valid { @parks_with_reason(board, reader, cursors) }
  prove if was_valid { @fetches_with_reason(board, reader) }
  spec held = self
  @send_for(reader, arrival, place: arrival)
  proof sending_for_is_safe(held, self, board, reader, arrival, cursors)
  none
}

fn Readers.send_for(edit self, reader: Name, arrival: Arrival, place: Size) {
  if not @needed.has((reader, arrival)) { @needed.put((reader, arrival), :queued(place)) }
}
