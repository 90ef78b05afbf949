// Sets aside an overdue remark that depends on a pending one, so that it's in nobody else's way.
//
// When a trail reaches a pending remark, each remark on it is parked, and later searches stop
// there. A parked remark keeps its hold, so after the decision it usually goes out in a wave.
// `settle_deferred` is for one that lacks something else too.
//
// A marker that breaks a loop frees its remarks, so it has to wait until none can depend on a
// pending one. A first search therefore backs out of each loop, and notes its remarks as looped.
// Parking spreads to those that wait for a parked remark, and a second search clears the rest.
part of readers

// The remark depends on `pending`, directly or not.
data Parking { pending: RemarkId }

// All that the remark waits for was on the trail, or looped too.
data Looped { blockers: List<RemarkId> }
data LoopedIndexes { blocker: store.Index<(Name, RemarkId)> }

LoopedIndexes is store.Indexes<(Name, RemarkId), Looped> {
  fn add_keys(edit self, key: (Name, RemarkId), looped: Looped) {
    claim every reader: Name, id: RemarkId {
      @blocker.has((reader, id))
        == ((old @blocker).has((reader, id)) or (reader == key.0 and looped.blockers.has(id)))
    }

    for id in looped.blockers { @blocker.add((key.0, id)) }
  }
}

// Where a search goes from a remark that's held.
type Lead = pending(RemarkId) | unsearched(RemarkId) | looped(Looped)

// Decisions count a batch at a time. If each counted at once, a teacher who kept deciding could
// keep sending a search back over the same remarks, while other conversations waited for it.
data ParkingCursors {
  handled: Decision = 0,  // What was deferred for a decision before this has been taken up again.
  counted: Decision = 0,  // A remark stays parked if its decision is this one or later.
}

fn is_undecided(board: Board, id: RemarkId, counted: Decision) -> Bool {
  claim result == board.is_undecided_after(id, counted)

  match board.reviews.get(id) {
    some(:pending(_)) => true
    some(:decided(_, decision)) => decision >= counted
    none => false
  }
}

fn Readers.parked_for(
  self,
  board: Board,
  reader: Name,
  id: RemarkId,
  counted: Decision,
) -> RemarkId? {
  pending = (try @parked.get((reader, id))).pending
  if is_undecided(board, pending, counted) { pending } else { none }
}

fn Readers.lead(self, board: Board, reader: Name, id: RemarkId, counted: Decision) -> Lead {
  claim match result {
    :pending(pending) => board.is_undecided_after(pending, counted)
      and if @owes(reader, id) and @each_parked_one_waits(board, reader) {
        @waits_on(board, reader, id, pending)
      }
    :unsearched(blocker) =>
      names(board, id, blocker) and @may_search(board, reader, blocker, counted)
    :looped(looped) => (@looped.row((reader, id)) is none
        or not @lacks_question_of(board, reader, id))
      and every blocker in looped.blockers { names(board, id, blocker) }
  }

  groups = @groups(reader)
  var blockers = List<RemarkId>()
  dependencies = board.remark(id).dependencies
  for index, dependency in dependencies {
    invariant every earlier in dependencies[..index] {
      not blockers.is_empty() or not @lacks(board, reader, earlier)
    }

    invariant every blocker in blockers {
      names(board, id, blocker) and @may_search(board, reader, blocker, counted)
    }

    if not is_awaited(@feeds, reader, groups, dependency) { continue }
    proof a_reply_depends_too(board, groups, id, dependency, dependency)
    if board.is_pending(dependency) { return :pending(dependency) }
    if @parked_for(board, reader, dependency, counted) is some(pending) {
      proof a_reply_depends_too(board, groups, id, dependency, pending)
      return :pending(pending)
    }

    if not board.is_rejected(dependency) { blockers.push(dependency) }
  }

  is_second_search = @looped.has((reader, id))
  for blocker in blockers {
    key = (reader, blocker)
    if is_second_search or not (@looped.has(key) or @trails.has(key)) {
      return :unsearched(blocker)
    }
  }

  :looped(Looped { blockers })
}

// Returns the dependency to search next, or else takes the remark off the trail as parked or
// looped.
fn Readers.probe(
  edit self,
  board: Board,
  reader: Name,
  id: RemarkId,
  blocker: RemarkId,
  edit cursors: Cursors,
) -> RemarkId? {
  proved require cursors.trail.chasing == id
  spec was_held = (old self).owes(reader, id)
    and names(board, id, blocker)
    and (old self).lacks(board, reader, blocker)
  claim cursors.only_chased_since(old cursors)
  claim if was_held and result is none {
    @took_a_step(cursors, none, old self, old cursors, board, reader)
  }

  claim if result is some(next) {
    identical(self, old self)
      and cursors == old cursors
      and names(board, id, next)
      and @may_search(board, reader, next, cursors.parking.counted)
  }

  spec was = @search(board, reader, cursors)
  proof a_busy_trail(was)
  proof questions_are_called_for(board, @subscription(reader), id)
  match @lead(board, reader, id, cursors.parking.counted) {
    :unsearched(next) => return next
    :pending(pending) => @park(reader, id, Parking { pending })
    :looped(looped) => @looped.put((reader, id), looped)
  }

  spec was_valid = (old self).can_step(board, reader, old cursors)
  link = @backtrack(reader, id, edit cursors)
  if link.skipped is some(arrival) { @hold(board, reader, arrival, blocker) }
  prove if was_held and was_valid {
    every arrival in 0..board.size {
      @work_for(board, reader, cursors.parking.counted, arrival)
          + (if board.arrivals.row(arrival) == id { 1 } else { 0 })
        <= (old self).work_for(board, reader, cursors.parking.counted, arrival)
    }
  }

  prove if was_held and was_valid {
    every arrival: Arrival {
      if link.skipped == arrival
          or (old self).will_wake(
            board, reader, arrival, cursors.lanes.woken, cursors.lanes.heard,
          ) {
        @will_wake(board, reader, arrival, cursors.lanes.woken, cursors.lanes.heard)
      }
    }
  }

  proof on_course_part_by_part(self, board, reader, cursors, given: was_held and was_valid)
  proof savings_add_up(old self, self, board, reader, cursors.parking.counted, board.size)
  proof a_trail_shrinks(was, @search(board, reader, cursors), id)
  none
}

fn Readers.park(edit self, reader: Name, id: RemarkId, parking: Parking) {
  @parked.put((reader, id), parking)
  @looped.remove((reader, id))
  if @first_looped_on(reader, id) is not none { @spreading.put((reader, id), parking) }
}

fn Readers.first_looped_on(self, reader: Name, blocker: RemarkId) -> RemarkId? {
  claim if result is some(id) {
    @looped.row((reader, id)) is some(looped) and looped.blockers.has(blocker)
  }

  keys = @looped.all_with_key(it => it.blocker, (reader, blocker)).limit(1).keys()
  (_, id) = try keys.first()
  id
}

fn Readers.is_spreading(self, reader: Name) -> Bool {
  claim result == any id: RemarkId { @spreading.row((reader, id)) is not none }

  @spreading.size() > 0 and @spreading.count_under(reader) > 0
}

fn Readers.first_spreading(self, reader: Name) -> (RemarkId, Parking)? {
  claim match result {
    some((id, parking)) => @spreading.row((reader, id)) == parking
    none => not @is_spreading(reader)
  }

  rows = @spreading.all().under(reader).limit(1).to_list()
  ((_, id), parking) = try rows.first()
  (id, parking)
}

// Parks a looped remark that waits for a parked one.
fn Readers.spread(edit self, board: Board, reader: Name, cursors: Cursors) {
  proved require @is_spreading(reader) and cursors.trail.chasing is none
  claim @took_a_step(cursors, none, old self, cursors, board, reader)

  proof an_idle_trail(@search(board, reader, cursors))
  (id, parking) = @first_spreading(reader) else panic("this is only called while parking spreads")
  spec var done = id
  if @first_looped_on(reader, id) is some(reply) {
    proof a_reply_depends_too(board, @groups(reader), reply, id, parking.pending)
    @park(reader, reply, parking)
    spec done = reply
  } else {
    @spreading.remove((reader, id))
  }

  spec was_valid = (old self).can_step(board, reader, cursors)
  proof on_course_part_by_part(self, board, reader, cursors, given: was_valid)
  prove if was_valid { board.remarks.row(done) is not none }
  prove if was_valid {
    every arrival in 0..board.size {
      @work_for(board, reader, cursors.parking.counted, arrival)
          + (if board.arrivals.row(arrival) == done { 1 } else { 0 })
        <= (old self).work_for(board, reader, cursors.parking.counted, arrival)
    }
  }

  proof savings_add_up(old self, self, board, reader, cursors.parking.counted, board.size)
}

// Works on a remark that was deferred for a decision which has now been made.
fn Readers.settle_deferred(edit self, board: Board, reader: Name, edit cursors: Cursors) -> Entry? {
  proved require cursors.parking.handled < board.decided
  proved require cursors.trail.chasing is none
  proved require every id: RemarkId { @spreading.row((reader, id)) is none }
  claim @took_a_step(cursors, result, old self, old cursors, board, reader)
  claim cursors.news == old cursors.news

  if cursors.parking.handled == cursors.parking.counted {
    proof decisions_add_little(self, board, reader, cursors.parking.counted, board.size)
    cursors.parking.counted = board.decided
    return none
  }

  decided = board.id_decided(cursors.parking.handled)
  if first_held_for(@deferred, reader, decided) is some(arrival) {
    return @pursue(board, reader, arrival, edit cursors)
  }

  prove if board.is_valid() {
    every id: RemarkId {
      if id != decided and board.is_undecided_after(id, cursors.parking.handled) {
        board.is_undecided_after(id, cursors.parking.handled + 1)
      }
    }
  }

  cursors.parking.handled += 1
  none
}
