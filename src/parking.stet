// Sets aside an overdue remark that depends on a pending one, so that it's in nobody else's way.
//
// When a trail reaches a pending remark, each remark on it is parked, and later searches stop
// there. A parked remark keeps its hold, so after the decision it usually goes out in a wave.
// `resume` is for one that lacks something else too.
//
// A marker that breaks a loop frees its remarks, so it has to wait until none can depend on a
// pending one. A first search therefore backs out of each loop, and notes its remarks as looped.
// Parking spreads to those that wait for a parked remark, and a second search clears the rest.
part of readers

// The remark depends on `pending`, directly or not.
data Parking { pending: RemarkId }

// All that the remark waits for was on the trail, or looped too.
data Looped { blockers: List<RemarkId> }
data LoopedIndexes { blocker: store.Index<(Name, RemarkId)> }

LoopedIndexes is store.Indexes<(Name, RemarkId), Looped> {
  fn add_keys(edit self, key: (Name, RemarkId), looped: Looped) {
    for id in looped.blockers { @blocker.add((key.0, id)) }
  }
}

// Where a search goes from a remark that's held.
type Lead = pending(RemarkId) | unsearched(RemarkId) | looped(Looped)

// A decision from `resume_end` on doesn't count yet. If it did, a teacher who kept deciding could
// keep sending a search back over the same remarks, while other conversations waited for it.
fn is_undecided(board: Board, id: RemarkId, resume_end: Decision) -> Bool {
  match board.reviews.get(id) {
    some(:pending(_)) => true
    some(:decided(_, decision)) => decision >= resume_end
    none => false
  }
}

fn Readers.parked_for(
  self,
  board: Board,
  reader: Name,
  id: RemarkId,
  resume_end: Decision,
) -> RemarkId? {
  pending = (try @parked.get((reader, id))).pending
  if is_undecided(board, pending, resume_end) { pending } else { none }
}

fn Readers.lead(self, board: Board, reader: Name, id: RemarkId, resume_end: Decision) -> Lead {
  groups = @groups(reader)
  var blockers = List<RemarkId>()
  for dependency in board.remark(id).dependencies {
    if not is_awaited(@feeds, reader, groups, dependency) { continue }
    if board.is_pending(dependency) { return :pending(dependency) }
    if @parked_for(board, reader, dependency, resume_end) is some(pending) {
      return :pending(pending)
    }

    if not board.is_rejected(dependency) { blockers.push(dependency) }
  }

  for blocker in blockers {
    key = (reader, blocker)
    if not @looped.has(key) and not @trails.has(key) { return :unsearched(blocker) }
  }

  :looped(Looped { blockers })
}

// Returns the dependency to search next, or else notes that the remark is parked or looped.
fn Readers.probe(
  edit self,
  board: Board,
  reader: Name,
  id: RemarkId,
  resume_end: Decision,
) -> RemarkId? {
  match @lead(board, reader, id, resume_end) {
    :unsearched(blocker) => return blocker
    :pending(pending) => @park(reader, id, Parking { pending })
    :looped(looped) => @looped.put((reader, id), looped)
  }

  none
}

fn Readers.park(edit self, reader: Name, id: RemarkId, parking: Parking) {
  @parked.put((reader, id), parking)
  @looped.remove((reader, id))
  if @first_looped_on(reader, id) is not none { @spreading.put((reader, id), parking) }
}

fn Readers.first_looped_on(self, reader: Name, blocker: RemarkId) -> RemarkId? {
  keys = @looped.all_with_key(it => it.blocker, (reader, blocker)).limit(1).keys()
  (_, id) = try keys.first()
  id
}

fn Readers.is_spreading(self, reader: Name) -> Bool {
  @spreading.size() > 0 and @spreading.count_under(reader) > 0
}

// Parks a looped remark that waits for a parked one.
fn Readers.spread(edit self, board: Board, reader: Name, cursors: Cursors) {
  proved require @is_spreading(reader) and cursors.chasing is none
  claim @took_a_step(cursors, none, old self, cursors, board, reader)

  rows = @spreading.all().under(reader).limit(1).to_list()
  ((_, id), parking) = rows.first() else panic("this is only called while parking is spreading")
  if @first_looped_on(reader, id) is some(reply) {
    @park(reader, reply, parking)
  } else {
    @spreading.remove((reader, id))
  }
}

// Works on a remark that was deferred for a decision which has now been made.
fn Readers.resume(edit self, board: Board, reader: Name, edit cursors: Cursors) -> Entry? {
  proved require cursors.resume_from < board.decided and cursors.chasing is none
  claim @took_a_step(cursors, result, old self, old cursors, board, reader)
  claim cursors.offered == old cursors.offered and cursors.steps_ahead == old cursors.steps_ahead

  if cursors.resume_from == cursors.resume_end {
    cursors.resume_end = board.decided
    return none
  }

  decided = board.id_decided(cursors.resume_from)
  if first_held_for(@deferred, reader, decided) is some(arrival) {
    return @pursue(board, reader, arrival, edit cursors)
  }

  cursors.resume_from += 1
  none
}
