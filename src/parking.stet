// Sets aside an overdue remark that depends on a pending one, so that it's in nobody else's way.
//
// When a trail reaches a pending remark, each remark on it is parked, and later searches stop
// there. A parked remark keeps its hold, so after the decision it usually goes out in a wave.
// `resume` is for one that lacks something else too.
part of readers

// The remark depends on `pending`, directly or not.
data Parking { pending: RemarkId }

// A decision from `resume_end` on doesn't count yet. If it did, a teacher who kept deciding could
// keep sending a search back over the same remarks, while other conversations waited for it.
fn is_undecided(board: Board, id: RemarkId, resume_end: Decision) -> Bool {
  match board.reviews.get(id) {
    some(:pending(_)) => true
    some(:decided(_, decision)) => decision >= resume_end
    none => false
  }
}

fn Readers.parked_for(
  self,
  board: Board,
  reader: Name,
  id: RemarkId,
  resume_end: Decision,
) -> RemarkId? {
  pending = (try @parked.get((reader, id))).pending
  if is_undecided(board, pending, resume_end) { pending } else { none }
}

// Returns a pending remark that this one names, or that one of its dependencies is parked for.
fn Readers.pending_behind(
  self,
  board: Board,
  reader: Name,
  id: RemarkId,
  resume_end: Decision,
) -> RemarkId? {
  groups = @groups(reader)
  for dependency in board.remark(id).dependencies {
    if not is_awaited(@feeds, reader, groups, dependency) { continue }
    if board.is_pending(dependency) { return dependency }
    if @parked_for(board, reader, dependency, resume_end) is some(pending) { return pending }
  }

  none
}

// Works on a remark that was deferred for a decision which has now been made.
fn Readers.resume(edit self, board: Board, reader: Name, edit cursors: Cursors) -> Entry? {
  proved require cursors.resume_from < board.decided and cursors.chasing is none
  claim @took_a_step(cursors, result, old self, old cursors, board, reader)
  claim cursors.offered == old cursors.offered and cursors.steps_ahead == old cursors.steps_ahead

  if cursors.resume_from == cursors.resume_end {
    cursors.resume_end = board.decided
    return none
  }

  decided = board.id_decided(cursors.resume_from)
  if first_held_for(@deferred, reader, decided) is some(arrival) {
    return @pursue(board, reader, arrival, edit cursors)
  }

  cursors.resume_from += 1
  none
}
