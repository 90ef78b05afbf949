// Finds a short conversation's gaps while the reader's one trail is busy elsewhere.
//
// Setting aside all that's held for a teacher takes many steps, and so does joining a group. So a
// step may also take a glance at one overdue remark, which is a search that's short enough to save
// nothing. Whatever a glance gives up on is left to the trail.
part of readers

// How many remarks a glance may go through.
const max_glance_size = 16

const max_glances_per_end = 4

// A quiet spell is a run of steps that send nothing, while a remark is pending or the board is
// being swept. A long one shows that the older work is stalled, so glances and new remarks may stop
// giving way to it. Until then, overdue conversations keep their order.
const max_quiet_steps = 16

data GlanceCursors {
  suspect: Arrival? = none,      // a remark whose hold has just changed, so that it may need a GAP
  glanced: Arrival = 0,          // Each overdue remark before this has had a glance.
  glanced_back: Span = Span {},  // So has each of these.
  quiet_steps: Size = 0,         // how long the quiet spell has lasted
}

fn GlanceCursors.is_long_quiet(self) -> Bool { @quiet_steps >= max_quiet_steps }

fn GlanceCursors.end_quiet_spell(edit self) { @quiet_steps = 0 }

// Whether the quiet spell is a long one, and there's no unheard line that may end it.
fn Readers.is_older_work_stalled(self, reader: Name, cursors: Cursors) -> Bool {
  cursors.glances.is_long_quiet() and cursors.lanes.woken == @feeds.size(reader)
}

// Any line ends a quiet spell, except a joined group's earlier remark that a lane or the trail
// sent. Those go ahead of `settle`, so without glances, a long conversation among them would hold
// up today's gaps.
fn Readers.ends_quiet_spell(
  self,
  board: Board,
  reader: Name,
  entry: Entry,
  cursors: Cursors,
) -> Bool {
  is_ahead_of_gaps = cursors.lanes.is_mid_turn or cursors.trail.chasing is not none
  not (cursors.joining.is_sweeping()
    and is_ahead_of_gaps
    and @is_earlier(board, reader, entry.id()))
}

// Returns a remark whose GAP is due.
fn Readers.glance(self, board: Board, reader: Name, edit cursors: Cursors) -> RemarkId? {
  claim if result is some(id) {
    @took_a_step(cursors, :gap(id), self, old cursors, board, reader)
  }

  claim cursors.only_glanced_since(old cursors)

  if board.queue_size() > 0 or cursors.joining.is_sweeping() {
    if cursors.glances.suspect is some(arrival) and @gap_for(board, reader, arrival) is some(id) {
      return id
    }

    if not cursors.glances.is_long_quiet() {
      cursors.glances.quiet_steps += 1
    } else if @glance_ahead(board, reader, edit cursors) is some(id) {
      return id
    }
  }

  cursors.glances.suspect = none
  none
}

// Tries a few of the overdue remarks that `settled` has yet to reach. It works in from both ends,
// since today's conversation is usually newer than what's held.
fn Readers.glance_ahead(self, board: Board, reader: Name, edit cursors: Cursors) -> RemarkId? {
  claim if result is some(id) { @may_mark_gap(board, reader, id) }
  claim cursors.only_glanced_since(old cursors)

  (start, end) =
    (max(cursors.glances.glanced, cursors.trail.settled), min(board.overdue, cursors.news.offered))
  if start >= end or cursors.joining.is_updating_holds() { return none }
  if cursors.glances.glanced_back.end != end {
    cursors.glances.glanced_back = Span { start: end, end }
  }

  first = (reader, start)
  last = (reader, cursors.glances.glanced_back.start)
  oldest = @holds.all().under(reader).from(first).before(last).limit(max_glances_per_end).keys()
  if oldest.is_empty() { cursors.glances.glanced = end }
  for (_, arrival) in oldest {
    prove @holds.row((reader, arrival)) is not none
    if @gap_for(board, reader, arrival) is some(id) { return id }
    cursors.glances.glanced = arrival + 1
  }

  newest =
    @holds.all().under(reader).from(first).before(last).reversed().limit(max_glances_per_end).keys()
  for (_, arrival) in newest {
    prove @holds.row((reader, arrival)) is not none
    if @gap_for(board, reader, arrival) is some(id) { return id }
    cursors.glances.glanced_back.start = arrival
  }

  none
}

fn Readers.gap_for(self, board: Board, reader: Name, held: Arrival) -> RemarkId? {
  claim if result is some(id) { @may_mark_gap(board, reader, id) }

  arrival = try @overdue_behind(board, reader, held)
  if not @is_worth_a_glance(board, reader, arrival) { return none }
  id = board.id_at(arrival)
  if not is_owed(@feeds, reader, @groups(reader), id) or @is_left_out(reader, id, arrival) {
    return none
  }

  proof a_path_begins(self, board, reader, arrival, id)
  var seen: List<RemarkId> = [id]
  @look_beyond(board, reader, [id], edit seen)?.id
}

// Returns this remark if it's overdue, or else an overdue one that's held behind it.
fn Readers.overdue_behind(self, board: Board, reader: Name, held: Arrival) -> Arrival? {
  claim if result is some(arrival) { arrival < board.overdue }

  if held < board.overdue { return held }
  var found: List<Arrival> = [held]
  for index in 0..max_glance_size {
    invariant every each in found { each == held or @holds.row((reader, each)) is not none }

    key = (reader, board.id_at(try found.get(index)))
    for (_, reply) in @holds.all_with_key(it => it.blocker, key).limit(max_glance_size).keys() {
      invariant every each in found { each == held or @holds.row((reader, each)) is not none }

      if reply < board.overdue { return reply }
      found.push(reply)
    }
  }

  none
}

// A quick test, which follows the holds. Few of a long conversation's remarks pass it.
fn Readers.is_worth_a_glance(self, board: Board, reader: Name, arrival: Arrival) -> Bool {
  claim if result { @holds.row((reader, arrival)) is not none }

  var path: List<Arrival> = [arrival]
  for hop in 0..max_glance_size {
    hold = @holds.get((reader, path[hop])) else return false
    next = board.arrival_of(hold.blocker) else return not board.is_pending(hold.blocker)
    if path.has(next) or next >= board.overdue { return true }

    // An older remark's glance does for this one too.
    if next < arrival { return false }
    if hop == 0
        and first_held_for(@holds, reader, board.id_at(arrival)) is some(reply)
        and reply < arrival {
      return false
    }

    path.push(next)
  }

  false
}

data Finding { id: RemarkId, is_loop: Bool }

// Searches what the last remark of `path` is waiting for. It gives up at one that's pending or
// about to go out. A loop only counts once the rest has been searched, since none of that may be
// pending.
fn Readers.look_beyond(
  self,
  board: Board,
  reader: Name,
  path: [RemarkId],
  edit seen: List<RemarkId>,
) -> Finding? {
  proved require @is_due_path(board, reader, path)
  proved require path.last() is some(last)
    and (not board.is_valid() or board.remarks.row(last) is not none)
  claim if result is some(found) { @may_mark_gap(board, reader, found.id) }
  decreases max_glance_size - path.size

  groups = @groups(reader)
  var first_loop: Finding? = none
  reply = path.last() else panic("a path starts with the overdue remark")
  dependencies = board.remark(reply).dependencies
  prove every id in dependencies { names(board, reply, id) }
  for id in dependencies {
    if not is_awaited(@feeds, reader, groups, id) or board.is_rejected(id) { continue }
    if board.is_pending(id) { return none }
    proof a_path_goes_on(self, board, reader, path, id)
    if not board.remarks.has(id) { return Finding { id, is_loop: false } }
    if path.has(id) {
      first_loop = first_loop else Finding { id, is_loop: true }
    } else if not seen.has(id) {
      if max(seen.size, path.size) >= max_glance_size { return none }
      seen.push(id)
      found = try @look_beyond(board, reader, path + [id], edit seen)
      if not found.is_loop { return found }
      first_loop = first_loop else found
    }
  }

  first_loop
}
