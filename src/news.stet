// Looks at each new remark, in the order that they arrived.
part of readers

// How many steps of work on other remarks may go ahead of the next new one.
const max_steps_ahead = 8

// A new remark may be overtaken if it needs more REMOVED markers than this. Up to that, they delay
// the next one by no more than other work may, so it's better to keep the order.
const few_markers = 8

data NewsCursors {
  offered: Arrival = 0,    // Each remark before this is released, held, chased or passed over.
  previewed: Arrival = 0,  // Each new remark before this has had its chance to overtake.
  steps_ahead: Size = 0,   // how many steps the remark at `offered` has let go first
}

fn NewsCursors.next_preview(self) -> Int { max(@previewed, @offered + 1) }

// Looks at the earliest remark that hasn't been looked at.
fn Readers.offer_next(edit self, board: Board, reader: Name, edit cursors: Cursors) -> Entry? {
  proved require cursors.news.offered < board.size
  claim @took_a_step(cursors, result, old self, old cursors, board, reader)
  claim match result {
    some(entry) => cursors == old cursors and is_own_entry(board, cursors.news.offered, entry)
    none => cursors.news.offered > old cursors.news.offered
  }

  if @offer(board, reader, cursors.news.offered, cursors) is some(entry) { return entry }
  is_held_quietly =
    @is_older_work_stalled(reader, cursors) and @holds.has((reader, cursors.news.offered))
  cursors.news.offered += 1

  // Remarks that aren't for this reader share one turn, so they don't put off the next that is.
  // So do those that are held, while the older work isn't sending anything either.
  keeps_turn = cursors.news.steps_ahead >= max_steps_ahead
    and cursors.news.offered < board.size
    and (is_held_quietly or @passes_over(board, reader, cursors.news.offered))
  if not keeps_turn { cursors.news.steps_ahead = 0 }
  none
}

fn Readers.passes_over(self, board: Board, reader: Name, arrival: Arrival) -> Bool {
  id = board.id_at(arrival)
  not @groups(reader).has(id.group) or @is_left_out(reader, id, arrival)
}

// Lets a later remark overtake the next new one, whose REMOVED markers would hold it up.
fn Readers.preview(edit self, board: Board, reader: Name, edit cursors: Cursors) -> Entry? {
  proved require cursors.news.next_preview() < board.size
  claim @took_a_step(cursors, result, old self, old cursors, board, reader)
  claim cursors == Cursors {
    ..old cursors,
    news: NewsCursors { ..old cursors.news, previewed: cursors.news.previewed },
  }

  arrival = cursors.news.next_preview()
  if not @needs_many_markers(board, reader, arrival) {
    if @offer(board, reader, arrival, cursors) is some(entry) { return entry }
  }

  cursors.news.previewed = arrival + 1
  none
}

// Whether a remark is ready, but has more than a few REMOVED markers to go out ahead of it.
fn Readers.needs_many_markers(self, board: Board, reader: Name, arrival: Arrival) -> Bool {
  if board.decided <= few_markers { return false }  // This saves reading the disk.
  id = board.id_at(arrival)
  dependencies = board.remark(id).dependencies
  if dependencies.size <= few_markers { return false }
  groups = @groups(reader)
  is_owed(@feeds, reader, groups, id)
    and dependencies.count(each => is_awaited(@feeds, reader, groups, each)) > few_markers
    and @readiness(board, reader, id) is :ready(_)
}
