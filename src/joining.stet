// Goes back over older remarks after a change of groups, without holding up a conversation.
part of readers

// How many holds one step may go through.
const max_holds_per_step = 16

fn Readers.holds_from(self, reader: Name, start: Arrival) -> List<((Name, Arrival), Hold)> {
  claim every (key, _) in result { key.1 >= start and @holds.row((reader, key.1)) is not none }

  @holds.all().under(reader).from((reader, start)).limit(max_holds_per_step).to_list()
}

// Looks again at a remark that was held under the old groups. This sends nothing, so that every
// conversation is back in its lane before any goes on.
fn Readers.revisit(edit self, board: Board, reader: Name, start: Arrival, edit cursors: Cursors) {
  proved require cursors.revisiting == start
  claim @took_a_step(cursors, none, old self, old cursors, board, reader)
  claim cursors == Cursors { ..old cursors, revisiting: cursors.revisiting }

  groups = @groups(reader)
  holds = @holds_from(reader, start)
  affected = holds.first_where(((_, hold)) => {
    not groups.has(hold.blocker.group) or @start(reader, hold.blocker.group) > 0
  })

  next = affected else holds.last()
  ((_, arrival), _) = next else {
    cursors.revisiting = none
    return
  }

  // Those that are free now share one place in the queue.
  is_free = @offer(board, reader, arrival, cursors) is not none
  if is_free and not @needed.has((reader, arrival)) { @needed.put((reader, arrival), :queued(0)) }
  cursors.revisiting = arrival + 1
}
