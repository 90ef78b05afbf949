// Fetches the part of a `+` group's backlog that other remarks depend on. A joined group's earlier
// remarks are fetched in the same way.
//
// A reply can't go out before its question, and a question that's on the board can't have a GAP.
// So once a remark is held for one in the backlog, that one is wanted like any other. The cursors
// may have passed it by then, so it's queued for a look of its own.
part of readers

// How far a remark that has been sent for has got. It may be backlog, an earlier remark, or one
// that leaving a group has freed. It's `unsettled` if it's held, and the cursor `settled` passed it
// while it was left out. Those that one reply needs share a place in the queue.
type Need = queued(place: Size) | unsettled | held

Need is store.Row

data NeedIndexes { queue: store.Index<(Name, Size)>, unsettled: store.Index<Name> }

NeedIndexes is store.Indexes<(Name, Arrival), Need> {
  fn add_keys(edit self, key: (Name, Arrival), need: Need) {
    if need is :queued(place) { @queue.add((key.0, place)) }
    if need is :unsettled { @unsettled.add(key.0) }
  }
}

fn Readers.is_left_out(self, reader: Name, id: RemarkId, arrival: Arrival) -> Bool {
  claim result == @leaves_out(reader, id, arrival)

  @old_remarks(reader, id.group).has(arrival) and not @needed.has((reader, arrival))
}

fn Readers.next_to_fetch(self, reader: Name, next_place: Size) -> Task? {
  claim match result {
    some(task) => task is :fetch(_, _) and @has_task(reader, task)
    none => every arrival: Arrival { @needed.row((reader, arrival)) is not some(:queued(_)) }
  }

  if @needed.size() == 0 { return none }
  (arrival, need) = try (@queued_from(reader, next_place) else @first_queued(reader))
  :queued(place) = need else panic("the queue only has remarks that are queued")
  :fetch(arrival, place)
}

fn Readers.queued_from(self, reader: Name, place: Size) -> (Arrival, Need)? {
  claim if result is some((arrival, need)) { @needed.row((reader, arrival)) == need }

  rows = @needed.all_by(it => it.queue).under(reader).from((reader, place)).limit(1).to_list()
  ((_, arrival), need) = try rows.first()
  (arrival, need)
}

fn Readers.first_queued(self, reader: Name) -> (Arrival, Need)? {
  claim match result {
    some((arrival, need)) => @needed.row((reader, arrival)) == need and need is :queued(_)
    none => every arrival: Arrival { @needed.row((reader, arrival)) is not some(:queued(_)) }
  }

  if @needed.size() == 0 { return none }
  rows = @needed.all_by(it => it.queue).under(reader).limit(1).to_list()
  ((_, arrival), need) = try rows.first()
  (arrival, need)
}

// Looks at a remark that's in the queue.
fn Readers.fetch(
  edit self,
  board: Board,
  reader: Name,
  arrival: Arrival,
  edit cursors: Cursors,
) -> Entry? {
  proved require @needed.row((reader, arrival)) is some(:queued(_))
  claim @took_a_step(cursors, result, old self, old cursors, board, reader)
  claim cursors.only_suspected_since(old cursors)

  if @offer(board, reader, arrival, cursors) is some(entry) { return entry }
  spec offered = self
  spec was_valid = (old self).can_step(board, reader, old cursors)
  if @needed.has((reader, arrival)) {
    @needed.put((reader, arrival), if arrival < cursors.trail.settled { :unsettled } else { :held })
    if arrival < board.overdue { cursors.glances.suspect = arrival }
  }

  proof savings_add_up(offered, self, board, reader, cursors.parking.counted, board.size)
  proof on_course_part_by_part(self, board, reader, cursors, given: was_valid)
  none
}

fn Readers.first_unsettled(self, reader: Name) -> Arrival? {
  claim match result {
    some(arrival) => @needed.row((reader, arrival)) is some(:unsettled)
    none => every arrival: Arrival { @needed.row((reader, arrival)) is not some(:unsettled) }
  }

  if @needed.size() == 0 { return none }
  keys = @needed.all_with_key(it => it.unsettled, reader).limit(1).keys()
  (_, arrival) = try keys.first()
  arrival
}

// Works on a fetched remark whose wait was already over, until it has gone out or been deferred.
fn Readers.settle_fetched(
  edit self,
  board: Board,
  reader: Name,
  arrival: Arrival,
  edit cursors: Cursors,
) -> Entry? {
  proved require @needed.row((reader, arrival)) is some(:unsettled)
    and cursors.trail.chasing is none
  claim @took_a_step(cursors, result, old self, old cursors, board, reader)
  claim cursors.only_chased_since(old cursors)

  if @pursue(board, reader, arrival, edit cursors) is some(entry) { return entry }
  spec pursued = self
  if cursors.trail.chasing is none and @needed.has((reader, arrival)) {
    @needed.put((reader, arrival), :held)
    proof savings_add_up(pursued, self, board, reader, cursors.parking.counted, board.size)
  }

  none
}
