// Fetches the part of a `+` group's backlog that other remarks depend on.
//
// A reply can't go out before its question, and a question that's on the board can't have a GAP.
// So once a remark is held for one in the backlog, that one is wanted like any other. The cursors
// may have passed it by then, so it's queued for a look of its own.
part of readers

// How far a backlog remark that's needed has got. It's `unsettled` if it's held, and the cursor
// `settled` passed it while it was left out.
type Need = queued(place: Size) | unsettled | held

Need is store.Row

data NeedIndexes { queue: store.Index<(Name, Size)>, unsettled: store.Index<Name> }

NeedIndexes is store.Indexes<(Name, Arrival), Need> {
  fn add_keys(edit self, key: (Name, Arrival), need: Need) {
    if need is :queued(place) { @queue.add((key.0, place)) }
    if need is :unsettled { @unsettled.add(key.0) }
  }
}

fn Readers.is_left_out(self, reader: Name, id: RemarkId, arrival: Arrival) -> Bool {
  arrival < @start(reader, id.group) and not @needed.has((reader, arrival))
}

// Holds a remark, and sends for its blocker if that was left out.
fn Readers.hold(edit self, board: Board, reader: Name, arrival: Arrival, blocker: RemarkId) {
  @holds.put((reader, arrival), Hold { blocker })
  if @start(reader, blocker.group) == 0 { return }  // This saves reading the disk.
  if board.arrival_of(blocker) is some(earlier) and @is_left_out(reader, blocker, earlier) {
    @needed.put((reader, earlier), :queued(@next_place(reader)))
  }
}

fn Readers.next_place(self, reader: Name) -> Size {
  last = @needed.all_by(it => it.queue).under(reader).reversed().limit(1).values()
  if last is [:queued(place)] { place + 1 } else { 0 }
}

fn Readers.first_to_fetch(self, reader: Name) -> Arrival? {
  if @needed.size() == 0 { return none }
  keys = @needed.all_by(it => it.queue).under(reader).limit(1).keys()
  (_, arrival) = try keys.first()
  arrival
}

// The queue gets a turn after each round of the waves, so that neither holds up the other.
fn Readers.due_to_fetch(self, reader: Name, next_wave: Wave) -> Arrival? {
  arrival = try @first_to_fetch(reader)
  is_mid_round = @next_question(reader, next_wave) is some((_, wave)) and wave >= next_wave
  if is_mid_round { none } else { arrival }
}

// Looks at the remark that's first in the queue.
fn Readers.fetch(
  edit self,
  board: Board,
  reader: Name,
  arrival: Arrival,
  edit cursors: Cursors,
) -> Entry? {
  if @offer(board, reader, arrival, cursors) is some(entry) { return entry }
  if @needed.has((reader, arrival)) {
    @needed.put((reader, arrival), if arrival < cursors.settled { :unsettled } else { :held })
  }

  cursors.next_wave = 0
  none
}

fn Readers.first_unsettled(self, reader: Name) -> Arrival? {
  if @needed.size() == 0 { return none }
  keys = @needed.all_with_key(it => it.unsettled, reader).limit(1).keys()
  (_, arrival) = try keys.first()
  arrival
}

// Works on a fetched remark whose wait was already over, until it has gone out or been deferred.
fn Readers.settle_fetched(
  edit self,
  board: Board,
  reader: Name,
  arrival: Arrival,
  edit cursors: Cursors,
) -> Entry? {
  if @pursue(board, reader, arrival, edit cursors) is some(entry) { return entry }
  if cursors.chasing is none and @needed.has((reader, arrival)) {
    @needed.put((reader, arrival), :held)
  }

  none
}
