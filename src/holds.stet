// Decides whether a reader is ready for a remark, and holds it if they aren't.
part of readers

// A held remark waits for one dependency at a time, which is its blocker.
data Hold { blocker: RemarkId }
data HoldIndexes { blocker: store.Index<(Name, RemarkId)> }
type Holds = store.Table<(Name, Arrival), Hold, store.InMemory, HoldIndexes>

HoldIndexes is store.Indexes<(Name, Arrival), Hold> {
  fn add_keys(edit self, key: (Name, Arrival), hold: Hold) { @blocker.add((key.0, hold.blocker)) }
}

fn first_held_for(holds: Holds, reader: Name, blocker: RemarkId) -> Arrival? {
  claim if result is none {
    every arrival: Arrival { holds.row((reader, arrival))?.blocker != blocker }
  }

  claim if result is some(arrival) { holds.row((reader, arrival))?.blocker == blocker }

  keys = holds.all_with_key(it => it.blocker, (reader, blocker)).limit(1).keys()
  (_, arrival) = try keys.first()
  arrival
}

// Returns a remark's entry if the reader is ready for it. If they aren't, it's held. One that's
// partway along the trail is left to `chase`, which would otherwise mark gaps for it after it's
// gone.
fn Readers.offer(
  edit self,
  board: Board,
  reader: Name,
  arrival: Arrival,
  cursors: Cursors,
) -> Entry? {
  claim identical(self, Readers { ..old self, holds: @holds, trails: @trails, needed: @needed })
  claim @keeps_needs_of(old self, board, reader, arrival)
  claim if (old self).fetches_with_reason(board, reader) {
    @fetches_with_reason(board, reader)
      and if result is some(entry) { is_called_for(board, @subscription(reader), entry.id()) }
  }

  claim @differs_only_for(old self, reader)
  claim if (old self).search(board, reader, cursors).is_valid() {
    @search(board, reader, cursors).is_valid()
  }

  claim every id: RemarkId {
    @trails.row((reader, id)) == old @trails.row((reader, id))
      or (board.arrivals.row(arrival) == id and @trails.row((reader, id))?.skipped == arrival)
  }

  claim @holds.differs_only_at(old @holds, (reader, arrival))
  claim match result {
    some(entry) => is_own_entry(board, arrival, entry)
      and identical(self, old self)
      and board.arrivals.row(arrival) is some(id)
      and @wants(reader, id, arrival)
      and may_go_out(@feeds, board, reader, @groups(reader), entry)
    none => board.arrivals.row(arrival) is some(id)
      and (not board.is_valid()
        or not @wants(reader, id, arrival)
        or @trails.row((reader, id))?.skipped == arrival
        or @is_held(board, reader, arrival))
  }

  claim if board.is_valid() {
    was_due = (old @holds).row((reader, arrival)) is some(hold)
      and (@feeds.has_gone_out(reader, hold.blocker) or board.was_rejected(hold.blocker))
    @work_before(board, reader, cursors.parking.counted, board.size)
        + (if (was_due or @dropped_need(old self, reader, arrival)) and result is none {
          1
        } else {
          0
        })
      <= (old self).work_before(board, reader, cursors.parking.counted, board.size)
  }

  id = board.id_at(arrival)
  proof a_remark_calls_for_itself(board, @subscription(reader), arrival)
  proof questions_are_called_for(board, @subscription(reader), id)
  if @is_left_out(reader, id, arrival) or not is_owed(@feeds, reader, @groups(reader), id) {
    @holds.remove((reader, arrival))
    @needed.remove((reader, arrival))
  } else if id != cursors.trail.chasing and @trails.get((reader, id)) is some(link) {
    @holds.remove((reader, arrival))
    @trails.put((reader, id), Link { ..link, skipped: arrival })
    proof a_trail_lasts((old self).search(board, reader, cursors), @search(board, reader, cursors))
  } else {
    match @readiness(board, reader, id) {
      :ready(entry) => return entry
      :held(blocker) => @hold(board, reader, arrival, blocker)
    }
  }

  proof savings_add_up(old self, self, board, reader, cursors.parking.counted, board.size)
  none
}

// Holds a remark, and sends for its blocker if that was left out.
fn Readers.hold(edit self, board: Board, reader: Name, arrival: Arrival, blocker: RemarkId) {
  claim identical(self, Readers { ..old self, holds: @holds, needed: @needed })
  claim @holds.differs_only_at(old @holds, (reader, arrival))
  claim @holds.row((reader, arrival)) == Hold { blocker }
  claim if board.is_valid() { not @overlooks(board, reader, blocker) }
  claim every owner: Name, each: Arrival {
    was = (old @needed).row((owner, each))
    @needed.row((owner, each)) == was
      or (owner == reader
        and board.arrivals.row(each) == blocker
        and was is none
        and @needed.row((owner, each)) is some(:queued(_)))
  }

  @holds.put((reader, arrival), Hold { blocker })
  if @old_remarks(reader, blocker.group).end == 0 { return }  // This saves reading the disk.
  if board.arrival_of(blocker) is some(earlier) and @is_left_out(reader, blocker, earlier) {
    place = if @needed.get((reader, arrival)) is some(:queued(its)) { its } else { arrival }
    @needed.put((reader, earlier), :queued(place))
  }
}

// A remark is ready when it lacks nothing but markers for rejected remarks. Those go out first.
type Readiness = ready(next: Entry) | held(blocker: RemarkId)

fn Readers.readiness(self, board: Board, reader: Name, id: RemarkId) -> Readiness {
  claim match result {
    :held(blocker) => names(board, id, blocker) and @lacks(board, reader, blocker)
    :ready(entry) => (entry == :remark(id)
        or (entry is :removed(rejected) and names(board, id, rejected)))
      and not @lacks_question_of(board, reader, id)
      and if @owes(reader, id) { may_go_out(@feeds, board, reader, @groups(reader), entry) }
  }

  groups = @groups(reader)
  var next = Entry.remark(id)
  dependencies = board.remark(id).dependencies
  for index, dependency in dependencies {
    invariant every earlier in dependencies[..index] {
      not groups.has(earlier.group)
        or @feeds.has_gone_out(reader, earlier)
        or (next is :removed(_) and board.was_rejected(earlier))
    }

    invariant next == :remark(id)
      or (next is :removed(rejected)
        and dependencies.has(rejected)
        and groups.has(rejected.group)
        and board.was_rejected(rejected)
        and not @feeds.has_gone_out(reader, rejected))

    if not is_awaited(@feeds, reader, groups, dependency) { continue }
    if not board.is_rejected(dependency) { return :held(dependency) }
    if next is :remark(_) { next = :removed(dependency) }
  }

  :ready(next)
}

fn is_owed(all: Feeds, reader: Name, groups: Groups, id: RemarkId) -> Bool {
  claim result == (groups.has(id.group) and all.position_of(reader, :remark(id)) is none)

  groups.has(id.group) and not all.has_remark(reader, id)
}

// Whether a dependency, or its marker, has to go out first. Those in other groups are skipped.
fn is_awaited(all: Feeds, reader: Name, groups: Groups, id: RemarkId) -> Bool {
  claim result == (groups.has(id.group) and not all.has_gone_out(reader, id))

  groups.has(id.group) and not all.has_remark_or_marker(reader, id)
}
