// Decides what goes into each reader's feed, and when.
//
// Posting a remark does nothing here. A feed is extended when its reader asks for more, by small
// steps that each move one of the reader's cursors. So one path serves live remarks and a long
// backlog, and a held remark costs nothing until what it's waiting for goes out.
part progress

import server/store
import ./feeds { Feeds, Position }
import ./order { grew_in_order }
import ./remarks { Arrival, Board, Name, RemarkId }

const max_groups = 64
const max_version = 999_999_999

// Each step walks a chain from its start, so a much smaller limit would make a long one slow.
const max_entries_per_step = 5_000

pub type Groups = List<Name> where it.size <= max_groups
pub type Version = Int where 0 <= it <= max_version

// A laptop numbers each list of groups, so that a late packet can't bring back an older list.
pub data Subscription { version: Version = 0, groups: Groups = [] }

data Cursors {
  offered: Arrival = 0,  // Each remark before this has been released, held or passed over.
  settled: Arrival = 0,  // Each remark before this has been released or passed over.
  woken: Position = 0,   // No remark is still held for an entry before this.
}

// A held remark waits for one dependency at a time, which is its blocker.
data Hold { blocker: RemarkId }
data HoldIndexes { blocker: store.Index<(Name, RemarkId)> }

HoldIndexes is store.Indexes<(Name, Arrival), Hold> {
  fn add_keys(edit self, key: (Name, Arrival), hold: Hold) { @blocker.add((key.0, hold.blocker)) }
}

pub type Readers {
  pub readonly feeds: Feeds = Feeds.new(),
  subscriptions: store.Table<Name, Subscription> = store.Table(),
  cursors: store.Table<Name, Cursors> = store.Table(),
  holds: store.Table<(Name, Arrival), Hold, store.InMemory, HoldIndexes> = store.Table(),
}

pub Readers is store.Tables

pub fn Readers.new() -> Readers { Readers {} }

// ## Subscriptions

pub fn Readers.subscription(self, reader: Name) -> Subscription {
  @subscriptions.get(reader) else Subscription {}
}

pub fn Readers.groups(self, reader: Name) -> Groups { @subscription(reader).groups }

// Does nothing unless `wanted` is newer than the reader's subscription.
pub fn Readers.follow(edit self, reader: Name, wanted: Subscription) {
  spec is_newer = wanted.version > (old @subscription(reader)).version
  claim if is_newer { @groups(reader) == wanted.groups } else { identical(self, old self) }
  claim @subscriptions.differs_only_at(old @subscriptions, reader)

  if wanted.version <= @subscription(reader).version { return }
  @subscriptions.put(reader, wanted)

  // What was held or passed over depended on the old groups, so go through the board again.
  _ = @holds.remove_range(:under(reader))
  @cursors.put(reader, Cursors { woken: @feeds.size(reader) })
}

// ## Releasing

fn Readers.cursors_of(self, reader: Name) -> Cursors { @cursors.get(reader) else Cursors {} }

// Whether the feed has all that can go out for now. This doesn't read the disk.
pub fn Readers.is_caught_up(self, board: Board, reader: Name) -> Bool {
  cursors = @cursors_of(reader)
  cursors.woken >= @feeds.size(reader)
    and cursors.settled >= board.overdue
    and cursors.offered >= board.size
}

// Extends the reader's feed. `max_steps` keeps a long backlog from holding up other changes.
pub fn Readers.advance(edit self, board: Board, reader: Name, max_steps: Size) {
  claim if board.is_valid() and (old self).is_valid(board) { @is_valid(board) }
  claim identical(@subscriptions, old @subscriptions)
  claim if old @feeds.is_valid() {
    @feeds.is_valid() and grew_in_order(old @feeds, @feeds, board, reader, @groups(reader))
  }

  for _ in 0..max_steps {
    invariant if old @feeds.is_valid() {
      @feeds.is_valid() and grew_in_order(old @feeds, @feeds, board, reader, @groups(reader))
    }

    if @is_caught_up(board, reader) { return }
    @step(board, reader)
  }
}

fn Readers.step(edit self, board: Board, reader: Name) {
  claim if board.is_valid() and (old self).is_valid(board) { @is_valid(board) }
  claim identical(@subscriptions, old @subscriptions)
  claim if old @feeds.is_valid() {
    @feeds.is_valid() and grew_in_order(old @feeds, @feeds, board, reader, @groups(reader))
  }

  groups = @groups(reader)
  var cursors = @cursors_of(reader)
  if cursors.woken < @feeds.size(reader) {
    match @first_held_for(reader, @feeds.entry(reader, cursors.woken).id()) {
      some(arrival) => @offer(board, reader, groups, arrival)
      none => cursors.woken += 1
    }
  } else if cursors.settled < board.overdue {
    id = board.id_at(cursors.settled)
    if is_owed(@feeds, reader, groups, id) {
      force(edit @feeds, board, reader, groups, id)
    } else {
      cursors.settled += 1
      cursors.offered = max(cursors.offered, cursors.settled)
    }
  } else {
    @offer(board, reader, groups, cursors.offered)
    cursors.offered += 1
  }

  @cursors.put(reader, cursors)
}

fn Readers.first_held_for(self, reader: Name, blocker: RemarkId) -> Arrival? {
  claim if result is none {
    every arrival: Arrival { @holds.row((reader, arrival))?.blocker != blocker }
  }

  keys = @holds.all_with_key(it => it.blocker, (reader, blocker)).limit(1).keys()
  (_, arrival) = try keys.first()
  arrival
}

// Releases a remark if the reader is ready for it, and otherwise holds it.
fn Readers.offer(edit self, board: Board, reader: Name, groups: Groups, arrival: Arrival) {
  proved require groups == @groups(reader)
  claim identical(self, Readers { ..old self, feeds: @feeds, holds: @holds })
  claim @holds.differs_only_at(old @holds, (reader, arrival))
  claim board.arrivals.row(arrival) is some(id)
    and (not @owes(reader, id) or @will_wake(board, reader, arrival, old @feeds.size(reader)))
  claim if old @feeds.is_valid() {
    @feeds.is_valid() and grew_in_order(old @feeds, @feeds, board, reader, groups)
  }

  @holds.remove((reader, arrival))
  id = board.id_at(arrival)
  if not is_owed(@feeds, reader, groups, id) { return }
  match first_blocker(@feeds, reader, groups, board.remark(id).dependencies) {
    some(blocker) => @holds.put((reader, arrival), Hold { blocker })
    none => @feeds.append(reader, :remark(id))
  }
}

// Releases a remark whose wait is over, after all that it depends on, directly or not. Those that
// have arrived go out themselves, and those that haven't get markers. If they form a loop, no order
// would do, so one of them gets a marker too. A long chain may take several calls.
fn force(edit all: Feeds, board: Board, reader: Name, groups: Groups, overdue: RemarkId) {
  proved require groups.has(overdue.group) and all.position_of(reader, :remark(overdue)) is none
  claim if (old all).is_valid() {
    all.is_valid() and grew_in_order(old all, all, board, reader, groups)
  }

  end = all.size(reader) + max_entries_per_step

  // Each remark on the path depends on the next. The set is only there to search it quickly.
  var path: List<RemarkId> = [overdue], on_path = Set.of([overdue])
  while path.last() is some(id) and all.size(reader) < end {
    invariant every each in path {
      on_path.has(each)
        and groups.has(each.group)
        and all.position_of(reader, :remark(each)) is none
    }

    invariant every i in 0..path.size {
      every j in 0..i { path[j] != path[i] }
    }

    invariant if (old all).is_valid() {
      all.is_valid() and grew_in_order(old all, all, board, reader, groups)
    }

    spec was = all
    match first_blocker(all, reader, groups, board.remark(id).dependencies) {
      some(blocker) if board.remarks.has(blocker) and not on_path.has(blocker) => {
        prove all.position_of(reader, :remark(blocker)) is none
        on_path.add(blocker)
        path.push(blocker)
      }
      some(blocker) => all.append(reader, :gap(blocker))
      none => {
        prove if was.is_valid() {
          order.fits(all, board, reader, groups, :remark(id), all.size(reader))
        }

        all.append(reader, :remark(id))
        prove if was.is_valid() {
          order.fits(all, board, reader, groups, :remark(id), was.size(reader))
        }

        on_path.swap_remove(id)
        prove every i in 0..path.size - 1 { path[i] != id }
        prove every i in 0..path.size - 1 { all.position_of(reader, :remark(path[i])) is none }
        _ = path.pop()
      }
    }

    prove if was.is_valid() { grew_in_order(was, all, board, reader, groups) }
    proof order.growth_adds_up(old all, was, all, board, reader, groups)
  }
}

fn is_owed(all: Feeds, reader: Name, groups: Groups, id: RemarkId) -> Bool {
  groups.has(id.group) and not all.has_remark(reader, id)
}

// Returns a dependency that has to go out first. Those in other groups are skipped.
fn first_blocker(all: Feeds, reader: Name, groups: Groups, dependencies: [RemarkId]) -> RemarkId? {
  claim match result {
    some(id) => dependencies.has(id) and groups.has(id.group) and not all.has_gone_out(reader, id)
    none => every id in dependencies {
      if groups.has(id.group) { all.has_gone_out(reader, id) }
    }
  }

  for id in dependencies {
    if groups.has(id.group) and not all.has_remark_or_gap(reader, id) { return id }
  }

  none
}
