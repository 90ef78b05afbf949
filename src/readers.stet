// Decides what goes into each reader's feed, and when.
//
// Posting a remark does nothing here. A feed is extended when its reader asks for more, by small
// steps that each move one of the reader's cursors. So one path serves live remarks and a long
// backlog, and a held remark costs nothing until what it's waiting for goes out.
//
// This file chooses each step, and its parts take them. A part in proofs/ has only what claims use.
part backlog, glances, holds, joining, lanes, news, parking, subscriptions, trail, upgrades
part proofs/backlog, proofs/glances, proofs/news, proofs/parking, proofs/trail
part proofs/progress, proofs/work

import server/store
import ./feeds { Entry, Feeds, Position }
import ./proofs/order {
  Chain, grew_in_order, calls_for_gap, depends_on, is_chain, is_gap_due, joins, may_go_out, names,
  new_gaps_are_due,
}
import ./pages { Line, Page }
import ./remarks { Arrival, Board, Decision, Name, RemarkId, Version }

// How many steps in a row one change may spend on setting remarks aside.
const max_steps_aside = 40

// With no more holds than this, a reader sets them aside too quickly to keep a request waiting.
const few_holds = 40

// How far each job has got for one reader. Each field is named for the file that does the job.
data Cursors {
  news: NewsCursors = NewsCursors {},
  lanes: LaneCursors = LaneCursors {},
  trail: TrailCursors = TrailCursors {},
  parking: ParkingCursors = ParkingCursors {},
  joining: JoiningCursors = JoiningCursors {},
  glances: GlanceCursors = GlanceCursors {},
}

// Whether the trail, parking or joining has work that shares the steps with new remarks.
fn Cursors.is_behind(self, board: Board) -> Bool {
  @trail.chasing is not none
    or @trail.settled < board.overdue
    or @parking.handled < board.decided
    or @joining.is_updating_holds()
    or @joining.is_nearly_swept()
}

pub type Readers {
  pub readonly feeds: Feeds = Feeds.new(),
  subscriptions: store.Table<Name, Subscription> = store.Table(),
  cursors: store.Table<Name, Cursors> = store.Table(),
  holds: Holds = store.Table(),
  waves: store.Table<(Name, RemarkId), Question, store.InMemory, QuestionIndexes> = store.Table(),
  trails: store.Table<(Name, RemarkId), Link, store.OnDisk> = store.Table(),
  parked: store.Table<(Name, RemarkId), Parking> = store.Table(),
  // The parked remarks that `settled` has passed. Each one's blocker here is the pending remark.
  deferred: Holds = store.Table(),
  looped: store.Table<(Name, RemarkId), Looped, store.InMemory, LoopedIndexes> = store.Table(),
  // The parked remarks that looped ones may still be waiting for.
  spreading: store.Table<(Name, RemarkId), Parking> = store.Table(),
  needed: store.Table<(Name, Arrival), Need, store.InMemory, NeedIndexes> = store.Table(),
}

pub Readers is store.Tables

pub fn Readers.new() -> Readers { Readers {} }

fn Readers.cursors_of(self, reader: Name) -> Cursors { @cursors.get(reader) else Cursors {} }

// Whether the feed has all that can go out for now. This doesn't read the disk.
pub fn Readers.is_caught_up(self, board: Board, reader: Name) -> Bool {
  claim result != @has_steps(board, reader)

  cursors = @cursors_of(reader)
  cursors.news.offered >= board.size
    and not cursors.joining.is_sweeping()
    and not @has_older_work(board, reader, cursors)
}

fn Readers.has_older_work(self, board: Board, reader: Name, cursors: Cursors) -> Bool {
  claim result == @has_older_steps(board, reader, cursors)

  cursors.lanes.woken < @feeds.size(reader)
    or cursors.lanes.heard < board.decided
    or cursors.is_behind(board)
    or @has_waves(reader)
    or @is_spreading(reader)
    or @first_queued(reader) is not none
    or @first_unsettled(reader) is not none
}

// Setting aside a lot that's held for a teacher keeps every reader busy at once. Each then gives
// way sooner, so that no request waits long for its turn.
pub fn Readers.patience(self, board: Board, reader: Name) -> Size? {
  is_much_held = board.queue_size() > 0 and @holds.count_under(reader) > few_holds
  if is_much_held { max_steps_aside } else { none }
}

// Extends the reader's feed by a page, which is for sending at once. A line that was saved for a
// later page could be out of order by then, since the reader may have joined its question's group.
//
// `max_steps` keeps a long backlog from holding up other changes. It also stops after `patience`
// steps in a row that add no line.
pub fn Readers.advance(
  edit self,
  board: Board,
  reader: Name,
  max_steps: Size,
  patience: Size? = none,
) -> Page {
  spec steps_if_empty = min(max_steps, patience else max_steps)
  spec was_valid = board.is_valid() and (old self).is_valid(board)
  claim if was_valid { @is_valid(board) }
  claim identical(@subscriptions, old @subscriptions)
  claim @cursors.differs_only_at(old @cursors, reader)  // It sets no other reader back.
  claim if old @feeds.is_valid() {
    @feeds.is_valid() and grew_in_order(old @feeds, @feeds, board, reader, @groups(reader))
  }

  claim if was_valid {
    new_gaps_are_due(old @feeds, @feeds, board, reader, @groups(reader))
  }

  claim if was_valid { @new_entries_are_called_for(old self, board, reader) }
  claim result.start == old @feeds.size(reader)
  claim @feeds.size(reader) == result.start + result.lines.size
  claim result.shows(@feeds, board, reader)

  // **A reader catches up.** Each line lowers the count of the work that's left. A page is only
  // empty if they've caught up, or if it has fallen by all the steps that were allowed.
  spec work = (old self).work_left(board, reader)
  claim if was_valid {
    @work_left(board, reader) + result.lines.size <= work
      and (not result.lines.is_empty()
        or @is_caught_up(board, reader)
        or @work_left(board, reader) + steps_if_empty <= work)
  }

  // **A new remark gets through.** However much is held or overdue, one is looked at in every 10
  // steps, apart from those that add its own REMOVED markers. It goes out then if its own
  // dependencies have.
  spec first_new = (old self).looked_at(reader)
  spec turn = (old self).turn(board, reader)
  claim if was_valid and @looked_at(reader) < board.size {
    @turn(board, reader)
      >= turn
        + if result.lines.is_empty() {
          steps_if_empty
        } else {
          result.lines.size - count_own_markers(board, result.lines, first_new, @looked_at(reader))
        }
  }

  claim if was_valid {
    @let_through(old self, board, reader, first_new, @looked_at(reader))
  }

  var page = Page.new(@feeds.size(reader)), since_line = 0
  for done in 0..max_steps {
    invariant page.lines.size <= done and 0 <= since_line <= done
    invariant if was_valid and @looked_at(reader) < board.size {
      @turn(board, reader)
        >= turn + done - count_own_markers(board, page.lines, first_new, @looked_at(reader))
    }

    invariant if was_valid {
      @let_through(old self, board, reader, first_new, @looked_at(reader))
    }

    invariant if was_valid {
      @is_valid(board) and @work_left(board, reader) + done <= work
    }

    invariant @feeds.size(reader) == page.start + page.lines.size
    invariant if was_valid {
      new_gaps_are_due(old @feeds, @feeds, board, reader, @groups(reader))
    }

    invariant if old @feeds.is_valid() {
      @feeds.is_valid() and grew_in_order(old @feeds, @feeds, board, reader, @groups(reader))
    }

    if since_line == patience or @is_caught_up(board, reader) { break }
    since_line += 1
    proof own_markers_add_up(board, page.lines, first_new, @looked_at(reader))
    entry = @step(board, reader) else continue
    if not page.add(Line.of(entry, board)) { break }
    since_line = 0
    spec before = self
    spec line = entry
    @feeds.append(reader, entry)
    prove if was_valid { @work_left(board, reader) < before.work_left(board, reader) } by {
      a_line_is_progress(before, self, board, reader, line)
    }
  }

  page
}

// Moves a cursor or a hold, or else returns an entry that has to go out before one can move.
//
// Older remarks mostly come first, which keeps a backlog in order. But new ones get regular turns,
// so that they don't have to wait while a long stall is cleared. A joined group's earlier remarks
// come last of all, unless there are only a few.
fn Readers.step(edit self, board: Board, reader: Name) -> Entry? {
  proved require @has_steps(board, reader)
  spec was_valid = board.is_valid() and (old self).is_valid(board)
  spec was_at = (old self).cursors_of(reader)
  claim identical(@subscriptions, old @subscriptions) and identical(@feeds, old @feeds)
  claim @cursors.differs_only_at(old @cursors, reader)
  claim if result is some(entry) { may_go_out(@feeds, board, reader, @groups(reader), entry) }
  claim if was_valid {
    @is_valid(board)
      and @has_less_work(@cursors_of(reader), old self, was_at, board, reader, result)
      and @keeps_trail_of(old self, board, reader)
      and @let_through(old self, board, reader, was_at.news.offered, @looked_at(reader))
      and (if result is some(entry) { is_called_for(board, @subscription(reader), entry.id()) })
      and if result is some(:gap(id)) {
        is_gap_due(board, @groups(reader), id) and not board.awaits_decision(id)
      }
  }

  claim if was_valid and was_at.news.offered < board.size {
    is_its_turn = result is some(entry) and is_own_entry(board, was_at.news.offered, entry)
    @turn(board, reader) >= (old self).turn(board, reader) + if is_its_turn { 0 } else { 1 }
  }

  // A panic would strand the reader at this step, so each row that it looks up has to be there.
  claim before Board.id_at(_, arrival) {
    if was_valid { board.arrivals.row(arrival) is not none }
  }

  claim before Board.remark(_, id) {
    if was_valid { board.remarks.row(id) is not none }
  }

  claim before Board.id_decided(_, decision) {
    if was_valid { board.decisions.row(decision) is not none }
  }

  claim before Feeds.entry(all, owner, position) {
    if was_valid { all.entries.row((owner, position)) is not none }
  }

  claim before Readers.chase(all, _, owner, id, _) {
    if was_valid { all.is_on_trail(owner, id) }
  }

  var cursors = @cursors_of(reader)
  proof a_busy_trail(@search(board, reader, cursors))
  has_news = cursors.news.offered < board.size
  is_making_way = cursors.news.next_preview() < board.size
    and cursors.news.steps_ahead < max_steps_ahead
    and @needs_many_markers(board, reader, cursors.news.offered)
  is_turn_for_news = has_news
    and not is_making_way
    and (cursors.news.steps_ahead >= max_steps_ahead or not @has_older_work(board, reader, cursors))
  entry = if is_turn_for_news {
    @offer_next(board, reader, edit cursors)
  } else {
    if has_news { cursors.news.steps_ahead += 1 }
    if is_making_way {
      @preview(board, reader, edit cursors)
    } else {
      @do_older_work(board, reader, edit cursors)
    }
  }

  prove @took_a_step(cursors, entry, old self, was_at, board, reader)
  spec stepped = self
  @cursors.put(reader, cursors)
  proof a_step_is_saved(old self, stepped, self, board, reader)
  entry
}

// Does the first kind of work that there is. Each kind can delay all those below it, so they go
// from short work for today's discussion to long work on old remarks.
fn Readers.do_older_work(edit self, board: Board, reader: Name, edit cursors: Cursors) -> Entry? {
  proved require @has_older_steps(board, reader, cursors) or cursors.joining.is_sweeping()
  claim @took_a_step(cursors, result, old self, old cursors, board, reader)
  claim cursors.news.steps_ahead == old cursors.news.steps_ahead

  if cursors.lanes.woken < @feeds.size(reader) {
    // The last line may have ended a turn, or freed replies that belong in its wave.
    @hear_line(board, reader, edit cursors)
    none
  } else if @glance(board, reader, edit cursors) is some(id) {
    // A glance is short, and is there to get a GAP past the long work below.
    Entry.gap(id)
  } else if cursors.lanes.heard < board.decided {
    // This and the next put conversations in their lanes, so that none misses its turns.
    @hear_decision(board, reader, edit cursors)
    none
  } else if cursors.joining.is_updating_holds() {
    @update_holds(board, reader, edit cursors)
    none
  } else if @next_task(reader, cursors) is some(task) {
    // What can go out without a search doesn't wait for one.
    @take_turn(board, reader, task, edit cursors)
  } else if cursors.trail.chasing is some(id) {
    // A reader has one trail, so its search has to end before another starts.
    @chase(board, reader, id, edit cursors)
  } else if @is_spreading(reader) {
    // Until this is done, a new search could break a loop that depends on a pending remark.
    @spread(board, reader, cursors)
    none
  } else if cursors.trail.settled < board.overdue {
    // Of the three that start searches, this is the one for waits that have just ended.
    @settle(board, reader, edit cursors)
  } else if cursors.parking.handled < board.decided {
    // These are often still held, so searching them first would let each decision delay other gaps.
    @settle_deferred(board, reader, edit cursors)
  } else if @first_unsettled(reader) is some(arrival) {
    // Gaps in old conversations come after today's.
    @settle_fetched(board, reader, arrival, edit cursors)
  } else if cursors.joining.finished < cursors.joining.changed_at {
    // Joining another group doesn't cut off the earlier remarks that were going out.
    @finish_begun_groups(board, reader, edit cursors)
  } else {
    prove cursors.only_glanced_since(old cursors)
    prove not (old cursors).is_behind(board) or cursors.joining.is_sweeping()
    prove every id: RemarkId {
      @waves.row((reader, id)) is none and @spreading.row((reader, id)) is none
    }

    prove every arrival: Arrival {
      @needed.row((reader, arrival)) is not some(:queued(_) | :unsettled)
    }

    // This is the longest job, and a reply fetches what it needs without waiting for it.
    @sweep_board(board, reader, edit cursors)
  }
}

// Tells the glances and the lanes of the feed's next line. The step that found it couldn't, since
// the page might have had no room for it.
fn Readers.hear_line(edit self, board: Board, reader: Name, edit cursors: Cursors) {
  proved require cursors.lanes.woken < @feeds.size(reader)
  claim @took_a_step(cursors, none, old self, old cursors, board, reader)
  claim cursors.news == old cursors.news

  entry = @feeds.entry(reader, cursors.lanes.woken)
  @queue_question(board, reader, entry, edit cursors)
  if @ends_quiet_spell(board, reader, entry, cursors) { cursors.glances.end_quiet_spell() }
  cursors.lanes.note_line(entry)
}
