// Shares a reader's steps among the conversations that can move.
//
// Each kind of work has a lane, and the lanes take turns, so that no amount of one kind holds up
// another. Within a lane, conversations take turns too. A turn is one remark or one marker.
part of readers

table Lane   | next: Lane {
  questions  | :rejections
  rejections | :backlog
  backlog    | :questions
}

// A wave is all that one line or rejection frees, directly or not, and is known by how many of
// those came before it. Waves take turns, so that a large one doesn't hold up a small one.
type Wave = Position

type WaveLane = Lane where it is :questions | :rejections

// A line that has gone out, or a rejected remark, whose held replies are still to be looked at.
data Question { lane: WaveLane, wave: Wave, position: Position }

// A key can't hold a Lane, so it has the lane's number. The index is rebuilt at each start.
data QuestionIndexes { queue: store.Index<(Name, Int, Wave, Position)> }

QuestionIndexes is store.Indexes<(Name, RemarkId), Question> {
  fn add_keys(edit self, key: (Name, RemarkId), question: Question) {
    @queue.add((key.0, Int(question.lane), question.wave, question.position))
  }
}

type Task = wake(RemarkId, Question) | fetch(Arrival, place: Size)

data LaneCursors {
  woken: Position = 0,      // An entry before this is in a wave, if a remark is held for it.
  heard: Decision = 0,      // So is a rejection before this.
  lane: Lane = :questions,  // The next turn is for this lane, or the first after it that has work.
  is_mid_turn: Bool = false,
  // In each lane, the next turn is for this wave or place, or the first after it.
  next_wave: Wave = 0,
  next_rejection: Wave = 0,
  next_fetch: Size = 0,
}

// ## Starting waves

fn LaneCursors.new_wave(self) -> Wave { @woken + @heard }

// Puts the feed's next entry in a wave, if any remark is held for it and its marker isn't in one.
fn Readers.queue_question(
  edit self,
  board: Board,
  reader: Name,
  entry: Entry,
  edit cursors: Cursors,
) {
  proved require cursors.lanes.woken < @feeds.size(reader)
  proved require @feeds.entries.row((reader, cursors.lanes.woken)) == entry
  claim @took_a_step(cursors, none, old self, old cursors, board, reader)
  claim cursors.news == old cursors.news

  position = cursors.lanes.woken
  id = entry.id()
  if first_held_for(@holds, reader, id) is not none and not @waves.has((reader, id)) {
    cause = @question_that_freed(board, reader, id)
      else Question { lane: :questions, wave: cursors.lanes.new_wave(), position }
    @waves.put((reader, id), Question { ..cause, position })
  }

  cursors.lanes.woken += 1
  proof savings_add_up(old self, self, board, reader, cursors.parking.counted, board.size)
  spec was_valid = (old self).can_step(board, reader, old cursors)
  proof on_course_part_by_part(self, board, reader, cursors, given: was_valid)
}

fn Readers.question_that_freed(self, board: Board, reader: Name, id: RemarkId) -> Question? {
  remark = try board.remarks.get(id)  // A marker's remark may be missing.
  for dependency in remark.dependencies {
    if @waves.get((reader, dependency)) is some(question) { return question }
  }

  none
}

// Starts a wave for the next decision, if it rejects a remark that another is held for.
fn Readers.hear_decision(edit self, board: Board, reader: Name, edit cursors: Cursors) {
  proved require cursors.lanes.heard < board.decided
  claim @took_a_step(cursors, none, old self, old cursors, board, reader)
  claim cursors == Cursors {
    ..old cursors,
    lanes: LaneCursors { ..old cursors.lanes, heard: cursors.lanes.heard },
    glances: GlanceCursors { ..old cursors.glances, suspect: cursors.glances.suspect },
  }

  id = board.id_decided(cursors.lanes.heard)
  if first_held_for(@holds, reader, id) is not none {
    cursors.glances.suspect = board.arrival_of(id)
    if board.is_rejected(id) {
      wave = cursors.lanes.new_wave()
      @waves.put((reader, id), Question { lane: :rejections, wave, position: cursors.lanes.woken })
    }
  }

  cursors.lanes.heard += 1
  spec was_valid = (old self).can_step(board, reader, old cursors)
  proof on_course_part_by_part(self, board, reader, cursors, given: was_valid)
  proof savings_add_up(old self, self, board, reader, cursors.parking.counted, board.size)
}

fn Readers.has_waves(self, reader: Name) -> Bool {
  claim result == any id: RemarkId { @waves.row((reader, id)) is not none }

  @waves.count_under(reader) > 0
}

// ## Taking turns

fn Readers.next_task(self, reader: Name, cursors: Cursors) -> Task? {
  claim match result {
    some(task) => @has_task(reader, task)
    none => (every id: RemarkId { @waves.row((reader, id)) is none })
      and every arrival: Arrival { @needed.row((reader, arrival)) is not some(:queued(_)) }
  }

  first = cursors.lanes.lane
  @task_in(reader, first, cursors)
    else @task_in(reader, first.next, cursors)
    else @task_in(reader, first.next.next, cursors)
}

fn Readers.task_in(self, reader: Name, lane: Lane, cursors: Cursors) -> Task? {
  claim match result {
    some(task) => @has_task(reader, task)
    none => if lane is :backlog {
      every arrival: Arrival { @needed.row((reader, arrival)) is not some(:queued(_)) }
    } else {
      every id: RemarkId { @waves.row((reader, id))?.lane != lane }
    }
  }

  match lane {
    :questions => @next_question(reader, lane, cursors.lanes.next_wave)
    :rejections => @next_question(reader, lane, cursors.lanes.next_rejection)
    :backlog => @next_to_fetch(reader, cursors.lanes.next_fetch)
  }
}

// Finds the earliest question of the wave whose turn it is. After the last wave comes the first.
fn Readers.next_question(self, reader: Name, lane: Lane, next_wave: Wave) -> Task? {
  claim match result {
    some(task) => @has_task(reader, task)
    none => every id: RemarkId { @waves.row((reader, id))?.lane != lane }
  }

  if @waves.size() == 0 { return none }
  @first_question(reader, lane, start: next_wave) else @first_question(reader, lane)
}

fn Readers.first_question(self, reader: Name, lane: Lane, start: Wave? = none) -> Task? {
  claim match result {
    some(task) => @has_task(reader, task)
    none => if start is none {
      every id: RemarkId { @waves.row((reader, id))?.lane != lane }
    }
  }

  var queue = @waves.all_by(it => it.queue).under((reader, Int(lane)))
  if start is some(wave) { queue = queue.from((reader, Int(lane), wave)) }
  rows = queue.limit(1).to_list()
  ((_, id), question) = try rows.first()
  :wake(id, question)
}

fn Readers.take_turn(
  edit self,
  board: Board,
  reader: Name,
  task: Task,
  edit cursors: Cursors,
) -> Entry? {
  proved require @has_task(reader, task)
  claim @took_a_step(cursors, result, old self, old cursors, board, reader)
  claim cursors.news == old cursors.news

  entry = match task {
    :wake(id, _) => @wake(board, reader, id, edit cursors)
    :fetch(arrival, _) => @fetch(board, reader, arrival, edit cursors)
  }

  // A turn lasts until its entry has gone out, since this page may have no room.
  cursors.lanes.begin_turn(task)
  if entry is none { cursors.lanes.end_turn() }
  entry
}

// Looks again at a remark that was held for something that has now gone out or been rejected.
fn Readers.wake(
  edit self,
  board: Board,
  reader: Name,
  id: RemarkId,
  edit cursors: Cursors,
) -> Entry? {
  proved require @waves.row((reader, id)) is not none
  claim @took_a_step(cursors, result, old self, old cursors, board, reader)
  claim cursors.only_suspected_since(old cursors)

  spec was_valid = (old self).can_step(board, reader, old cursors)
  if first_held_for(@holds, reader, id) is some(arrival) {
    prove if was_valid { @feeds.has_gone_out(reader, id) or board.was_rejected(id) }
    if @offer(board, reader, arrival, cursors) is some(entry) { return entry }
    if @holds.has((reader, arrival)) { cursors.glances.suspect = arrival }
    prove if was_valid {
      @has_less_work(cursors, old self, old cursors, board, reader, none)
    }

    prove if was_valid { @keeps_track(board, reader, cursors) }
  } else {
    @waves.remove((reader, id))
    proof savings_add_up(old self, self, board, reader, cursors.parking.counted, board.size)
    prove if was_valid {
      @has_less_work(cursors, old self, old cursors, board, reader, none)
    }

    prove if was_valid { @keeps_track(board, reader, cursors) }
  }

  none
}

fn LaneCursors.begin_turn(edit self, task: Task) {
  @is_mid_turn = true
  match task {
    :wake(_, question) => {
      @lane = question.lane
      if @lane is :questions { @next_wave = question.wave } else { @next_rejection = question.wave }
    }
    :fetch(_, place) => {
      @lane = :backlog
      @next_fetch = place
    }
  }
}

fn LaneCursors.end_turn(edit self) {
  match @lane {
    :questions => @next_wave += 1
    :rejections => @next_rejection += 1
    :backlog => @next_fetch += 1
  }

  @leave_lane()
}

fn LaneCursors.leave_lane(edit self) {
  @is_mid_turn = false
  @lane = @lane.next
}

// A marker ends a turn. A remark's turn has one more step, which drops its hold.
fn LaneCursors.note_line(edit self, entry: Entry) {
  if not @is_mid_turn or entry is :remark(_) { return }

  // Every conversation in this lane needs markers, so they keep each remark's together.
  if @lane is :rejections { @leave_lane() } else { @end_turn() }
}

// ## Terms for claims

spec fn Readers.has_task(self, reader: Name, task: Task) -> Bool {
  match task {
    :wake(id, _) => @waves.row((reader, id)) is not none
    :fetch(arrival, _) => @needed.row((reader, arrival)) is some(:queued(_))
  }
}
