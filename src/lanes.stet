// Shares a reader's steps among the conversations that can move.
//
// Each kind of work has a lane, and the lanes take turns, so that no amount of one kind holds up
// another. Within a lane, conversations take turns too. A turn is one remark or one marker.
part of readers

table Lane   | next: Lane {
  questions  | :rejections
  rejections | :backlog
  backlog    | :questions
}

type Task = wake(RemarkId, Question) | fetch(Arrival, place: Size)

fn Readers.next_task(self, reader: Name, cursors: Cursors) -> Task? {
  claim match result {
    some(task) => @has_task(reader, task)
    none => (every id: RemarkId { @waves.row((reader, id)) is none })
      and every arrival: Arrival { @needed.row((reader, arrival)) is not some(:queued(_)) }
  }

  first = cursors.lane
  @task_in(reader, first, cursors)
    else @task_in(reader, first.next, cursors)
    else @task_in(reader, first.next.next, cursors)
}

fn Readers.task_in(self, reader: Name, lane: Lane, cursors: Cursors) -> Task? {
  claim match result {
    some(task) => @has_task(reader, task)
    none => if lane is :backlog {
      every arrival: Arrival { @needed.row((reader, arrival)) is not some(:queued(_)) }
    } else {
      every id: RemarkId {
        @waves.row((reader, id))?.is_from_rejection != (lane is :rejections)
      }
    }
  }

  match lane {
    :questions => @next_question(reader, false, cursors.next_wave)
    :rejections => @next_question(reader, true, cursors.next_rejection)
    :backlog => @next_to_fetch(reader, cursors.next_fetch)
  }
}

fn Readers.take_turn(
  edit self,
  board: Board,
  reader: Name,
  task: Task,
  edit cursors: Cursors,
) -> Entry? {
  proved require @has_task(reader, task)
  claim @took_a_step(cursors, result, old self, old cursors, board, reader)
  claim cursors.offered == old cursors.offered and cursors.steps_ahead == old cursors.steps_ahead

  entry = match task {
    :wake(id, _) => @wake(board, reader, id, edit cursors)
    :fetch(arrival, _) => @fetch(board, reader, arrival, edit cursors)
  }

  // A turn lasts until its entry has gone out, since this page may have no room.
  cursors.begin_turn(task)
  if entry is none { cursors.end_turn() }
  entry
}

fn Cursors.begin_turn(edit self, task: Task) {
  @is_mid_turn = true
  match task {
    :wake(_, question) if question.is_from_rejection => {
      @lane = :rejections
      @next_rejection = question.wave
    }
    :wake(_, question) => {
      @lane = :questions
      @next_wave = question.wave
    }
    :fetch(_, place) => {
      @lane = :backlog
      @next_fetch = place
    }
  }
}

fn Cursors.end_turn(edit self) {
  match @lane {
    :questions => @next_wave += 1
    :rejections => @next_rejection += 1
    :backlog => @next_fetch += 1
  }

  @leave_lane()
}

fn Cursors.leave_lane(edit self) {
  @is_mid_turn = false
  @lane = @lane.next
}

// A remark's turn has one more step, which drops its hold.
fn Cursors.note_line(edit self, entry: Entry) {
  if not @is_mid_turn or entry is :remark(_) { return }

  // Every conversation in this lane needs markers, so they keep each remark's together.
  if @lane is :rejections { @leave_lane() } else { @end_turn() }
}

// ## Terms for claims

spec fn Readers.has_task(self, reader: Name, task: Task) -> Bool {
  match task {
    :wake(id, _) => @waves.row((reader, id)) is not none
    :fetch(arrival, _) => @needed.row((reader, arrival)) is some(:queued(_))
  }
}
