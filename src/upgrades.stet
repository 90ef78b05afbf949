// Reads the rows that older builds saved. Old data folders and backups need these, so keep them.
part of readers

data CursorsV1 {
  offered: Arrival = 0,
  settled: Arrival = 0,
  woken: Position = 0,
  next_wave: Wave = 0,
  chasing: RemarkId? = none,
  steps_ahead: Size = 0,
  recheck_from: Arrival = 0,
  recheck_end: Arrival = 0,
  heard: Decision = 0,
  resume_from: Decision = 0,
  resume_end: Decision = 0,
  previewed: Arrival = 0,
  lane: Lane = :questions,
  is_mid_turn: Bool = false,
  next_rejection: Wave = 0,
  next_fetch: Size = 0,
  revisited: Arrival = 0,
  carried: Arrival = 0,
  suspect: Arrival? = none,
  glanced: Arrival = 0,
  glanced_back: Span = Span {},
  quiet_steps: Size = 0,
}

CursorsV1 is store.Row

Cursors is store.Row {
  version = 2

  fn upgrade(take old: CursorsV1) -> Cursors {
    Cursors {
      news: NewsCursors {
        offered: old.offered,
        previewed: old.previewed,
        steps_ahead: old.steps_ahead,
      },
      lanes: LaneCursors {
        woken: old.woken,
        heard: old.heard,
        lane: old.lane,
        is_mid_turn: old.is_mid_turn,
        next_wave: old.next_wave,
        next_rejection: old.next_rejection,
        next_fetch: old.next_fetch,
      },
      trail: TrailCursors { settled: old.settled, chasing: old.chasing },
      parking: ParkingCursors { handled: old.resume_from, counted: old.resume_end },
      joining: JoiningCursors {
        changed_at: old.recheck_end,
        holds_updated: old.revisited,
        finished: old.carried,
        swept: old.recheck_from,
      },
      glances: GlanceCursors {
        suspect: old.suspect,
        glanced: old.glanced,
        glanced_back: old.glanced_back,
        quiet_steps: old.quiet_steps,
      },
    }
  }
}

data QuestionV1 { wave: Wave, position: Position, is_from_rejection: Bool = false }

QuestionV1 is store.Row

Question is store.Row {
  version = 2

  fn upgrade(take old: QuestionV1) -> Question {
    lane: WaveLane = if old.is_from_rejection { :rejections } else { :questions }
    Question { lane, wave: old.wave, position: old.position }
  }
}

pub Span is store.Row

pub Earlier is store.Row {
  version = 2

  // These were just a span, which started at 0 until a pass had begun on them.
  fn upgrade(take old: Span) -> Earlier {
    Earlier { arrivals: Span { start: old.start, end: old.end }, was_begun: old.start > 0 }
  }
}
