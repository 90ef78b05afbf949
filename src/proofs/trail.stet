// Why a reader's saved trail is a chain of dependencies. Only claims use this.
part of readers

// All that a reader's trail depends on.
spec data Search {
  trails: store.Table<(Name, RemarkId), Link, store.OnDisk>,
  board: Board,
  reader: Name,
  groups: Groups,
  chasing: RemarkId?,
}

spec fn Readers.search(self, board: Board, reader: Name, cursors: Cursors) -> Search {
  Search { trails: @trails, board, reader, groups: @groups(reader), chasing: cursors.trail.chasing }
}

spec fn Search.link(self, id: RemarkId) -> Link? {
  Link { needed_by: (try @trails.row((@reader, id))).needed_by }
}

// Whether the links lead back from `chasing` through just these remarks, to an overdue one.
spec fn Search.follows(self, ids: [RemarkId]) -> Bool {
  @chasing == ids.last()
    and (every id: RemarkId { (@link(id) is not none) == ids.has(id) })
    and (every j in 0..ids.size {
      every i in 0..j { ids[i] != ids[j] }
    })
    and (every i in 0..ids.size {
      @link(ids[i]) is some(link) and link.needed_by == ids.get(i - 1)
    })
    and is_chain(@board, @groups, ids)
    and (ids.is_empty()
      or any arrival in 0..@board.overdue { @board.arrivals.row(arrival) == ids[0] })
}

spec fn Search.is_valid(self) -> Bool {
  opaque
  any chain: Chain { @follows(chain.ids) }
}

spec fn Cursors.only_chased_since(self, was: Cursors) -> Bool {
  self == Cursors { ..was, trail: TrailCursors { ..was.trail, chasing: @trail.chasing } }
}

proof fn is_valid_by(search: Search, chain: Chain) {
  require search.follows(chain.ids)
  claim search.is_valid()
}

// With no search going on, the trail is empty.
proof fn an_idle_trail(search: Search) {
  claim if search.chasing is none {
    search.is_valid() == every id: RemarkId { search.link(id) is none }
  }

  if search.chasing is none and every id: RemarkId { search.link(id) is none } {
    is_valid_by(search, Chain { ids: [] })
  }
}

proof fn a_busy_trail(search: Search) {
  claim if search.is_valid() and search.chasing is some(id) {
    search.link(id) is not none and search.board.remarks.row(id) is not none
  }
}

// Other readers' links, and remarks that arrive later, make no difference.
proof fn a_trail_lasts(was: Search, now: Search) {
  require identical(now, Search { ..was, trails: now.trails, board: now.board })
  require now.board.extends(was.board), every id: RemarkId { now.link(id) == was.link(id) }
  claim if was.is_valid() { now.is_valid() }

  prove every chain: Chain {
    if was.follows(chain.ids) { now.is_valid() }
  } by {
    is_valid_by(now, chain)
  }
}

proof fn a_trail_grows(was: Search, now: Search) {
  require identical(now, Search { ..was, trails: now.trails, chasing: now.chasing })
  require now.chasing is some(id)
    and now.trails.differs_only_at(was.trails, (was.reader, id))
    and now.link(id) == Link { needed_by: was.chasing }
    and was.groups.has(id.group)
    and was.board.remarks.row(id) is not none
    and match was.chasing {
      some(last) => was.link(id) is none and names(was.board, last, id)
      none => any arrival in 0..was.board.overdue { was.board.arrivals.row(arrival) == id }
    }

  claim if was.is_valid() { now.is_valid() }

  if now.chasing is some(id) {
    prove every chain: Chain {
      if was.follows(chain.ids) { now.is_valid() }
    } by {
      is_valid_by(now, Chain { ids: chain.ids + [id] })
    }
  }
}

proof fn a_trail_shrinks(was: Search, now: Search, id: RemarkId) {
  require was.chasing == id, was.link(id) is some(link) and now.chasing == link.needed_by
  require identical(now, Search { ..was, trails: now.trails, chasing: now.chasing })
  require now.trails.differs_only_at(was.trails, (was.reader, id)), now.link(id) is none
  claim if was.is_valid() { now.is_valid() }

  prove every chain: Chain {
    if was.follows(chain.ids) { now.is_valid() }
  } by {
    is_valid_by(now, Chain { ids: chain.ids[..chain.ids.size - 1] })
  }
}

proof fn a_trail_calls_for_a_gap(search: Search, id: RemarkId) {
  require search.chasing is some(last) and names(search.board, last, id)
  claim if search.is_valid() and (search.board.posted(id) is none or search.link(id) is not none) {
    is_gap_due(search.board, search.groups, id)
  }
}

spec fn Readers.has_valid_trail(self, board: Board, reader: Name) -> Bool {
  @search(board, reader, @cursors_of(reader)).is_valid()
}

proof fn other_trails_last(was: Readers, now: Readers, board: Board, reader: Name) {
  require every other: Name {
    other == reader
      or (now.groups(other) == was.groups(other) and now.cursors_of(other) == was.cursors_of(other))
  }

  require every other: Name, id: RemarkId {
    other == reader or now.trails.row((other, id)) == was.trails.row((other, id))
  }

  claim every other: Name {
    if other != reader and was.has_valid_trail(board, other) { now.has_valid_trail(board, other) }
  }
}

pub proof fn trails_last_as_the_board_grows(readers: Readers, was: Board, now: Board) {
  claim every reader: Name {
    if now.extends(was) and readers.has_valid_trail(was, reader) {
      readers.has_valid_trail(now, reader)
    }
  } by {
    cursors = readers.cursors_of(reader)
    a_trail_lasts(readers.search(was, reader, cursors), readers.search(now, reader, cursors))
  }
}
