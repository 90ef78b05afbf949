// What it means for a feed to be in order. Only claims use this.
import ../feeds { Entry, Feeds, Position }
import ../remarks { Board, Name, RemarkId }

// Whether `reply` has arrived, and depends directly on `question`.
pub spec fn names(board: Board, reply: RemarkId, question: RemarkId) -> Bool {
  board.remarks.row(reply) is some(remark) and remark.dependencies.has(question)
}

// Whether these remarks have all arrived and are in `groups`, and each one names the next.
pub spec fn is_chain(board: Board, groups: [Name], ids: [RemarkId]) -> Bool {
  (every id in ids { groups.has(id.group) and board.remarks.row(id) is not none })
    and every i in 1..ids.size { names(board, ids[i - 1], ids[i]) }
}

// Unlike a list that code holds, this can be any length.
pub spec data Chain { ids: List<RemarkId> }

// Whether the chain starts at `reply`, and its last remark names `question`.
pub spec fn joins(
  board: Board,
  groups: [Name],
  ids: [RemarkId],
  reply: RemarkId,
  question: RemarkId,
) -> Bool {
  not ids.is_empty()
    and ids[0] == reply
    and is_chain(board, groups, ids)
    and names(board, ids[ids.size - 1], question)
}

// Whether `reply` depends on `question`, directly or through approved remarks in `groups`.
pub spec fn depends_on(board: Board, groups: [Name], reply: RemarkId, question: RemarkId) -> Bool {
  opaque
  any chain: Chain { joins(board, groups, chain.ids, reply, question) }
}

// Whether the chain leads to `id` from a remark whose wait is over, and `id` either hasn't been
// posted or is in the chain too, which makes a loop.
pub spec fn calls_for_gap(board: Board, groups: [Name], ids: [RemarkId], id: RemarkId) -> Bool {
  not ids.is_empty()
    and (any arrival in 0..board.overdue { board.arrivals.row(arrival) == ids[0] })
    and is_chain(board, groups, ids)
    and names(board, ids[ids.size - 1], id)
    and (board.posted(id) is none or ids.has(id))
}

pub spec fn is_gap_due(board: Board, groups: [Name], id: RemarkId) -> Bool {
  opaque
  any chain: Chain { calls_for_gap(board, groups, chain.ids, id) }
}

// Whether each GAP that's in `now` and not in `was` is due, and isn't after its remark.
pub spec fn new_gaps_are_due(
  was: Feeds,
  now: Feeds,
  board: Board,
  reader: Name,
  groups: [Name],
) -> Bool {
  every position: Position {
    if was.entries.row((reader, position)) is none
        and now.entries.row((reader, position)) is some(:gap(id)) {
      is_gap_due(board, groups, id) and not now.has_among_first(reader, id, position)
    }
  }
}

// Whether an entry belongs at this position, for a reader who follows `groups`.
pub spec fn fits(
  all: Feeds,
  board: Board,
  reader: Name,
  groups: [Name],
  entry: Entry,
  position: Int,
) -> Bool {
  match entry {
    :gap(id) => groups.has(id.group)
    :removed(id) => groups.has(id.group) and board.was_rejected(id) and any reply: RemarkId {
      names(board, reply, id)
        and groups.has(reply.group)
        and not (all.position_of(reader, :remark(reply)) is some(sent) and sent < position)
    }
    :remark(id) => groups.has(id.group)
      and board.remarks.row(id) is some(remark)
      and every question in remark.dependencies {
        if groups.has(question.group) { all.has_among_first(reader, question, position) }
      }
  }
}

// Whether an entry can be the next in the feed.
pub spec fn may_go_out(
  all: Feeds,
  board: Board,
  reader: Name,
  groups: [Name],
  entry: Entry,
) -> Bool {
  all.position_of(reader, entry) is none
    and all.position_of(reader, :remark(entry.id())) is none
    and (not all.is_valid() or fits(all, board, reader, groups, entry, all.size(reader)))
}

// Whether `now` is `was` with entries that fit added to this reader's feed.
pub spec fn grew_in_order(
  was: Feeds,
  now: Feeds,
  board: Board,
  reader: Name,
  groups: [Name],
) -> Bool {
  now.extends(was, reader) and every position: Position {
    if was.entries.row((reader, position)) is none
        and now.entries.row((reader, position)) is some(entry) {
      position < now.size(reader) and fits(now, board, reader, groups, entry, position)
    }
  }
}

// **No repeats.** No remark or marker is in a feed twice.
pub proof fn nothing_is_repeated(all: Feeds, reader: Name, first: Position, second: Position) {
  claim if all.is_valid() and first != second and all.entries.row((reader, first)) is some(entry) {
    all.entries.row((reader, second)) != entry
  }
}

// Nor does a feed have both kinds of marker for one remark.
pub proof fn one_marker_is_enough(all: Feeds, reader: Name, first: Position, second: Position) {
  claim if all.is_valid() and all.entries.row((reader, first)) is some(:gap(id)) {
    all.entries.row((reader, second)) != :removed(id)
  }
}

// This says what `fits` means for the lines that a reader is sent, without the tables of positions.
pub proof fn a_question_comes_first(
  all: Feeds,
  board: Board,
  reader: Name,
  groups: [Name],
  reply: RemarkId,
  position: Position,
) {
  require all.is_valid() and fits(all, board, reader, groups, :remark(reply), position)
  claim board.remarks.row(reply) is some(remark) and every question in remark.dependencies {
    not groups.has(question.group) or any earlier: Position {
      earlier < position
        and all.entries.row((reader, earlier)) is some(entry)
        and (entry == :remark(question) or entry == :gap(question) or entry == :removed(question))
    }
  }
}
