// A page is the part of a feed, or of the teachers' queue, that one reply carries.
import ./feeds { Entry, Feeds, Position }
import ./remarks { Board, Name, Queued, Remark, RemarkId, Ticket }

pub const max_lines_per_page = 32

// A page stays within one Ethernet frame, unless its first line is too long for that.
const max_page_size = 1_400

// An entry of a feed, with all that its reader is sent.
pub type Line = remark(RemarkId, Remark) | gap(RemarkId) | removed(RemarkId)

pub fn Line.of(entry: Entry, board: Board) -> Line {
  claim result.shows(entry, board)

  match entry {
    :remark(id) => :remark(id, board.remark(id))
    :gap(id) => :gap(id)
    :removed(id) => :removed(id)
  }
}

// `start` is how many lines of the feed come before it.
pub type Page {
  pub readonly start: Position,
  pub readonly lines: List<Line> = [],
  pub readonly text: Text,
}

pub fn Page.new(start: Position) -> Page { Page { start, text: "FEED {start}\n" } }

// Lines that don't fit are left for the next READ.
pub fn Page.of(start: Position, lines: [Line]) -> Page {
  claim result.start == start and result.lines.is_prefix_of(lines)
  claim result.lines.is_empty() == lines.is_empty()

  var page = Page.new(start)
  for line in lines {
    if not page.add(line) { break }
  }

  page
}

// Returns false if there's no room for the line.
pub fn Page.add(edit self, line: Line) -> Bool {
  claim @start == old @start
  claim if result { @lines == old @lines + [line] } else { identical(self, old self) }
  claim result or not @lines.is_empty()

  text = "{@start + @lines.size + 1} {format_line(line)}\n"
  if not has_room(@text, @lines.size, text) { return false }
  @lines.push(line)
  @text.add(text)
  true
}

fn has_room(page: Str, line_count: Size, line: Str) -> Bool {
  line_count == 0 or (line_count < max_lines_per_page and page.size + line.size <= max_page_size)
}

// Remarks that don't fit are left for the next QUEUE.
pub fn format_queue(seen: Ticket, total: Size, queue: [Queued]) -> Text {
  var page = "WAITING {seen} {total}\n"
  for index, queued in queue {
    line = "{queued.ticket} {format_remark(queued.id, queued.remark)}\n"
    if not has_room(page, index, line) { break }
    page.add(line)
  }

  page
}

fn format_remark(id: RemarkId, remark: Remark) -> Text {
  "{id}{spaced(remark.dependencies)} :{remark.text}"
}

fn format_line(line: Line) -> Text {
  match line {
    :remark(id, remark) => "REMARK {format_remark(id, remark)}"
    :gap(id) => "GAP {id}"
    :removed(id) => "REMOVED {id}"
  }
}

// Puts a space before each item.
pub fn spaced<T: Shown>(items: [T]) -> Text { items.map(item => " {item}").join("") }

// ## Terms for claims

// Whether this is the entry, and a remark is as it was posted.
pub spec fn Line.shows(self, entry: Entry, board: Board) -> Bool {
  match self {
    :remark(id, remark) => entry == :remark(id) and board.remarks.row(id) == remark
    :gap(id) => entry == :gap(id)
    :removed(id) => entry == :removed(id)
  }
}

pub spec fn Line.may_be_seen(self, board: Board) -> Bool {
  if self is :remark(id, _) { not board.awaits_decision(id) and not board.was_rejected(id) }
}

// Whether each line shows the entry that's at its place in the reader's feed.
pub spec fn Page.shows(self, all: Feeds, board: Board, reader: Name) -> Bool {
  every index, line in @lines {
    Position.of(@start + index) is some(position)
      and all.entries.row((reader, position)) is some(entry)
      and line.shows(entry, board)
  }
}
