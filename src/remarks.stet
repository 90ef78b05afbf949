// Remarks, and the board that keeps each one that has been posted.
import server/store

// The spec gives no limits, so these are generous ones for a classroom.
const max_name_size = 32
const max_number = 999_999_999
const max_text_size = 1_000
const max_dependencies = 32
pub const max_remarks_per_student = 20_000

const name_letters = ascii_set("abcdefghijklmnopqrstuvwxyz0123456789-_")

// The name of a student or a group.
pub type Name = Text where 1 <= it.size <= max_name_size and it.skip(0, name_letters) == it.size

pub type Number = Int where 1 <= it <= max_number

// A text has no line breaks or control codes, so it can't pose as another line of a feed.
pub type RemarkText = Text
  where 1 <= it.size <= max_text_size and not it.chars.any(c => c.is_unsafe_to_print())

// An id includes the group, so that a dependency can be skipped without waiting for it to arrive.
pub data RemarkId { author: Name, group: Name, number: Number }

pub RemarkId is Ordered, store.Row

pub RemarkId is Shown {
  fn text(self) -> Text { "{@group}/{@author}/{@number}" }
}

pub type Dependencies = List<RemarkId> where it.size <= max_dependencies

pub data Remark { dependencies: Dependencies, text: RemarkText }

// How many remarks reached the board before this one.
pub type Arrival = Size

pub type PostOutcome = added | repeated | taken | over_quota

pub type Board {
  pub readonly size: Size = 0,
  pub readonly overdue: Arrival = 0,  // The wait is over for each remark before this.
  pub readonly remarks: store.Table<RemarkId, Remark, store.OnDisk> = store.Table(),
  pub readonly arrivals: store.Table<Arrival, RemarkId, store.OnDisk> = store.Table(),
  counts_by_author: store.Table<Name, Size> = store.Table(),
}

pub Board is store.Tables

pub fn Board.new() -> Board { Board {} }

fn Board.count_by(self, author: Name) -> Size { @counts_by_author.get(author) else 0 }

pub fn Board.post(edit self, id: RemarkId, remark: Remark) -> PostOutcome {
  // A new remark is put on the board, as the latest to arrive, unless its author has no quota left.
  claim if old @remarks.row(id) is none {
    result == if old @count_by(id.author) < max_remarks_per_student { :added } else { :over_quota }
  }

  claim if result is :added {
    @remarks.row(id) == remark and @arrivals.row(old @size) == id
  }

  // Only a student's own new remarks use up their quota.
  claim every author: Name {
    @count_by(author)
      == (old self).count_by(author) + if result is :added and author == id.author { 1 } else { 0 }
  }

  // A repeated packet is recognized, and changes nothing.
  claim if old @remarks.row(id) is some(first) {
    result == if first == remark { :repeated } else { :taken }
  }

  claim if result is not :added { identical(self, old self) }

  // Posting ends nobody's wait.
  claim @overdue == old @overdue

  if @remarks.get(id) is some(first) {
    return if first == remark { :repeated } else { :taken }
  }

  count = @count_by(id.author)
  if count >= max_remarks_per_student { return :over_quota }
  @counts_by_author.put(id.author, count + 1)
  @remarks.insert(id, remark)
  @arrivals.insert(@size, id)
  @size += 1
  :added
}

pub fn Board.end_waits_before(edit self, arrival: Arrival) {
  require arrival <= @size
  claim @overdue == max(old @overdue, arrival)

  @overdue = max(@overdue, arrival)
}

pub fn Board.id_at(self, arrival: Arrival) -> RemarkId {
  @arrivals.get(arrival) else panic("each arrival below the board's size has an id")
}

pub fn Board.remark(self, id: RemarkId) -> Remark {
  @remarks.get(id) else panic("this is only asked about a remark that has arrived")
}

// ## Terms for claims

// Each remark has an arrival, each arrival below the size has a remark, and the next one is free.
pub spec fn Board.is_valid(self) -> Bool {
  @overdue <= @size
    and (every arrival: Arrival {
      match @arrivals.row(arrival) {
        some(id) => arrival < @size and @remarks.row(id) is not none
        none => arrival >= @size
      }
    })
    and (every id: RemarkId {
      if @remarks.row(id) is not none {
        any arrival: Arrival { @arrivals.row(arrival) == id }
      }
    })
}

// Whether this is `was` after more remarks have arrived, or more waits have ended.
pub spec fn Board.extends(self, was: Board) -> Bool {
  @size >= was.size
    and @overdue >= was.overdue
    and (every id: RemarkId {
      was.remarks.row(id) is none or @remarks.row(id) == was.remarks.row(id)
    })
    and every arrival: Arrival {
      was.arrivals.row(arrival) is none or @arrivals.row(arrival) == was.arrivals.row(arrival)
    }
}
