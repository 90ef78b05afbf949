// Remarks, and the board that keeps each one that has been posted. One that needs a teacher's
// approval is kept apart, and only arrives on the board when it gets that.
import server/store

// The spec gives no limits, so these are generous ones for a classroom.
const max_name_size = 32
const max_number = 999_999_999
const max_text_size = 1_000
const max_dependencies = 32
const max_version = 999_999_999
pub const max_remarks_per_student = 20_000

const name_letters = ascii_set("abcdefghijklmnopqrstuvwxyz0123456789-_")

// The name of a student or a group.
pub type Name = Text where 1 <= it.size <= max_name_size and it.skip(0, name_letters) == it.size

pub type Number = Int where 1 <= it <= max_number

// A text has no line breaks or control codes, so it can't pose as another line of a feed.
pub type RemarkText = Text
  where 1 <= it.size <= max_text_size and not it.chars.any(c => c.is_unsafe_to_print())

// An id includes the group, so that a dependency can be skipped without waiting for it to arrive.
pub data RemarkId { author: Name, group: Name, number: Number }

pub RemarkId is Ordered, store.Row

pub RemarkId is Shown {
  fn text(self) -> Text { "{@group}/{@author}/{@number}" }
}

pub type Dependencies = List<RemarkId> where it.size <= max_dependencies

pub data Remark { dependencies: Dependencies, text: RemarkText }

// How many remarks reached the board before this one.
pub type Arrival = Size

// A laptop numbers each change to a setting, so that a late packet can't bring back an older one.
pub type Version = Int where 0 <= it <= max_version

pub data Screening { version: Version = 0, is_on: Bool = true }

// A pending remark's place in the teachers' queue, from 1.
pub type Ticket = Size

// How many decisions were made before this one.
pub type Decision = Size

pub type Verdict = approved | rejected
pub type Review = pending(Ticket) | decided(Verdict, Decision)

pub Review is store.Row

pub data Queued { ticket: Ticket, id: RemarkId, remark: Remark }

pub type PostOutcome = added | queued | repeated | still_pending | rejected | taken | over_quota

data ArrivalIndexes { id: store.Index<RemarkId> }

ArrivalIndexes is store.Indexes<Arrival, RemarkId> {
  fn add_keys(edit self, _arrival: Arrival, id: RemarkId) { @id.add(id) }
}

pub type Board {
  pub readonly size: Size = 0,
  pub readonly overdue: Arrival = 0,  // The wait is over for each remark before this.
  pub readonly remarks: store.Table<RemarkId, Remark, store.OnDisk> = store.Table(),
  pub readonly arrivals: store.Table<Arrival, RemarkId, store.OnDisk, ArrivalIndexes> =
    store.Table(),
  counts_by_author: store.Table<Name, Size> = store.Table(),
  screenings: store.Table<Name, Screening> = store.Table(),
  pub readonly last_ticket: Ticket = 0,
  pub readonly decided: Size = 0,
  // Each remark that has ever been pending has a review.
  pub readonly reviews: store.Table<RemarkId, Review, store.OnDisk> = store.Table(),
  pub readonly decisions: store.Table<Decision, RemarkId, store.OnDisk> = store.Table(),
  queue: store.Table<Ticket, RemarkId, store.OnDisk> = store.Table(),
  // The pending and rejected remarks. This is private, so that no feed can get at their text.
  withheld: store.Table<RemarkId, Remark, store.OnDisk> = store.Table(),
}

pub Board is store.Tables

pub fn Board.new() -> Board { Board {} }

fn Board.count_by(self, author: Name) -> Size { @counts_by_author.get(author) else 0 }

// An exempt author's remarks skip the queue, even in a screened group.
pub fn Board.post(edit self, id: RemarkId, remark: Remark, is_exempt: Bool) -> PostOutcome {
  // A new remark is queued or put on the board, unless its author has no quota left.
  claim if (old self).posted(id) is none {
    is_screened = not is_exempt and (old @screening(id.group)).is_on
    if old @count_by(id.author) < max_remarks_per_student {
      result == if is_screened { :queued } else { :added }
    } else {
      result is :over_quota
    }
  }

  claim if result is :added {
    @remarks.row(id) == remark and @arrivals.row(old @size) == id
  }

  claim if result is :queued {
    @posted(id) == remark
      and @last_ticket == old @last_ticket + 1
      and @reviews.row(id) == :pending(@last_ticket)
  }

  // A pending remark gives no reader anything to look at.
  claim if result is :queued { @size == old @size and @decided == old @decided }

  // Only a student's own new remarks use up their quota.
  claim every author: Name {
    is_charged = result is :added | :queued and author == id.author
    @count_by(author) == (old self).count_by(author) + if is_charged { 1 } else { 0 }
  }

  // A repeated packet is told where its remark stands, and changes nothing.
  claim if (old self).posted(id) is some(first) {
    if first != remark {
      result is :taken
    } else if @remarks.row(id) is not none {
      result is :repeated
    } else {
      result == if @awaits_decision(id) { :still_pending } else { :rejected }
    }
  }

  claim if result is not :added | :queued { identical(self, old self) }

  // Posting ends nobody's wait.
  claim @overdue == old @overdue

  if @remarks.get(id) is some(first) {
    return if first == remark { :repeated } else { :taken }
  }

  if @withheld.get(id) is some(first) {
    if first != remark { return :taken }
    return if @is_pending(id) { :still_pending } else { :rejected }
  }

  count = @count_by(id.author)
  if count >= max_remarks_per_student { return :over_quota }
  @counts_by_author.put(id.author, count + 1)
  if is_exempt or not @screening(id.group).is_on {
    @admit(id, remark)
    return :added
  }

  @last_ticket += 1
  @withheld.insert(id, remark)
  @reviews.insert(id, :pending(@last_ticket))
  @queue.insert(@last_ticket, id)
  :queued
}

fn Board.admit(edit self, id: RemarkId, remark: Remark) {
  @remarks.insert(id, remark)
  @arrivals.insert(@size, id)
  @size += 1
}

pub fn Board.end_waits_before(edit self, arrival: Arrival) {
  require arrival <= @size
  claim @overdue == max(old @overdue, arrival)

  @overdue = max(@overdue, arrival)
}

pub fn Board.id_at(self, arrival: Arrival) -> RemarkId {
  claim @arrivals.row(arrival) == result

  @arrivals.get(arrival) else panic("each arrival below the board's size has an id")
}

pub fn Board.arrival_of(self, id: RemarkId) -> Arrival? {
  claim match result {
    some(arrival) => @arrivals.row(arrival) == id
    none => @remarks.row(id) is none
  }

  if not @remarks.has(id) { return none }
  match @arrivals.all_with_key(it => it.id, id).limit(1).to_list() {
    [(arrival, found)] if found == id => arrival
    else => panic("the index has the arrival of each remark on the board")
  }
}

pub fn Board.remark(self, id: RemarkId) -> Remark {
  @remarks.get(id) else panic("this is only asked about a remark that has arrived")
}

// ## Screening

pub fn Board.screening(self, group: Name) -> Screening { @screenings.get(group) else Screening {} }

// Returns the setting that's now in force.
pub fn Board.screen(edit self, group: Name, wanted: Screening) -> Screening {
  spec was = old @screening(group)
  claim result == @screening(group)
  claim result == if wanted.version > was.version { wanted } else { was }
  claim @screenings.differs_only_at(old @screenings, group)
  claim identical(self, Board { ..old self, screenings: @screenings })

  if wanted.version > @screening(group).version { @screenings.put(group, wanted) }
  @screening(group)
}

pub fn Board.is_pending(self, id: RemarkId) -> Bool { @reviews.get(id) is some(:pending(_)) }

pub fn Board.is_rejected(self, id: RemarkId) -> Bool {
  @reviews.get(id) is some(:decided(:rejected, _))
}

// Returns the verdict that stands, or none if the remark hasn't been posted.
pub fn Board.decide(edit self, id: RemarkId, verdict: Verdict) -> Verdict? {
  // The first decision is final, and a remark that was never pending counts as approved.
  claim match old @reviews.row(id) {
    some(:pending(_)) => result == verdict and @reviews.row(id) == :decided(verdict, old @decided)
    some(:decided(first, _)) => result == first
    none => if @remarks.row(id) is none { result is none } else { result == :approved }
  }

  claim if not (old self).awaits_decision(id) { identical(self, old self) }
  claim @reviews.differs_only_at(old @reviews, id)

  // An approved remark is the latest to arrive, so its wait starts now.
  claim if (old self).awaits_decision(id) and verdict is :approved {
    @remarks.row(id) == old @withheld.row(id) and @arrivals.row(old @size) == id
  }

  claim @overdue == old @overdue and identical(@counts_by_author, old @counts_by_author)

  ticket = match @reviews.get(id) {
    some(:pending(place)) => place
    some(:decided(first, _)) => return first
    none => return if @remarks.has(id) { :approved } else { none }
  }

  @queue.remove(ticket)
  @reviews.put(id, :decided(verdict, @decided))
  @decisions.insert(@decided, id)
  @decided += 1
  if verdict is :approved {
    @admit(id, @pending_remark(id))
    @withheld.remove(id)
  }

  verdict
}

pub fn Board.id_decided(self, decision: Decision) -> RemarkId {
  @decisions.get(decision) else panic("each decision that has been made has an id")
}

pub fn Board.queue_size(self) -> Size { @queue.size() }

pub fn Board.has_ever_queued(self) -> Bool { @last_ticket > 0 }

// This is the only way to the text of a pending remark.
pub fn Board.queue_after(self, seen: Ticket, max_count: Size) -> List<Queued> {
  claim every queued in result {
    queued.ticket > seen
      and @queue.row(queued.ticket) == queued.id
      and @withheld.row(queued.id) == queued.remark
  }

  var found = List<Queued>()
  for (ticket, id) in @queue.all().after(seen).limit(max_count).to_list() {
    prove ticket > seen
    found.push(Queued { ticket, id, remark: @pending_remark(id) })
  }

  found
}

fn Board.pending_remark(self, id: RemarkId) -> Remark {
  @withheld.get(id) else panic("a pending remark is withheld")
}

// ## Terms for claims

// The remark that has this id, wherever it stands.
pub spec fn Board.posted(self, id: RemarkId) -> Remark? { @remarks.row(id) else @withheld.row(id) }

pub spec fn Board.awaits_decision(self, id: RemarkId) -> Bool {
  @reviews.row(id) is some(:pending(_))
}

pub spec fn Board.was_rejected(self, id: RemarkId) -> Bool {
  @reviews.row(id) is some(:decided(:rejected, _))
}

pub spec fn Board.is_rejected_among_first(self, id: RemarkId, count: Int) -> Bool {
  @reviews.row(id) is some(:decided(:rejected, decision)) and decision < count
}

// Whether the remark has been queued, and none of the first `count` decisions is about it.
pub spec fn Board.is_undecided_after(self, id: RemarkId, count: Int) -> Bool {
  @awaits_decision(id) or (@reviews.row(id) is some(:decided(_, decision)) and decision >= count)
}

// **A pending or rejected remark isn't on the board,** which is where feeds get their text. The
// queue has just the pending remarks, and each decision has a number.
spec fn Board.has_valid_reviews(self) -> Bool {
  (every id: RemarkId {
    is_withheld = @awaits_decision(id) or @was_rejected(id)
    (@withheld.row(id) is not none) == is_withheld
      and (@reviews.row(id) is none or (@remarks.row(id) is none) == is_withheld)
      and match @reviews.row(id) {
        some(:pending(ticket)) => 0 < ticket <= @last_ticket and @queue.row(ticket) == id
        some(:decided(_, decision)) => @last_ticket > 0 and @decisions.row(decision) == id
        none => true
      }
  })
    and (every ticket: Ticket {
      if @queue.row(ticket) is some(id) { @reviews.row(id) == :pending(ticket) }
    })
    and every decision: Decision {
      match @decisions.row(decision) {
        some(id) =>
          decision < @decided and @reviews.row(id) is some(:decided(_, its)) and its == decision
        none => decision >= @decided
      }
    }
}

// Each remark has one arrival, each arrival below the size has a remark, and the next one is free.
pub spec fn Board.is_valid(self) -> Bool {
  @overdue <= @size
    and @has_valid_reviews()
    and (every first: Arrival, second: Arrival {
      first == second
        or @arrivals.row(first) is none
        or @arrivals.row(first) != @arrivals.row(second)
    })
    and (every arrival: Arrival {
      match @arrivals.row(arrival) {
        some(id) => arrival < @size and @remarks.row(id) is not none
        none => arrival >= @size
      }
    })
    and (every id: RemarkId {
      if @remarks.row(id) is not none {
        any arrival: Arrival { @arrivals.row(arrival) == id }
      }
    })
}

// Whether this is `was` after more remarks have arrived, or more waits have ended.
pub spec fn Board.extends(self, was: Board) -> Bool {
  @size >= was.size
    and @overdue >= was.overdue
    and (every id: RemarkId {
      was.remarks.row(id) is none or @remarks.row(id) == was.remarks.row(id)
    })
    and every arrival: Arrival {
      was.arrivals.row(arrival) is none or @arrivals.row(arrival) == was.arrivals.row(arrival)
    }
}

// **Nothing is undone.** A remark that was posted keeps its text, a pending one keeps its ticket
// until a decision, a decision is final, and a setting only gives way to a higher version.
pub spec fn Board.undoes_nothing_of(self, was: Board) -> Bool {
  @last_ticket >= was.last_ticket
    and (every id: RemarkId {
      if was.posted(id) is not none {
        @posted(id) == was.posted(id)
          and (@reviews.row(id) == was.reviews.row(id)
            or (was.awaits_decision(id) and @reviews.row(id) is some(:decided(_, _))))
      }
    })
    and every group: Name {
      @screening(group) == was.screening(group)
        or @screening(group).version > was.screening(group).version
    }
}
