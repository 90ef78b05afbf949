// Answers each datagram with at most one of its own. A reply only tells of what's safely on disk.
import net
import tasks
import server/auth
import server/config
import server/rate
import server/rules
import server/saved_state
import server/slots
import server/store
import ./feeds { Position }
import ./pages { max_lines_per_page, Page }
import ./protocol { Envelope, Reply }
import ./readers { GroupList, Readers }
import ./remarks { Board, Name, PostOutcome, Remark, RemarkId, Screening, Ticket, Verdict }
import ./state { database, State }

// How long a READ waits for news, before it's answered with an empty page.
const read_wait = 1s

const max_steps_per_change = 500

// A request that's too long has to be received, so that it can be refused.
const max_udp_size = 65_535

// Each student's allowance, so that a laptop that's stuck in a loop can't crowd out the others.
const writes = rate.Rate { name: "writes", n: 20, per: 1s, burst: 200 }
const reads = rate.Rate { name: "reads", n: 500, per: 1s, burst: 500 }

// A READ holds a worker while it waits, and there may be only 512 for the whole class.
const open_reads = slots.Limit { name: "open reads", max_per_key: 16 }

pub data Roster { tokens: config.Tokens, teachers: List<Name> }

// With no teachers, nobody could approve a remark.
fn Roster.is_exempt(self, author: Name) -> Bool { @teachers.is_empty() or @teachers.has(author) }

data Datagram { sender: net.Peer, bytes: List<u8> }

// Gives each datagram a task of its own, until it's canceled or the socket fails.
pub fn serve(socket: net.Socket, roster: Roster) {
  tasks.workers<Datagram>(
    limits: tasks.request_limits,
    () => next_datagram(socket),
    datagram => handle_datagram(socket, roster, datagram),
  )
}

fn next_datagram(socket: net.Socket) -> tasks.Next<Datagram> {
  var bytes = List<u8>()
  match Udp.receive(socket, edit bytes, max_udp_size) {
    :ok(_, sender) => :ok(Datagram { sender, bytes })
    :refused | :timed_out => :not_yet
    :closed | :canceled | :malformed => :done
  }
}

fn handle_datagram(socket: net.Socket, roster: Roster, datagram: Datagram) {
  // Reply only to requests. Two servers that replied to each other's refusals would never stop.
  envelope = protocol.open_envelope(datagram.bytes) else return
  reply = respond(roster, envelope) catch e {
    Log.line("can't answer a request: {e}")
    Reply.busy
  }

  // If the reply is lost, here or on the network, the laptop will ask again.
  _ = Udp.reply(socket, datagram.sender, protocol.format_reply(reply))
}

fn respond(roster: Roster, envelope: Envelope) -> Reply {
  // Nobody can post, follow or read under another's name.
  claim before post(id, _, _) { is_signed_by(envelope, id.author) }
  claim before follow(reader, _) { is_signed_by(envelope, reader) }
  claim before read(reader, _) { is_signed_by(envelope, reader) }

  // Only a teacher can see the queue, screen or decide.
  claim before show_queue(_) { is_from_teacher(envelope, roster) }
  claim before screen(_, _) { is_from_teacher(envelope, roster) }
  claim before decide(_, _) { is_from_teacher(envelope, roster) }

  // A student can't skip the queue if there's a teacher.
  claim before post(id, _, is_exempt) {
    is_exempt == (roster.teachers.is_empty() or roster.teachers.has(id.author))
  }

  // Every wrong token gets the same reply, whatever the request and the real tokens are.
  claim if succeeds and auth.verify_token_text returned none { result is :denied }

  owner = auth.verify_token_text(envelope.token, roster.tokens) else return :denied
  sender = Name.of(owner.subject) else panic("the names are checked at startup")
  if envelope.verb.is_for_teachers and not roster.teachers.has(sender) { return :denied }
  request = protocol.parse_request(envelope, sender) else return :bad
  allowance = if request is :read(_) | :queue(_) { reads } else { writes }
  if not rate.spend(allowance, sender, 1) { return :busy }
  match request {
    :post(id, remark) => post(id, remark, roster.is_exempt(sender))
    :follow(wanted) => follow(sender, wanted)
    :read(start) => slots.try_run(open_reads, sender, () => read(sender, start)) else :busy
    :screen(group, wanted) => screen(group, wanted)
    :queue(seen) => show_queue(seen)
    :decide(id, verdict) => decide(id, verdict)
  }
}

spec fn is_signed_by(envelope: Envelope, student: Name) -> Bool {
  any auth.verify_token_text(token, _) returned answer {
    token == envelope.token and answer is some(owner) and owner.subject == student
  }
}

spec fn is_from_teacher(envelope: Envelope, roster: Roster) -> Bool {
  any teacher in roster.teachers { is_signed_by(envelope, teacher) }
}

fn post(id: RemarkId, remark: Remark, is_exempt: Bool) -> Reply {
  claim before Board.post(_, posted, content, skips_queue) {
    posted == id and content == remark and skips_queue == is_exempt
  }

  // SAVED is only said once the store has confirmed a change that added the remark, or found it.
  claim if succeeds and result is :saved(saved) {
    saved == id and any saved_state.Database<State>.change<PostOutcome>(_, _, _) returned outcome {
      outcome is :added | :repeated
    }
  }

  claim if succeeds and result is :pending(pending) {
    pending == id
      and any saved_state.Database<State>.change<PostOutcome>(_, _, _) returned outcome {
        outcome is :queued | :still_pending
      }
  }

  found = database.change(rules.no_caller(), (state, _) => state.board.post(id, remark, is_exempt))
  match found {
    :added | :repeated => :saved(id)
    :queued | :still_pending => :pending(id)
    :rejected => :rejected(id)
    :taken => :taken(id)
    :over_quota => :over_quota(id)
  }
}

fn screen(group: Name, wanted: Screening) -> Reply {
  // The reply has the setting that the store has confirmed.
  claim before Board.screen(_, named, setting) { named == group and setting == wanted }
  claim if succeeds {
    any saved_state.Database<State>.change<Screening>(_, _, _) returned setting {
      result == :screening(group, setting)
    }
  }

  in_force = database.change(rules.no_caller(), (state, _) => state.board.screen(group, wanted))
  :screening(group, in_force)
}

fn show_queue(seen: Ticket) -> Reply {
  store.read_state(database.state(), state => {
    Reply.waiting(seen, state.board.queue_size(), state.board.queue_after(seen, max_lines_per_page))
  })
}

fn decide(id: RemarkId, verdict: Verdict) -> Reply {
  // The reply has the verdict that the store has confirmed.
  claim before Board.decide(_, named, given) { named == id and given == verdict }
  claim if succeeds {
    any saved_state.Database<State>.change<Verdict?>(_, _, _) returned standing {
      (result == :approved(id)) == (standing == :approved)
        and (result == :rejected(id)) == (standing == :rejected)
    }
  }

  match database.change(rules.no_caller(), (state, _) => state.board.decide(id, verdict)) {
    some(:approved) => :approved(id)
    some(:rejected) => :rejected(id)
    none => :unknown(id)
  }
}

fn follow(reader: Name, wanted: GroupList) -> Reply {
  claim before Readers.follow(_, _, owner, list) { owner == reader and list == wanted }

  database.change(rules.no_caller(), (state, _) => {
    state.readers.follow(state.board, reader, wanted)
    Reply.following(state.readers.subscription(reader))
  })
}

// A page always starts just after the lines that the laptop says it has. So whichever packets are
// lost or reordered, none can bring a reply to a laptop ahead of its question.
fn read(reader: Name, start: Position) -> Reply {
  // It's this reader's feed that's read, from where the laptop has got to.
  claim before State.new_page(_, owner, first, _) { owner == reader and first == start }
  claim before State.lines(_, owner, first, _) { owner == reader and first == start }

  // A page that has gone into the feed is the one that's sent.
  claim if succeeds {
    every saved_state.Database<State>.change<Page>(_, _, _) returned page {
      page.lines.is_empty() or result == :page(page)
    }
  }

  feed_size = database.state().readers.feeds.size(reader)
  if start > feed_size { return :ahead(feed_size) }

  deadline = Clock.monotonic() + read_wait
  while not has_line(database.state(), reader, start) and Clock.monotonic() < deadline {
    if not is_caught_up(database.state(), reader) {
      page = database.change(rules.no_caller(), (state, _) => {
        state.new_page(reader, start, max_steps_per_change)
      })

      if not page.lines.is_empty() { return :page(page) }
    } else if not wait_for_news(reader, start, deadline) {
      break
    }
  }

  lines =
    store.read_state(database.state(), state => state.lines(reader, start, max_lines_per_page))
  :page(Page.of(start, lines))
}

// Returns false if there's none by the deadline.
fn wait_for_news(reader: Name, start: Position, deadline: MonotonicTime) -> Bool {
  // Another READ from the same student may be the one that extends the feed.
  news = database.watch(state => has_line(state, reader, start) or not is_caught_up(state, reader))
  news.key.wait_until(deadline - Clock.monotonic(), () => news.is_due())
}

fn has_line(state: State, reader: Name, position: Position) -> Bool {
  position < state.readers.feeds.size(reader)
}

fn is_caught_up(state: State, reader: Name) -> Bool {
  state.readers.is_caught_up(state.board, reader)
}
