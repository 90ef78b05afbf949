// Answers each datagram with at most one of its own. A reply only tells of what's safely on disk.
import net
import tasks
import server/auth
import server/config
import server/rules
import ./protocol { Envelope, Reply }
import ./readers { Subscription }
import ./remarks { Name, Remark, RemarkId }
import ./state { database }

data Datagram { sender: net.Peer, bytes: List<u8> }

// Gives each datagram a task of its own, until it's canceled or the socket fails.
pub fn serve(socket: net.Socket, tokens: config.Tokens) {
  tasks.workers<Datagram>(
    limits: tasks.request_limits,
    () => next_datagram(socket),
    datagram => handle_datagram(socket, tokens, datagram),
  )
}

fn next_datagram(socket: net.Socket) -> tasks.Next<Datagram> {
  var bytes = List<u8>()
  match Udp.receive(socket, edit bytes, protocol.max_datagram_size) {
    :ok(_, sender) => :ok(Datagram { sender, bytes })
    :refused | :timed_out => :not_yet
    :closed | :canceled | :malformed => :done
  }
}

fn handle_datagram(socket: net.Socket, tokens: config.Tokens, datagram: Datagram) {
  // Reply only to requests. Two servers that replied to each other's refusals would never stop.
  envelope = protocol.open_envelope(datagram.bytes) else return
  reply = respond(tokens, envelope) catch e {
    Log.line("can't answer a request: {e}")
    Reply.busy
  }

  // If the reply is lost, here or on the network, the laptop will ask again.
  _ = Udp.reply(socket, datagram.sender, protocol.format_reply(reply))
}

fn respond(tokens: config.Tokens, envelope: Envelope) -> Reply {
  owner = auth.verify_token_text(envelope.token, tokens) else return :denied
  student = Name.of(owner.subject) else panic("the names are checked at startup")
  request = protocol.parse_request(envelope, student) else return :bad
  match request {
    :post(id, remark) => post(id, remark)
    :follow(wanted) => follow(student, wanted)
  }
}

fn post(id: RemarkId, remark: Remark) -> Reply {
  match database.change(rules.no_caller(), (state, _) => state.board.post(id, remark)) {
    :added | :repeated => :saved(id)
    :taken => :taken(id)
    :over_quota => :over_quota(id)
  }
}

fn follow(reader: Name, wanted: Subscription) -> Reply {
  database.change(rules.no_caller(), (state, _) => {
    state.readers.follow(reader, wanted)
    Reply.following(state.readers.subscription(reader))
  })
}
