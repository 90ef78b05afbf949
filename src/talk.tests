// These tests leave out the network, so that no time passes between one request and the next.
import system { FakeDisk, FakeEnv }
import server/saved_state
import server/saved_state_disk

with Fs, Disk, FileInfo, FileControl = FakeDisk.new()

with Env = FakeEnv {
  vars: Map.of_pairs([("TOKENS", "ann:ann-0123456789abcdef,bob:bob-0123456789abcdef")]),
}

fn roster_with(teachers: List<Name>) -> Roster {
  Roster { tokens: config.tokens_from_env("TOKENS"), teachers }
}

fn ask(roster: Roster, datagram: Str) -> Text {
  envelope = protocol.open_envelope(datagram) else panic("it isn't a request")
  protocol.format_reply(respond(roster, envelope))
}

test "a student gets 500 READs a second, which take nothing from their posts or from the others" {
  roster = roster_with(teachers: [])
  with saved_state.Store = saved_state_disk.open_in(database, "data") {
    for _ in 0..2 {
      for _ in 0..500 {
        expect ask(roster, "READ ann-0123456789abcdef 9") == "AHEAD 0\n"
      }

      expect ask(roster, "READ ann-0123456789abcdef 9") == "BUSY\n"
      expect ask(roster, "READ bob-0123456789abcdef 9") == "AHEAD 0\n"
      expect ask(roster, "POST ann-0123456789abcdef m 1 :Hi") == "SAVED m/ann/1\n"
      _ = tasks.sleep(1s)
    }
  }
}

test "QUEUE counts toward a teacher's READs, and their other requests toward their POSTs" {
  roster = roster_with(teachers: ["ann"])
  with saved_state.Store = saved_state_disk.open_in(database, "data") {
    (verb, arguments) =
      each(("QUEUE", "0"), ("SCREEN", "m 0 on"), ("APPROVE", "m/bob/1"), ("REJECT", "m/bob/1"))
    replies = List.filled_by(501, _ => ask(roster, "{verb} ann-0123456789abcdef {arguments}"))
    expect replies.count(reply => reply != "BUSY\n") == if verb == "QUEUE" { 500 } else { 200 }
    expect (ask(roster, "READ ann-0123456789abcdef 9") == "BUSY\n") == (verb == "QUEUE")
    expect (ask(roster, "POST ann-0123456789abcdef m 1 :Hi") == "BUSY\n") == (verb != "QUEUE")
  }
}

table Kind      | request: Str {
  post          | "POST ann-0123456789abcdef art 1 :Hi"
  follow        | "FOLLOW ann-0123456789abcdef 1 maths"
  read_news     | "READ ann-0123456789abcdef 0"
  read_past_end | "READ ann-0123456789abcdef 9"
}

type Copies = Int where 1 <= it <= 40
type Tenths = Int where 0 <= it <= 15
data Volley { kind: Kind, copies: Copies, delay: Tenths }

data Exchange { asked: MonotonicTime, answered: MonotonicTime, reply: Text }

fn ask_after(delay: Duration, roster: Roster, datagram: Str) -> Exchange {
  _ = tasks.sleep(delay)
  asked = Clock.monotonic()
  reply = ask(roster, datagram)
  Exchange { asked, answered: Clock.monotonic(), reply }
}

// A class of 30 then fits in the 512 workers that a small machine has.
test "whatever a laptop sends, at most 16 of its requests are kept waiting" (volleys: [Volley; 4]) {
  roster = roster_with(teachers: [])
  with saved_state.Store = saved_state_disk.open_in(database, "data") {
    packets = volleys.flat_map(volley => List.filled(volley.copies, volley))
    (exchanges, bobs) = tasks.all(
      () => tasks.map(packets, each => ask_after(100ms * each.delay, roster, each.kind.request)),
      () => ask_after(900ms, roster, "READ bob-0123456789abcdef 0"),
    )

    expect bobs.reply == "FEED 0\n"
    waiting = exchanges.filter(each => each.answered - each.asked > 50ms)
    for latest in waiting {
      expect waiting.count(each => each.asked <= latest.asked < each.answered) <= 16
    }
  }
}

test "a laptop that repeats its READ 15 times a second is never told to wait" {
  roster = roster_with(teachers: [])
  with saved_state.Store = saved_state_disk.open_in(database, "data") {
    exchanges = tasks.map_index(75, i => ask_after(1s * i / 15, roster, Kind.read_news.request))
    expect exchanges.all(each => each.reply == "FEED 0\n")
  }
}
