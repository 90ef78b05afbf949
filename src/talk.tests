// These tests leave out the network, so that no time passes between one request and the next.
import system { FakeDisk, FakeEnv }
import server/saved_state
import server/saved_state_disk

with Fs, Disk, FileInfo, FileControl = FakeDisk.new()

with Env = FakeEnv {
  vars: Map.of_pairs([("TOKENS", "ann:ann-0123456789abcdef,bob:bob-0123456789abcdef")]),
}

fn ask(tokens: config.Tokens, datagram: Str) -> Text {
  envelope = protocol.open_envelope(datagram) else panic("it isn't a request")
  protocol.format_reply(respond(tokens, envelope))
}

test "a student gets 500 READs a second, which take nothing from their posts or from the others" {
  tokens = config.tokens_from_env("TOKENS")
  with saved_state.Store = saved_state_disk.open_in(database, "data") {
    for _ in 0..2 {
      for _ in 0..500 {
        expect ask(tokens, "READ ann-0123456789abcdef 9") == "AHEAD 0\n"
      }

      expect ask(tokens, "READ ann-0123456789abcdef 9") == "BUSY\n"
      expect ask(tokens, "READ bob-0123456789abcdef 9") == "AHEAD 0\n"
      expect ask(tokens, "POST ann-0123456789abcdef m 1 :Hi") == "SAVED m/ann/1\n"
      _ = tasks.sleep(1s)
    }
  }
}
