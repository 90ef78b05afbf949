// TOKENS=NAME:TOKEN,… broker --listen HOST:PORT [--data DIR] [--wait 30s] [--teachers NAME,…]
//
// A UDP broker for classroom discussions. README.md describes its protocol.
import cli
import error
import json
import net
import serving
import settings
import system
import tasks
import server/config
import server/saved_state
import server/saved_state_disk
import ./feeds
import ./readers
import ./remarks { Name }
import ./state { database }
import ./talk { Roster }
import ./timer

// A feed only grows by a page that a READ is about to send.
claim never uses feeds.Feeds.append except [readers.Readers.advance]
claim never uses readers.Readers.advance except [state.State.new_page]
claim never uses state.State.new_page except [talk.read]

// Nothing posts, follows or reads for a student, except a request whose token has been checked.
claim never uses remarks.Board.post except [talk.respond]
claim never uses readers.Readers.follow except [talk.respond]
claim never uses state.State.lines except [talk.respond]

// Nor does anything else act for a teacher.
claim never uses remarks.Board.screen except [talk.screen]
claim never uses remarks.Board.decide except [talk.decide]
claim never uses remarks.Board.queue_after except [talk.show_queue]
claim never uses talk.show_queue except [talk.respond]
claim never uses talk.screen except [talk.respond]
claim never uses talk.decide except [talk.respond]

// Only the timer ends a wait.
claim never uses remarks.Board.end_waits_before except [timer.end_waits]
claim never uses timer.end_waits except [timer.run]

data Options is cli.Cli {
  listen: net.Address,   // where the laptops send their packets
  data: cli.File?,       // the folder that holds the discussions (data by default)
  wait: Duration = 30s,  // how long a remark waits for a missing one
  teachers: Text?,       // the names in TOKENS that approve remarks, with commas between them
}

fn read_tokens() -> config.Tokens {
  tokens = config.tokens_from_env("TOKENS")
  if tokens.names().any(name => Name.of(name) is none) {
    fail config.exit_error(2, "a name in TOKENS must have 1 to 32 of a-z, 0-9, - and _")
  }

  if owner_of_spaced_token() is some(name) {
    fail config.exit_error(2, "{name}'s token in TOKENS has a space, so no request can carry it")
  }

  tokens
}

// The library only keeps hashes, so this reads TOKENS again, in either of the forms that it takes.
fn owner_of_spaced_token() -> Text? {
  setting = (try settings.secret("TOKENS")).expose()
  text = Str(setting)
  if json.try_decode<Map<Text, Text>>(text) is some(owners) {
    for token, name in owners {
      if token.has(' ') { return name }
    }
  } else {
    for pair in text.split(',') {
      if pair.cut(':') is (name, some(token)) and token.has(' ') { return name }
    }
  }

  none
}

fn read_teachers(names: Text?, tokens: config.Tokens) -> List<Name> {
  list = names else return []
  list.split(',').map(name => {
    if not tokens.names().any(known => known == name) {
      fail config.exit_error(2, "each name in --teachers must be in TOKENS")
    }

    Name(name)
  })
}

fn run_broker(options: Options, roster: Roster) {
  _serving = serving.begin()
  socket = net.listen_udp(options.listen.host, options.listen.port)
  Console.line("ready")
  was_told_to_stop = tasks.cancel_when(
    () => {
      tasks.cancel_when(() => talk.serve(socket, roster), () => timer.run(options.wait))
      tasks.is_canceled()
    },
    () => { _ = Signal.wait_for_term() },
  )
  if not was_told_to_stop { fail error.other("the socket failed") }
}

// The exit code is 2 for a bad setting, 3 if the data is in use, 4 if it's damaged, and 1 for any
// other failure.
fn main() {
  system.private_file_modes()  // so that this machine's other users can't read what it saves
  options = cli.read<Options>("broker")
  tokens = read_tokens()
  roster = Roster { teachers: read_teachers(options.teachers, tokens), tokens }
  data: Path = options.data?.path() else "data"
  with saved_state.Store = saved_state_disk.open_in(database, data) {
    database.upkeep().run(() => run_broker(options, roster))
  }
}
