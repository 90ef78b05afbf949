// These tests run the real main on a simulated network, disk and clock.
import json
import tasks
import server/scenarios {
  checkpoint, kill, move_clock, power_loss, run_command, send_sigterm, set_disk_fault, start,
  start_command, udp_connect_to, wait, write_bytes,
}
import server/rules
import ./protocol { Verb }
import ./remarks { Remark, RemarkId }

with scenarios

const names: List<Text> = ["ann", "bob", "cat", "tess", "tom"]

fn token_of(student: Str) -> Text { "{student}-0123456789abcdef" }

fn broker_settings(flags: Str = "") -> List<Text> {
  tokens = names.map(name => "{name}:{token_of(name)}").join(",")
  "TOKENS={tokens} --listen 127.0.0.1:8090 {flags}".words().map(word => "{word}")
}

fn with_broker(flags: Str = "", scenario: fn()) {
  scenarios.run(main, settings: broker_settings(flags), scenario)
}

// Sends one datagram from the named socket, and returns the reply, which is empty if none came.
fn exchange(socket: Str, datagram: [u8]) -> Text {
  udp_connect_to(socket, 8090)
  write_bytes(socket, datagram, 5s).bytes().utf8_lossy().trim_end()
}

fn with_token(student: Str, request: Str) -> Text {
  (verb, arguments) = request.cut(' ')
  "{verb} {token_of(student)} {arguments else ""}"
}

fn ask(student: Str, request: Str) -> Text { exchange(student, with_token(student, request)) }

fn follow(reader: Str, list: Str) { expect ask(reader, "FOLLOW {list}") == "FOLLOWING {list}" }

fn expect_feed(reader: Str, count: Size, lines: [Str]) {
  expect ask(reader, "READ {count}") == "FEED {count}\n{lines.join("\n")}".trim_end()
}

// Returns the id on each line of the page that follows the first `count` lines.
fn read_ids(student: Str, count: Size) -> List<Text> {
  page = ask(student, "READ {count}")
  lines = page.lines()
  expect lines[0] == "FEED {count}"
  lines[1..].map(line => "{line.words().list()[2]}")
}

fn read_all_ids(student: Str) -> List<Text> {
  var ids = List<Text>()
  loop {
    page = read_ids(student, ids.size)
    if page.is_empty() { return ids }
    ids += page
  }
}

fn post_art(number: Size, text: Str) {
  expect ask("ann", "POST art {number} :{text}") == "SAVED art/ann/{number}"
}

// ## Rule 1: questions come first

test "a reader gets a question before its reply, and can ask for the same lines again" {
  with_broker(() => {
    follow("cat", "1 maths")
    expect ask("ann", "POST maths 2 maths/ann/1 art/bob/4 :Because.") == "SAVED maths/ann/2"
    expect_feed("cat", 0, [])
    for _ in 0..2 {
      expect ask("ann", "POST maths 1 :Why?") == "SAVED maths/ann/1"
    }

    reply = "2 REMARK maths/ann/2 maths/ann/1 art/bob/4 :Because."
    for _ in 0..2 { expect_feed("cat", 0, ["1 REMARK maths/ann/1 :Why?", reply]) }

    expect_feed("cat", 1, [reply])
    expect_feed("cat", 2, [])
    expect ask("cat", "READ 3") == "AHEAD 2"
    expect_feed("bob", 0, [])
  })
}

test "order passes through a group only for a reader who follows it" {
  with_broker("--wait 1h", () => {
    follow("cat", "1 maths")
    follow("bob", "1 maths art")
    expect ask("ann", "POST art 1 maths/ann/1 :Two.") == "SAVED art/ann/1"
    expect ask("ann", "POST maths 2 art/ann/1 :Three.") == "SAVED maths/ann/2"
    expect read_ids("cat", 0) == ["maths/ann/2"]
    expect_feed("bob", 0, [])
    expect ask("ann", "POST maths 1 :One.") == "SAVED maths/ann/1"
    expect read_ids("cat", 1) == ["maths/ann/1"]
    expect read_ids("bob", 0) == ["maths/ann/1", "art/ann/1", "maths/ann/2"]
  })
}

// A short text fills a page with its 32 lines, and a long one fills it with its bytes.
test "a reader who joins a group between pages gets its question before the reply" {
  with_broker(() => {
    text = each("Hi", "Hi".repeat(300))
    follow("bob", "1 maths")
    _ = tasks.map_index(
      40,
      i => exchange("socket-{i}", with_token("ann", "POST maths {i + 1} :{text}")),
    )
    expect ask("ann", "POST art 1 :Why?") == "SAVED art/ann/1"
    expect ask("ann", "POST maths 41 art/ann/1 :Because.") == "SAVED maths/ann/41"

    var ids = read_ids("bob", 0)
    expect ids.size == if text == "Hi" { 32 } else { 2 }
    follow("bob", "2 maths art")
    while ids.size < 42 {
      page = read_ids("bob", ids.size)
      expect not page.is_empty()
      ids += page
    }

    expect ids[40..] == ["art/ann/1", "maths/ann/41"]
  })
}

test "READs that are waiting all get a new remark at once, under the same number" {
  with_broker(() => {
    follow("cat", "1 maths")
    since = checkpoint()
    (pages, _) = simulate(
      only: [],
      () => tasks.all(
        () => tasks.map_index(3, i => exchange("socket-{i}", with_token("cat", "READ 0"))),
        () => {
          wait(200ms)
          expect ask("ann", "POST maths 1 :Why?") == "SAVED maths/ann/1"
        },
      ),
    )
    expect pages.all(page => page == "FEED 0\n1 REMARK maths/ann/1 :Why?")
    expect checkpoint().at - since.at < 900
    expect_feed("cat", 1, [])
  })
}

test "READs that are waiting go by the groups that are followed when their page is made" {
  with_broker(() => {
    follow("cat", "1 maths")
    (pages, _) = simulate(
      only: [],
      () => tasks.all(
        () => tasks.map_index(3, i => exchange("socket-{i}", with_token("cat", "READ 0"))),
        () => {
          follow("cat", "2 maths art")
          expect ask("ann", "POST maths 1 art/ann/1 :Because.") == "SAVED maths/ann/1"
          expect ask("ann", "POST art 1 :Why?") == "SAVED art/ann/1"
        },
      ),
    )

    in_order = "FEED 0\n1 REMARK art/ann/1 :Why?\n2 REMARK maths/ann/1 art/ann/1 :Because."
    expect pages.all(page => page == in_order)
  })
}

test "a question in the backlog is sent ahead of a new reply to it" {
  with_broker("--wait 1h", () => {
    post_art(1, "Why?")
    post_art(2, "Old.")
    follow("cat", "1 +art")
    expect ask("bob", "POST art 1 art/ann/1 :Because.") == "SAVED art/bob/1"
    expect_feed("cat", 0, ["1 REMARK art/ann/1 :Why?", "2 REMARK art/bob/1 art/ann/1 :Because."])
  })
}

// ## Rule 2: a stalled conversation delays no other

test "a reply to a pending remark is held past its wait, and an unrelated gap is marked" {
  with_broker("--teachers tess,tom --wait 2s", () => {
    follow("cat", "1 maths art")
    expect ask("ann", "POST maths 1 :Why?") == "PENDING maths/ann/1"
    expect ask("tess", "POST maths 1 maths/ann/1 :Because.") == "SAVED maths/tess/1"
    expect ask("tess", "POST art 1 art/bob/1 :Blue.") == "SAVED art/tess/1"
    wait(4s)
    expect_feed("cat", 0, ["1 GAP art/bob/1", "2 REMARK art/tess/1 art/bob/1 :Blue."])
    expect ask("tess", "APPROVE maths/ann/1") == "APPROVED maths/ann/1"
    expect_feed("cat", 2, [
      "3 REMARK maths/ann/1 :Why?",
      "4 REMARK maths/tess/1 maths/ann/1 :Because.",
    ])
  })
}

fn reject_anns_remarks(count: Size) {
  for number in 1..=count {
    expect ask("ann", "POST maths {number} :Rude.") == "PENDING maths/ann/{number}"
    expect ask("tess", "REJECT maths/ann/{number}") == "REJECTED maths/ann/{number}"
  }
}

fn post_replies_to_62_remarks() {
  for (number, first) in [(2, 1), (3, 32)] {
    rejected = List.filled_by(31, i => "maths/ann/{first + i}").join(" ")
    expect ask("tess", "POST maths {number} maths/tess/1 {rejected} :No.")
      == "SAVED maths/tess/{number}"
  }
}

test "one conversation's REMOVED markers don't hold up an unrelated new remark" {
  with_broker("--teachers tess,tom --wait 1h", () => {
    follow("cat", "1 maths art")
    reject_anns_remarks(62)
    post_replies_to_62_remarks()
    expect_feed("cat", 0, [])
    expect ask("tess", "POST maths 1 :Why?") == "SAVED maths/tess/1"
    expect ask("tess", "POST art 1 :Blue.") == "SAVED art/tess/1"
    ids = read_all_ids("cat")
    expect ids.size == 66 and ids[..12].has("art/tess/1")
  })
}

test "a new conversation's REMOVED markers don't hold up an unrelated new remark" {
  with_broker("--teachers tess,tom --wait 1h", () => {
    follow("cat", "1 maths art")
    reject_anns_remarks(62)
    expect ask("tess", "POST maths 1 :Why?") == "SAVED maths/tess/1"
    post_replies_to_62_remarks()
    expect ask("tess", "POST art 1 :Blue.") == "SAVED art/tess/1"
    ids = read_all_ids("cat")
    expect ids.size == 66 and ids[..12].has("art/tess/1")
  })
}

test "earlier remarks that have begun to go out are finished before those of the next group" {
  with_broker("--wait 1h", () => {
    for group in ["law", "art"] {
      for number in 1..=50 { _ = ask("ann", "POST {group} {number} :Hi") }
    }

    art = List.filled_by(50, i => "art/ann/{i + 1}")
    law = List.filled_by(50, i => "law/ann/{i + 1}")
    follow("cat", "1 art")
    expect read_ids("cat", 0) == art[..32]
    follow("cat", "2 art law")
    expect read_all_ids("cat") == art + law
  })
}

// ## Rule 3: no repeats

test "a repeated post is confirmed again, but its number can't be used for another remark" {
  with_broker(() => {
    for _ in 0..2 {
      expect ask("ann", "POST maths 1 :Why?") == "SAVED maths/ann/1"
    }

    expect ask("ann", "POST maths 1 :How?") == "TAKEN maths/ann/1"
    expect ask("ann", "POST maths 1 maths/bob/1 :Why?") == "TAKEN maths/ann/1"
    expect ask("ann", "POST art 1 :How?") == "SAVED art/ann/1"
    expect ask("bob", "POST maths 1 :How?") == "SAVED maths/bob/1"
  })
}

test "a repeat may name a dependency twice, but may not put them in another order" {
  with_broker("--wait 1h", () => {
    for dependencies in ["maths/ann/1 maths/ann/2", "maths/ann/1 maths/ann/2 maths/ann/1"] {
      expect ask("bob", "POST maths 1 {dependencies} :Yes.") == "SAVED maths/bob/1"
    }

    expect ask("bob", "POST maths 1 maths/ann/2 maths/ann/1 :Yes.") == "TAKEN maths/bob/1"
  })
}

test "of several remarks that claim one number at once, just one is saved" {
  with_broker(() => {
    replies = simulate(only: [], () => {
      tasks.map_index(3, i => exchange("socket-{i}", with_token("ann", "POST maths 1 :Try {i}")))
    })

    expect replies.sorted() == ["SAVED maths/ann/1", "TAKEN maths/ann/1", "TAKEN maths/ann/1"]
  })
}

// ## Rule 4: every remark arrives, from just the groups that are followed

test "a reader who leaves a group between pages gets no more of it" {
  with_broker(() => {
    follow("bob", "1 maths")
    for number in 1..=3 { _ = ask("ann", "POST maths {number} :{"Hi".repeat(300)}") }
    expect read_ids("bob", 0) == ["maths/ann/1", "maths/ann/2"]
    follow("bob", "2")
    expect_feed("bob", 2, [])

    // The laptop may have the first page already, so that can't change.
    expect read_ids("bob", 0) == ["maths/ann/1", "maths/ann/2"]
  })
}

test "a + leaves out that group's backlog, for that reader" {
  with_broker("--wait 1h", () => {
    post_art(1, "Old.")
    expect ask("ann", "POST maths 1 :Sum.") == "SAVED maths/ann/1"
    follow("cat", "1 maths +art")
    post_art(2, "New.")
    expect read_all_ids("cat") == ["maths/ann/1", "art/ann/2"]
    follow("bob", "1 art")
    expect read_all_ids("bob") == ["art/ann/1", "art/ann/2"]
  })
}

test "dropping the + brings the backlog" {
  with_broker("--wait 1h", () => {
    post_art(1, "Old.")
    follow("cat", "1 +art")
    post_art(2, "New.")
    expect_feed("cat", 0, ["1 REMARK art/ann/2 :New."])
    follow("cat", "2 art")
    expect_feed("cat", 1, ["2 REMARK art/ann/1 :Old."])
  })
}

test "adding a + sets a new starting point, whether the group was followed or not" {
  with_broker("--wait 1h", () => {
    follow("cat", "1 art")
    post_art(1, "One.")
    expect_feed("cat", 0, ["1 REMARK art/ann/1 :One."])
    post_art(2, "Two.")
    follow("cat", "2 +art")
    post_art(3, "Three.")
    expect_feed("cat", 1, ["2 REMARK art/ann/3 :Three."])
    follow("cat", "3")
    post_art(4, "Four.")
    follow("cat", "4 +art")
    post_art(5, "Five.")
    expect_feed("cat", 2, ["3 REMARK art/ann/5 :Five."])
  })
}

test "a remark that was pending at the starting point isn't backlog" {
  with_broker("--teachers tess,tom --wait 1h", () => {
    expect ask("ann", "POST art 1 :One.") == "PENDING art/ann/1"
    expect ask("ann", "POST art 2 :Two.") == "PENDING art/ann/2"
    expect ask("tess", "APPROVE art/ann/1") == "APPROVED art/ann/1"
    follow("cat", "1 +art")
    for id in ["art/ann/2", "art/ann/1"] { expect ask("tess", "APPROVE {id}") == "APPROVED {id}" }
    expect_feed("cat", 0, ["1 REMARK art/ann/2 :Two."])
  })
}

test "a remark that turns up after its GAP is held for a pending one, but its reply isn't" {
  with_broker("--teachers tess --wait 1s", () => {
    follow("cat", "1 maths")
    expect ask("tess", "POST maths 2 maths/tess/1 :Two.") == "SAVED maths/tess/2"
    wait(2s)
    expect_feed("cat", 0, ["1 GAP maths/tess/1", "2 REMARK maths/tess/2 maths/tess/1 :Two."])
    expect ask("ann", "POST maths 1 :Why?") == "PENDING maths/ann/1"
    expect ask("tess", "POST maths 1 maths/ann/1 :One.") == "SAVED maths/tess/1"
    expect ask("tess", "POST maths 3 maths/tess/1 :Three.") == "SAVED maths/tess/3"
    wait(2s)
    expect read_ids("cat", 2) == ["maths/tess/3"]
    expect ask("tess", "APPROVE maths/ann/1") == "APPROVED maths/ann/1"
    expect read_ids("cat", 3) == ["maths/ann/1", "maths/tess/1"]
  })
}

// ## Rule 5: waits and markers

test "a gap is marked after 30 seconds, whatever happens to the date" {
  with_broker(() => {
    follow("cat", "1 maths")
    expect ask("ann", "POST maths 2 maths/ann/1 :Because.") == "SAVED maths/ann/2"
    move_clock(each(-24h, 24h))
    wait(20s)

    // Neither a repeat nor a later remark puts the deadline off.
    expect ask("ann", "POST maths 2 maths/ann/1 :Because.") == "SAVED maths/ann/2"
    expect ask("bob", "POST maths 2 maths/bob/1 :Yes.") == "SAVED maths/bob/2"
    wait(8500ms)
    expect_feed("cat", 0, [])
    expect_feed("cat", 0, ["1 GAP maths/ann/1", "2 REMARK maths/ann/2 maths/ann/1 :Because."])
    expect_feed("cat", 2, [])
  })
}

test "a wait is as long as --wait says, and at most half a second longer" {
  with_broker("--wait 5s", () => {
    follow("cat", "1 maths")
    wait(50ms * each(0..5))  // The remark can arrive at any point between two ticks.
    expect ask("ann", "POST maths 2 maths/ann/1 :Because.") == "SAVED maths/ann/2"

    // Each exchange ends 100 ms after its reply, so those two delays cancel out.
    posted = checkpoint()
    wait(4600ms)
    expect ask("cat", "READ 0").starts_with("FEED 0\n1 GAP maths/ann/1\n")
    expect 5000 <= checkpoint().at - posted.at <= 5500
  })
}

test "a wait that can't be ended while the disk is full is ended afterward" {
  with_broker(() => {
    follow("cat", "1 maths")
    expect ask("ann", "POST maths 2 maths/ann/1 :Because.") == "SAVED maths/ann/2"
    set_disk_fault(:full)
    wait(31s)
    set_disk_fault(:ok)
    wait(5s)  // The store refuses writes until it has set its reserve of space aside again.
    expect ask("cat", "READ 0").starts_with("FEED 0\n1 GAP maths/ann/1\n")
  })
}

test "the time that the broker is down doesn't count toward a wait" {
  with_broker(() => {
    follow("cat", "1 maths")
    for number in [2, 4] {
      _ = ask("ann", "POST maths {number} maths/ann/{number - 1} :Because.")
    }

    expect_feed("cat", 0, [])
    power_loss()
    wait(1m)
    start([])
    expect_feed("cat", 0, [])
    expect ask("ann", "POST maths 1 :Why?") == "SAVED maths/ann/1"
    expect_feed("cat", 0, [
      "1 REMARK maths/ann/1 :Why?",
      "2 REMARK maths/ann/2 maths/ann/1 :Because.",
    ])
    wait(30s)
    expect ask("cat", "READ 2").starts_with("FEED 2\n3 GAP maths/ann/3\n")
  })
}

test "a wait starts at approval, and a remark that's rejected after its gap isn't marked again" {
  with_broker("--teachers tess,tom --wait 2s", () => {
    follow("cat", "1 maths art")
    expect ask("bob", "POST maths 1 maths/ann/1 :56.") == "PENDING maths/bob/1"
    wait(4s)
    expect_feed("cat", 0, [])
    expect ask("tess", "APPROVE maths/ann/1") == "UNKNOWN maths/ann/1"
    expect ask("tess", "APPROVE maths/bob/1") == "APPROVED maths/bob/1"
    expect_feed("cat", 0, [])
    wait(4s)
    expect_feed("cat", 0, ["1 GAP maths/ann/1", "2 REMARK maths/bob/1 maths/ann/1 :56."])

    expect ask("ann", "POST maths 1 :Rude.") == "PENDING maths/ann/1"
    expect ask("tess", "REJECT maths/ann/1") == "REJECTED maths/ann/1"
    expect ask("tess", "POST maths 1 maths/ann/1 :See me.") == "SAVED maths/tess/1"
    expect_feed("cat", 2, ["3 REMARK maths/tess/1 maths/ann/1 :See me."])
  })
}

test "a rejected remark is marked once, for a reader who's sent a reply and follows its group" {
  with_broker("--teachers tess,tom --wait 1h", () => {
    follow("cat", "1 maths art")
    expect ask("ann", "POST maths 1 maths/bob/9 :Rude.") == "PENDING maths/ann/1"
    expect ask("ann", "POST maths 2 maths/ann/1 :Sorry.") == "PENDING maths/ann/2"
    expect ask("ann", "POST art 1 maths/ann/1 :Hello.") == "PENDING art/ann/1"
    expect ask("tess", "REJECT maths/ann/1") == "REJECTED maths/ann/1"
    expect_feed("cat", 0, [])
    expect ask("ann", "POST maths 1 maths/bob/9 :Rude.") == "REJECTED maths/ann/1"
    expect ask("ann", "POST maths 1 :Polite.") == "TAKEN maths/ann/1"

    expect ask("tess", "APPROVE maths/ann/2") == "APPROVED maths/ann/2"
    expect_feed("cat", 0, ["1 REMOVED maths/ann/1", "2 REMARK maths/ann/2 maths/ann/1 :Sorry."])
    expect ask("tess", "APPROVE art/ann/1") == "APPROVED art/ann/1"
    expect_feed("cat", 2, ["3 REMARK art/ann/1 maths/ann/1 :Hello."])
    follow("bob", "1 art")
    expect_feed("bob", 0, ["1 REMARK art/ann/1 maths/ann/1 :Hello."])
  })
}

// ## Rule 6: nothing confirmed is lost

test "a remark is only confirmed once it's on disk" {
  with_broker(() => {
    set_disk_fault(:full)
    expect ask("ann", "POST maths 1 :Lost") == "BUSY"
    set_disk_fault(:ok)
    expect ask("ann", "POST maths 1 :Kept") == "SAVED maths/ann/1"

    power_loss()
    start([])
    expect ask("ann", "POST maths 1 :Lost") == "TAKEN maths/ann/1"
  })
}

test "a late or repeated FOLLOW doesn't bring back an older list of groups" {
  with_broker(() => {
    expect ask("ann", "FOLLOW 0") == "FOLLOWING 0"
    expect ask("ann", "FOLLOW 2 maths art maths") == "FOLLOWING 2 maths art"
    for request in ["FOLLOW 0", "FOLLOW 1 law", "FOLLOW 2 law"] {
      expect ask("ann", request) == "FOLLOWING 2 maths art"
    }

    follow("bob", "1 law")
    follow("ann", "3")
  })
}

test "no repeat, later list, late list or crash moves a starting point" {
  with_broker("--wait 1h", () => {
    post_art(1, "Old.")
    follow("cat", "1 +art")
    post_art(2, "New.")
    follow("cat", "1 +art")
    follow("cat", "2 +art maths")
    expect ask("cat", "FOLLOW 1 art") == "FOLLOWING 2 +art maths"
    power_loss()
    start([])
    expect ask("cat", "FOLLOW 0") == "FOLLOWING 2 +art maths"
    expect_feed("cat", 0, ["1 REMARK art/ann/2 :New."])
  })
}

// The next four run many times, each with a different fault inside `simulate`: a crash, a power
// loss, a full disk or a failed sync, at each write and sync in turn.
test "whatever fails, a confirmed remark is kept, even if it was a repeat that was confirmed" {
  set_time_limit(120s)
  with_broker(() => {
    follow("cat", "1 maths")
    post = with_token("ann", "POST maths 1 :Why?")
    replies = simulate(() => tasks.map_index(2, i => exchange("socket-{i}", post)))

    power_loss()
    start([])
    page = ask("cat", "READ 0")
    was_dropped = page == "FEED 0" and not replies.has("SAVED maths/ann/1")
    expect page == "FEED 0\n1 REMARK maths/ann/1 :Why?" or was_dropped
  })
}

test "whatever fails, a line that has been sent keeps its place" {
  set_time_limit(120s)
  with_broker("--wait 1s", () => {
    follow("cat", "1 maths")
    expect ask("ann", "POST maths 2 maths/ann/1 :Because.") == "SAVED maths/ann/2"
    sent = simulate(() => {
      wait(1s)
      ask("cat", "READ 0")
    })

    // If the feed had been lost, it would now be rebuilt without the marker.
    power_loss()
    start([])
    expect ask("ann", "POST maths 1 :Why?") == "SAVED maths/ann/1"
    _ = ask("cat", "READ 2")
    question = "REMARK maths/ann/1 :Why?"
    reply = "REMARK maths/ann/2 maths/ann/1 :Because."
    with_marker = "FEED 0\n1 GAP maths/ann/1\n2 {reply}\n3 {question}"
    without_marker = "FEED 0\n1 {question}\n2 {reply}"
    page = ask("cat", "READ 0")
    expect page == with_marker or (page == without_marker and not sent.contains("GAP"))
  })
}

test "whatever fails, a confirmed pending remark, decision or setting is kept" {
  set_time_limit(120s)
  with_broker("--teachers tess,tom --wait 2s", () => {
    follow("cat", "1 maths art")
    expect ask("ann", "POST maths 1 :Rude.") == "PENDING maths/ann/1"
    (posted, decided, screened) = simulate(
      () => tasks.all(
        () => ask("ann", "POST maths 2 :Why?"),
        () => ask("tess", "REJECT maths/ann/1"),
        () => ask("tom", "SCREEN art 2 off"),
      )
    )

    power_loss()
    start(broker_settings("--teachers tess,tom --wait 2s"))
    expect_feed("cat", 0, [])
    if posted == "PENDING maths/ann/2" {
      expect ask("tess", "REJECT maths/ann/2") == "REJECTED maths/ann/2"
    }

    if decided == "REJECTED maths/ann/1" { expect ask("tom", "APPROVE maths/ann/1") == decided }
    if screened == "SCREENING art 2 off" { expect ask("tom", "SCREEN art 1 on") == screened }
  })
}

test "whatever fails, a confirmed starting point is kept" {
  set_time_limit(120s)
  with_broker("--wait 1h", () => {
    post_art(1, "Old.")
    request = with_token("cat", "FOLLOW 1 +art")
    replies = simulate(() => tasks.map_index(2, i => exchange("socket-{i}", request)))

    power_loss()
    start([])
    post_art(2, "New.")
    was_kept = ask("cat", "FOLLOW 0") == "FOLLOWING 1 +art"
    expect was_kept or not replies.has("FOLLOWING 1 +art")
    follow("cat", "1 +art")
    expect ask("cat", "READ 0")
      == if was_kept { "FEED 0\n1 REMARK art/ann/2 :New." } else { "FEED 0" }
  })
}

// ## Rule 7: teachers see remarks first

test "a remark is pending until a teacher approves it, and that's final" {
  with_broker("--teachers tess,tom --wait 2s", () => {
    follow("cat", "1 maths art")
    for _ in 0..2 {
      expect ask("ann", "POST maths 1 :Why?") == "PENDING maths/ann/1"
    }

    expect_feed("cat", 0, [])
    expect ask("tess", "QUEUE 0") == "WAITING 0 1\n1 maths/ann/1 :Why?"
    expect ask("bob", "QUEUE 0") == "DENIED"
    for request in ["APPROVE maths/ann/1", "REJECT maths/ann/1", "SCREEN maths 1 off"] {
      expect ask("ann", request) == "DENIED"
    }

    expect ask("tess", "APPROVE maths/ann/1") == "APPROVED maths/ann/1"
    expect ask("tess", "REJECT maths/ann/1") == "APPROVED maths/ann/1"
    expect ask("ann", "POST maths 1 :Why?") == "SAVED maths/ann/1"
    expect_feed("cat", 0, ["1 REMARK maths/ann/1 :Why?"])
    expect ask("tess", "QUEUE 0") == "WAITING 0 0"
  })
}

test "turning screening off affects just that group's later remarks" {
  with_broker("--teachers tess,tom --wait 2s", () => {
    follow("cat", "1 maths art")
    expect ask("ann", "POST art 1 :One.") == "PENDING art/ann/1"
    expect ask("tess", "SCREEN art 0 off") == "SCREENING art 0 on"
    expect ask("tess", "SCREEN art 2 off") == "SCREENING art 2 off"
    expect ask("tess", "SCREEN art 1 on") == "SCREENING art 2 off"
    expect ask("ann", "POST art 2 :Two.") == "SAVED art/ann/2"
    expect ask("ann", "POST secret 1 :Three.") == "PENDING secret/ann/1"
    expect_feed("cat", 0, ["1 REMARK art/ann/2 :Two."])
    expect ask("tess", "QUEUE 1") == "WAITING 1 2\n2 secret/ann/1 :Three."
  })
}

fn anns_entries(first: Size, last: Size) -> Text {
  List.filled_by(last - first + 1, i => "{first + i} maths/ann/{first + i} :Hi").join("\n")
}

test "the queue comes in pages, and keeps its numbers after decisions and a crash" {
  with_broker("--teachers tess,tom --wait 2s", () => {
    follow("cat", "1 maths art")
    for number in 1..=40 { _ = ask("ann", "POST maths {number} :Hi") }
    expect ask("tess", "QUEUE 0") == "WAITING 0 40\n{anns_entries(1, 32)}"
    for request in ["APPROVE maths/ann/2", "REJECT maths/ann/40", "SCREEN art 1 off"] {
      _ = ask("tess", request)
    }

    power_loss()
    start(broker_settings("--teachers tess,tom --wait 2s"))
    expect ask("bob", "POST maths 1 :Hi") == "PENDING maths/bob/1"
    expect ask("bob", "POST art 1 :Hi") == "SAVED art/bob/1"
    expect ask("tess", "QUEUE 32") == "WAITING 32 39\n{anns_entries(33, 39)}\n41 maths/bob/1 :Hi"
    expect ask("tess", "APPROVE maths/ann/40") == "REJECTED maths/ann/40"
    expect read_ids("cat", 0) == ["maths/ann/2", "art/bob/1"]
  })
}

test "without teachers, no new remark is pending, and one that was stays so" {
  with_broker(() => {
    power_loss()
    start(broker_settings("--teachers tess,tom --wait 2s"))
    follow("cat", "1 maths art")
    expect ask("ann", "POST maths 1 :One.") == "PENDING maths/ann/1"
    start(broker_settings("--wait 2s"))
    expect ask("ann", "POST maths 1 :One.") == "PENDING maths/ann/1"
    expect ask("ann", "POST maths 2 :Two.") == "SAVED maths/ann/2"
    expect ask("tess", "QUEUE 0") == "DENIED"
    expect_feed("cat", 0, ["1 REMARK maths/ann/2 :Two."])
  })
}

test "a restart with other teachers keeps what's pending, and changes who may decide" {
  with_broker("--teachers tess --wait 1h", () => {
    expect ask("tom", "POST maths 1 :Hi") == "PENDING maths/tom/1"
    kill()
    start(broker_settings("--teachers tom --wait 1h"))
    expect ask("tom", "POST maths 1 :Hi") == "PENDING maths/tom/1"
    expect ask("tess", "APPROVE maths/tom/1") == "DENIED"
    expect ask("tess", "POST maths 1 :Hello") == "PENDING maths/tess/1"
    expect ask("tom", "QUEUE 0") == "WAITING 0 2\n1 maths/tom/1 :Hi\n2 maths/tess/1 :Hello"
    expect ask("tom", "QUEUE 9") == "WAITING 9 2"
    expect ask("tom", "APPROVE maths/tom/1") == "APPROVED maths/tom/1"
  })
}

test "teachers who decide at once get one verdict, and only an approval shows anyone the text" {
  with_broker("--teachers tess,tom --wait 1h", () => {
    follow("cat", "1 maths art")
    readers = ["ann", "cat", "tess"]
    for reader in readers { _ = ask(reader, "FOLLOW 2 maths") }
    expect ask("ann", "POST maths 1 :Why?") == "PENDING maths/ann/1"
    expect ask("tom", "POST maths 1 maths/ann/1 :Because.") == "SAVED maths/tom/1"
    decisions = [with_token("tess", "APPROVE maths/ann/1"), with_token("tom", "REJECT maths/ann/1")]
    first = each(0, 1)
    (pages, replies) = simulate(
      only: [],
      () => tasks.all(
        () => tasks.map(readers, reader => ask(reader, "READ 0")),
        () => tasks.map_index(4, i => exchange("socket-{i}", decisions[(first + i) % 2])),
      ),
    )

    (verdict, line) = if replies[0].starts_with("APPROVED") {
      ("APPROVED", "REMARK maths/ann/1 :Why?")
    } else {
      ("REJECTED", "REMOVED maths/ann/1")
    }

    expect replies.all(reply => reply == "{verdict} maths/ann/1")
    expect pages.all(page => page == "FEED 0\n1 {line}\n2 REMARK maths/tom/1 maths/ann/1 :Because.")
  })
}

// ## Tokens, bad requests and limits

test "a wrong token or a bad request is refused, and anything else gets no reply" {
  with_broker(() => {
    expect ask("eve", "POST maths 1 :Why?") == "DENIED"
    expect ask("ann", "POST maths one :Why?") == "BAD"
    for datagram in ["BAD\n", "SAVED maths/ann/1\n", "GET / HTTP/1.1\r\n"] {
      expect exchange("stranger", datagram) == ""
    }
  })
}

test "nobody learns anything of a token from a reply or the log, even by a near guess" {
  token = each("ann-0123456789abcdef", "another-secret-of-another-length")
  settings: List<Text> = ["TOKENS=ann:{token},bob:{token_of("bob")}", "--listen", "127.0.0.1:8090"]
  scenarios.run(main, settings: settings, () => {
    since = checkpoint()
    expect exchange("ann", "POST {token} maths 1 :Why?") == "SAVED maths/ann/1"
    expect exchange("ann", "POST {token} maths one :Why?") == "BAD"
    for guess in ["", "ann", token[..token.size - 1], "{token}0", token.upper_ascii()] {
      for request in [
        "POST {guess} maths 1 :Why?",
        "FOLLOW {guess} 0",
        "READ {guess} 9",
        "READ {guess} x",
      ] {
        expect exchange("stranger", request) == "DENIED"
      }
    }

    follow("bob", "1 maths")
    expect_feed("bob", 0, ["1 REMARK maths/ann/1 :Why?"])
    set_disk_fault(:full)
    expect exchange("ann", "POST {token} maths 2 :How?") == "BUSY"
    expect since.was_logged("can't answer") and not since.was_logged(token[..token.size - 1])
  })
}

test "a remark that's far too long, or isn't UTF-8, is refused and not ignored" {
  with_broker(() => {
    text = each(concat(["Why?".repeat(1_250)]), concat(["Café".bytes[..4]]))
    expect exchange("ann", concat([with_token("ann", "POST maths 1 :"), text])) == "BAD"
  })
}

test "a + is no part of a name, and a group can't be listed both with and without it" {
  with_broker("--wait 1h", () => {
    expect ask("cat", "FOLLOW 1 +art +art") == "FOLLOWING 1 +art"
    too_many = List.filled_by(65, i => if i < 33 { "g{i}" } else { "+g{i}" }).join(" ")
    for list in ["art +art", "+art art", "+", "++art", too_many[..]] {
      expect ask("cat", "FOLLOW 2 {list}") == "BAD"
    }

    expect ask("ann", "POST +art 1 :Hi") == "BAD"
    expect ask("cat", "FOLLOW 0") == "FOLLOWING 1 +art"
    follow("cat", "2 {List.filled_by(64, i => "+{i.zero_pad(32)}").join(" ")}")
  })
}

const max_ipv4_payload = 65_507

type Padding = Int where 0 <= it <= max_ipv4_payload

test "a request is answered, whatever follows its verb" (
  verb: Verb,
  has_token: Bool,
  rest: [u8],
  padding: Padding,
) {
  with_broker(() => {
    token = if has_token { "{token_of("ann")} " } else { "" }
    datagram = concat(["{verb.word} {token}", rest, "x".repeat(padding)])
    reply = exchange("ann", datagram.first_items(max_ipv4_payload))
    expect not reply.is_empty() and (reply == "DENIED") == (not has_token or verb.is_for_teachers)
  })
}

test "a laptop that floods the broker is told to wait, and the others aren't" {
  with_broker(() => {
    replies =
      tasks.map_index(230, i => exchange("socket-{i}", with_token("ann", "POST m {i + 1} :Hi")))
    expect replies.count(reply => reply.starts_with("SAVED")) == 200
    expect replies.count(reply => reply == "BUSY") == 30
    expect ask("bob", "POST m 1 :Hi") == "SAVED m/bob/1"
    expect_feed("ann", 0, [])
    expect ask("ann", "POST m 231 :Hi") == "SAVED m/ann/231"
  })
}

// At 20 a second, posting these would take over a quarter of an hour.
fn main_with_remarks_by_ann(count: Size) -> u8 {
  with saved_state.Store = saved_state_disk.open_in(database, "data") {
    database.change(rules.no_caller(), (state, _) => {
      for number in 1..=count {
        id = RemarkId { author: "ann", group: "old", number }
        _ = state.board.post(id, Remark { dependencies: [], text: "Hi" }, is_exempt: true)
      }
    })

    database.close()
  }

  main()
}

test "a student's remark after their 20,000th gets FULL, and goes to nobody" {
  set_time_limit(120s)
  scenarios.run(() => main_with_remarks_by_ann(19_999), settings: broker_settings(), () => {
    expect ask("ann", "POST maths 1 :Last") == "SAVED maths/ann/1"
    expect ask("ann", "POST maths 2 :One more") == "FULL maths/ann/2"
    expect ask("ann", "POST maths 1 :Last") == "SAVED maths/ann/1"
    expect ask("ann", "POST maths 1 :Other") == "TAKEN maths/ann/1"

    follow("ann", "1 maths")
    expect_feed("ann", 0, ["1 REMARK maths/ann/1 :Last"])
    expect ask("bob", "POST maths 1 :First") == "SAVED maths/bob/1"
    expect_feed("ann", 1, ["2 REMARK maths/bob/1 :First"])
  })
}

// ## Starting and stopping

test "a bad setting stops the broker from starting" {
  scenarios.run(main, autostart: false, () => {
    tokens = each("", "TOKENS=Ann/Smith:0123456789abcdef")
    expect run_command("{tokens} --listen 127.0.0.1:8090").exit_code == 2
  })
}

test "a token with a space in it is a bad setting, and its owner is named" {
  scenarios.run(main, autostart: false, () => {
    tokens = "ann:red apple green tree,bob:{token_of("bob")}"
    ended = run_command("TOKENS='{tokens}' --listen 127.0.0.1:8090")
    expect ended.exit_code == 2 and ended.stdout == "" and ended.stderr.contains("ann")
    expect not ["apple", "bob"].any(word => ended.stderr.contains(word))
  })
}

test "the broker starts just if a request can carry each token, in either form of TOKENS" {
  scenarios.run(main, autostart: false, () => {
    token = "redapple{each("", " ", "  ", ": ", " :", ":", "\u{a0}", "é", "+", "/")}greentree"
    tokens = each(
      "bob:{token_of("bob")},zed:{token}",
      json.encode(Map<Text, Text>.of_pairs([(token_of("bob"), "bob"), (token, "zed")])),
      " \{ {json.encode(token).replace(" ", `\u0020`)}: \"zed\" }",
    )
    request = "FOLLOW {token} 0"
    command = "TOKENS='{tokens}' --listen 127.0.0.1:8090"
    if protocol.open_envelope(request) is some(envelope) and envelope.token == token {
      broker = start_command(command)
      wait(1s)
      expect broker.stdout() == "ready\n" and exchange("zed", request) == "FOLLOWING 0"
    } else {
      ended = run_command(command)
      expect ended.exit_code == 2 and ended.stderr.contains("zed")
      expect not ["redapple", "greentree", "bob"].any(word => ended.stderr.contains(word))
    }
  })
}

test "a teacher who has no token is a bad setting" {
  scenarios.run(main, autostart: false, () => {
    teachers = each("zed", "tess,zed", "tess,", "Tess")
    expect run_command("{broker_settings().join(" ")} --teachers {teachers}").exit_code == 2
  })
}

test "SIGTERM stops the broker at once" {
  with_broker(() => {
    expect ask("ann", "POST maths 1 :Why?") == "SAVED maths/ann/1"
    since = checkpoint()
    send_sigterm()
    expect since.exit_codes() == [0] and checkpoint().at - since.at < 1000
  })
}
