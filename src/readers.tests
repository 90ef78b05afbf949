import random
import ./remarks { Remark, Verdict }

// Ann writes every remark here, and its id is written short: "m1" is remark 1 in the group "m".
type Class { board: Board = Board.new(), readers: Readers = Readers.new(), read: Size = 0 }

fn id_of(word: Str) -> RemarkId {
  RemarkId { author: "ann", group: word[..1], number: word[1..].to_int() else panic("bad id") }
}

fn class_following(groups: Str) -> Class {
  var class = Class {}
  class.follow(groups)
  class
}

fn Class.follow(edit self, groups: Str) {
  version = @readers.subscription("bob").version + 1
  @readers.follow(@board, "bob", GroupList {
    version,
    groups: groups.words().map(word => Name(word.trim_prefix("+"))),
    from_now: groups.words().filter_map(word => Name.of(try word.strip_prefix("+"))),
  })
}

fn Class.post(edit self, id: Str, after: Str = "", text: Str = "Text") {
  remark = Remark { dependencies: after.words().map(id_of), text }
  expect @board.post(id_of(id), remark, is_exempt: true) is :added | :repeated
}

fn Class.submit(edit self, id: Str, after: Str = "") {
  remark = Remark { dependencies: after.words().map(id_of), text: "Text" }
  expect @board.post(id_of(id), remark, is_exempt: false) == :queued
}

fn Class.decide(edit self, id: Str, verdict: Verdict) {
  expect @board.decide(id_of(id), verdict) == verdict
}

// Posts a group's remarks from `first` to `last`. Each names the one before it, if there is one.
fn Class.post_chain(edit self, group: Str, first: Size, last: Size, is_backward: Bool = false) {
  for index in first..=last {
    number = if is_backward { first + last - index } else { index }
    @post("{group}{number}", after: if number == 1 { "" } else { "{group}{number - 1}" })
  }
}

fn Class.submit_chain(edit self, group: Str, first: Size, last: Size) {
  for number in first..=last {
    @submit("{group}{number}", after: if number == 1 { "" } else { "{group}{number - 1}" })
  }
}

fn Class.end_waits(edit self) { @board.end_waits_before(@board.size) }

// Returns the entries that Bob hasn't read yet.
fn Class.news(edit self) -> Text {
  while not @readers.is_caught_up(@board, "bob") {
    _ = @readers.advance(@board, "bob", max_steps: 3)
  }

  @unread()
}

fn Class.next_page(edit self, max_steps: Size) -> Text {
  _ = @readers.advance(@board, "bob", max_steps)
  @unread()
}

fn Class.unread(edit self) -> Text {
  var words = List<Text>()
  for position in @read..@readers.feeds.size("bob") {
    words.push(match @readers.feeds.entry("bob", position) {
      :remark(id) => "{id.group}{id.number}"
      :gap(id) => "gap-{id.group}{id.number}"
      :removed(id) => "removed-{id.group}{id.number}"
    })
  }

  @read += words.size
  words.join(" ")
}

// Posts a remark that names `count` rejected ones of its own.
fn Class.post_after_rejected(edit self, id: Str, count: Size, after: Str = "") {
  rejected = List.filled_by(count, i => "{id}{1_000 + i}")
  for each in rejected {
    @submit(each)
    @decide(each, :rejected)
  }

  @post(id, after: "{after} {rejected.join(" ")}")
}

// Bob is up to date, and is waiting for m1, on which the other 299 depend.
fn class_with_long_stall(shape: Str) -> Class {
  var class = class_following("m a")
  match shape {
    "chain" => class.post_chain("m", 2, 300)
    "backward chain" => class.post_chain("m", 2, 300, is_backward: true)
    else => {
      for number in 2..=300 { class.post("m{number}", after: "m1") }
    }
  }

  expect class.news() == ""
  class
}

// Returns those of the first `count` lines that are about this group.
fn among_first(sent: Str, count: Size, group: Str) -> Text {
  lines = sent.words().list()
  lines.first_items(count).filter(line => (line.cut('-').1 else line).starts_with(group)).join(" ")
}

// Which earlier remark each one replies to.
type Shape = the_first | the_last | one_of_a_few | any_one

// Returns each remark with its question, in the order that the network delivers them.
fn conversation(group: Str, size: Size, shape: Shape, edit rng: random.Rng) -> List<(Text, Text)> {
  var posts: List<(Text, Text)> = [("{group}1", "")]
  for number in 2..=size {
    question = match shape {
      :the_first => 1
      :the_last => number - 1
      :one_of_a_few => 1 + rng.below(min(number - 1, 4))
      :any_one => 1 + rng.below(number - 1)
    }

    posts.push(("{group}{number}", "{group}{question}"))
  }

  rng.shuffle(edit posts)
  posts
}

// ## Rule 1: questions come first

test "a reply is held until all that it depends on has gone out" {
  var class = class_following("m")
  class.post("m4", after: "m3")
  class.post("m3", after: "m1 m2")
  expect class.news() == ""
  class.post("m1")
  expect class.news() == "m1"
  class.post("m2")
  expect class.news() == "m2 m3 m4"
  expect class.readers.holds.size() == 0
}

test "replies to one question go out in the order that they arrived" {
  var class = class_following("m")
  for reply in ["m3", "m9", "m2"] { class.post(reply, after: "m1") }
  class.post("m1")
  expect class.news() == "m1 m3 m9 m2"
}

test "a dependency in another group counts only if the reader follows that group" {
  var class = class_following("m a")
  class.post("m1", after: "x1")
  class.post("x2")
  class.post("m2", after: "x2")
  class.post("m3", after: "a1")
  expect class.news() == "m1 m2"
  class.post("a1")
  expect class.news() == "a1 m3"
}

test "a chain that's too long for one step still goes out in order" {
  var class = class_following("m")
  class.post_chain("m", 2, 6_000, is_backward: true)
  class.end_waits()
  expect class.news() == "gap-{List.filled_by(6_000, i => "m{i + 1}").join(" ")}"
}

test "a long chain is followed a step at a time, and a change of groups starts it again" {
  var class = class_following("m")
  class.post_chain("m", 2, 10, is_backward: true)
  class.post("m1", after: "a1")
  class.end_waits()
  _ = class.readers.advance(class.board, "bob", max_steps: 5)
  expect class.readers.trails.size() == 5

  class.follow("m a")
  expect class.news() == "gap-a1 m1 m2 m3 m4 m5 m6 m7 m8 m9 m10"
  expect class.readers.trails.size() == 0
}

// ## Rule 2: a stall or a backlog delays no other conversation

test "a stalled conversation doesn't delay another, even from the same student and group" {
  var class = class_following("m")
  class.post("m2", after: "m1")
  class.post("m4", after: "m3")
  class.post("m3")
  expect class.news() == "m3 m4"
}

test "an unrelated remark doesn't wait for a long stall that's being cleared" {
  var class = class_with_long_stall(each("chain", "backward chain", "many replies"))
  question_turns_up = each(false, true)
  if question_turns_up { class.post("m1") } else { class.end_waits() }

  // The backward chain is followed for 300 steps before any of it goes out.
  var sent = ""
  for _ in 0..each(0, 1, 10, 20) { sent.add(" {class.next_page(max_steps: 20)}") }
  class.post("a1")
  new_remarks = class.board.size - class.readers.cursors_of("bob").news.offered
  expect new_remarks <= 2
  page = class.next_page(max_steps: 10 * new_remarks)
  expect page.words().has("a1")

  stalled = "{sent} {page} {class.news()}".words().filter(word => word != "a1").join(" ")
  in_order = List.filled_by(300, i => "m{i + 1}").join(" ")
  expect stalled == if question_turns_up { in_order } else { "gap-{in_order}" }
}

test "an unrelated reply that's ahead of its question doesn't wait for a long stall" {
  var class = class_with_long_stall(each("chain", "backward chain", "many replies"))
  class.end_waits()
  _ = class.next_page(max_steps: 20)
  class.post("a2", after: "a1")
  class.post("a1")
  expect class.next_page(max_steps: 30).words().filter(word => word.starts_with("a"))
    == ["a1", "a2"]
}

test "conversations that are freed together take turns, even if one's lines overflow a page" {
  var class = class_following("m a x")
  for group in ["m", "a", "x"] {
    text = if group == "a" { "t".repeat(1_000) } else { "t".repeat(500) }
    for number in 2..=20 { class.post("{group}{number}", after: "{group}1", text: text) }
  }

  expect class.news() == ""
  for question in ["m1", "a1", "x1"] { class.post(question) }
  sent = List.filled_by(12, _ => class.next_page(max_steps: 500)).join(" ")
  expect ["m4", "a4", "x4"].all(reply => sent.words().has(reply))
}

test "a question that turns up after its marker doesn't get its conversation a second turn" {
  var class = class_following("m")
  for number in 2..=50 {
    class.post("m{number}", after: if number % 2 == 0 { "m1" } else { "m2" })
  }

  expect class.news() == ""
  class.end_waits()
  expect class.next_page(max_steps: 10).starts_with("gap-m1 m2")
  class.post("m1")
  expect class.next_page(max_steps: 20).words().has("m1")
  expect class.readers.waves.all().values().map(question => question.wave) == [0, 0]
}

test "a long backlog that's being fetched doesn't hold up another conversation" {
  var class = class_with_long_stall(each("chain", "backward chain"))
  for id in ["m1", "a1"] { class.post(id) }
  class.follow("+m +a")
  expect class.news() == ""
  class.post("m301", after: "m300")
  for _ in 0..each(1, 10, 20) { _ = class.next_page(max_steps: 20) }
  class.post("a3", after: "a2 a1")
  class.post("a2")
  expect class.next_page(max_steps: 50).words().filter(word => word.starts_with("a"))
    == ["a2", "a1", "a3"]
  expect class.news().ends_with("m299 m300 m301")
}

test "a long stall that's being cleared doesn't hold up a reply to the backlog" {
  var class = class_with_long_stall(each("chain", "backward chain", "many replies"))
  class.post("a1")
  class.follow("m +a")
  if each(false, true) { class.post("m1") } else { class.end_waits() }
  _ = class.next_page(max_steps: 40)
  class.post("a2", after: "a1")
  expect class.next_page(max_steps: 30).words().filter(word => word.starts_with("a"))
    == ["a1", "a2"]
}

type Event = question_turns_up | stall_is_overdue | groups_change | pages_go_out
type Few = Int where 1 <= it <= 5

test "a conversation that has all arrived goes out within a page, whatever a stalled one does" (
  shapes: (Shape, Shape),
  events: [[Event?; 2]; 5],
  size: Few,
  seed: Int,
) {
  stall_size = 200
  var class = class_following("m a"), rng = random.new(seed)
  for (id, after) in conversation("m", stall_size + 1, shapes.0, edit rng) {
    if id != "m1" { class.post(id, after) }
  }

  expect class.news() == ""
  var sent = List<Text>()
  for index, (id, after) in conversation("a", size, shapes.1, edit rng) {
    for event in events[index] {
      match event {
        some(:question_turns_up) => class.post("m1")
        some(:stall_is_overdue) => class.board.end_waits_before(stall_size)
        some(:groups_change) => class.follow("m a {index}")
        some(:pages_go_out) => sent += class.next_page(rng.below(100)).words().map(word => "{word}")
        none => {}
      }
    }

    class.post(id, after)
  }

  sent_before = sent.size
  while sent.count(word => word.starts_with("a")) < size {
    expect not class.readers.is_caught_up(class.board, "bob")
    sent += class.next_page(max_steps: 1).words().map(word => "{word}")
    expect sent.size - sent_before <= 32
  }
}

// ## Rule 2: REMOVED markers delay no other conversation

test "conversations that rejections free take turns" {
  var class = class_with_long_stall("many replies")
  for id in ["m1", "a1"] { class.submit(id) }
  class.post("a2", after: "a1")
  expect class.news() == ""
  for id in ["m1", "a1"] { class.decide(id, :rejected) }
  expect class.next_page(max_steps: 20).words().has("a2")
}

test "a new remark keeps its place with 8 markers, and lets a later one go first with 9" {
  var class = class_following("m a")
  count = each(8, 9)
  class.post_after_rejected("m1", count)
  class.post("a1")
  sent = class.news()
  expect sent.words().count() == count + 2
  expect if count == 8 { sent.ends_with("m1 a1") } else { sent.starts_with("a1") }
}

test "a remark waits under 10 lines for each new one ahead of it, whatever markers those need" {
  var class = class_following("m a")
  (ahead, is_chain, is_mixed) = (each(1, 2, 30), each(false, true), each(false, true))
  for number in 1..=ahead {
    question = if is_chain and number > 1 { "m{number - 1}" } else { "" }
    count = if is_mixed and number % 2 == 0 { 0 } else { 31 }
    class.post_after_rejected("m{number}", count, after: question)
  }

  class.post_after_rejected("a1", each(0, 1))
  if each(false, true) { class.end_waits() }
  expect class.news().words().list().find("a1") is some(position) and position < 10 * ahead
}

test "one conversation's REMOVED markers don't hold up a new reply to the backlog" {
  var class = Class {}
  class.post("a1")
  class.follow("m +a")
  class.post("m1000")
  replies = each(2, 10)
  for number in 1..=31 * replies { class.submit("m{number}") }
  for reply in 0..replies {
    pending = List.filled_by(31, i => "m{31 * reply + i + 1}")
    class.post("m{1_001 + reply}", after: "m1000 {pending.join(" ")}")
  }

  expect class.news() == "m1000"
  for number in 1..=31 * replies { class.decide("m{number}", :rejected) }
  class.post("a2", after: "a1")
  sent = class.news()
  expect among_first(sent, 31, "a") == "a1 a2"
  expect class.read == if replies == 2 { 67 } else { 323 }
}

// What sets off a conversation's markers, and what an unrelated new reply is held for.
type Trigger = rejections | its_question | a_reply_to_its_backlog
type Holdup = nothing | backlog | a_late_question

test "REMOVED markers hold up no new reply, whatever sets them off and whatever it's held for" (
  trigger: Trigger,
  holdup: Holdup,
  seed: Int,
) {
  var class = Class {}, rng = random.new(seed)
  (replies, markers) = [(2, 31), (6, 31), (12, 8), (60, 1), (40, 4)][rng.below(5)]
  is_backlog = trigger is :a_reply_to_its_backlog
  class.post("a1")
  class.post("a2", after: "a1")
  class.follow("m +a")
  if trigger is not :its_question { class.post("m1000") }
  for reply in 0..replies {
    pending = List.filled_by(markers, i => "m{markers * reply + i + 1}")
    for id in pending { class.submit(id) }
    question = if is_backlog { "m{1_000 + reply}" } else { "m1000" }
    class.post("m{1_001 + reply}", after: "{question} {pending.join(" ")}")
  }

  if is_backlog { class.follow("+m +a") }
  _ = class.news()
  for number in 1..=markers * replies { class.decide("m{number}", :rejected) }
  if is_backlog { class.post("m2000", after: "m{1_000 + replies}") } else { class.post("m1000") }
  _ = class.next_page(max_steps: rng.below(3) * rng.below(60))

  // Bob doesn't follow x, so these don't make him a reader who's behind.
  for number in 1..=rng.below(2) * 20 { class.post("x{number}") }
  class.post_after_rejected("a9", rng.below(2), after: ["", "a2", "a3"][Int(holdup)])
  if holdup is :a_late_question { class.post("a3") }
  expect among_first(class.news(), 32, "a").ends_with("a9")
}

// ## Rule 2: what's held for a teacher delays no other markers
//
// A whole class shares the broker, so what counts is how many steps each reader needs.

test "neither a long queue nor a decision on it puts its replies ahead of an unrelated marker" {
  var class = class_following("m a")
  for number in 1..=300 {
    class.submit("m{number}")
    class.post("m{1_000 + number}", after: "m1 m{number} m300")
  }

  class.end_waits()
  expect class.news() == ""
  class.decide("m1", :rejected)
  _ = class.next_page(max_steps: 310)
  class.post("a2", after: "a1")
  class.end_waits()
  expect class.next_page(max_steps: 10) == "gap-a1 a2"
}

test "a teacher who keeps deciding can't keep a search from ending" {
  var class = class_following("m a")
  class.submit_chain("m", 2, 100)
  for number in reverse 61..=100 { class.decide("m{number}", :approved) }
  class.post("a2", after: "a1")
  class.end_waits()

  // Each of the 70 approved remarks takes up to 5 steps, if the search passes it only once.
  var sent = ""
  for number in reverse 31..=60 {
    class.decide("m{number}", :approved)
    sent.add(" {class.next_page(max_steps: 12)}")
  }

  expect sent.words().list() == ["gap-a1", "a2"]
}

test "a held chain whose wait ends doesn't delay an unrelated gap" {
  var class = class_following("m a x")
  class.submit("x1")
  class.post("m1", after: "x1")
  class.post_chain("m", 2, 2_000)
  class.post("a2", after: "a1")
  expect class.news() == ""
  class.end_waits()
  expect class.next_page(max_steps: 300) == "gap-a1 a2"
  expect class.news() == ""
}

test "an approval that leaves a chain held doesn't delay an unrelated gap" {
  var class = class_following("m a x")
  is_first_freed = each(false, true)
  for number in 1..=30 {
    pending = "x{if is_first_freed { number } else { 31 - number }}"
    class.submit(pending)
    class.post("m{number}", after: if number == 1 { pending } else { "{pending} m{number - 1}" })
  }

  class.post_chain("m", 31, 2_000)
  class.submit("a1")
  class.post("a3", after: "a1 a2")
  class.end_waits()
  expect class.news() == ""
  for id in ["x1", "a1"] { class.decide(id, :approved) }
  page = class.next_page(max_steps: 200)
  expect among_first(page, 32, "a") == "a1 gap-a2 a3"
  expect among_first("{page} {class.news()}", 32, "m") == if is_first_freed { "m1" } else { "" }
}

test "a pending chain that's approved newest first doesn't delay an unrelated gap" {
  var class = class_following("m a")
  class.submit_chain("m", 1, 400)
  for number in reverse 2..=400 {
    class.decide("m{number}", :approved)
    if number % 50 != 2 { continue }
    class.post("a{number}", after: "a{number - 1}")
    expect class.next_page(max_steps: 1_000) == ""
    class.end_waits()
    expect class.next_page(max_steps: 100) == "gap-a{number - 1} a{number}"
  }

  expect class.news() == ""
}

test "a reader who was away as a held chain arrived passes each of its remarks in one step" {
  var class = class_following("m a")
  class.submit("m1")
  class.post_chain("m", 2, 500)
  class.post("a2", after: "a1")
  class.end_waits()
  expect class.next_page(max_steps: 600) == "gap-a1 a2"
}

// What keeps a reader busy, and why an unrelated conversation needs a GAP.
type Load = held_chain_is_overdue | held_chain_gets_a_decision | earlier_remarks
type Flaw = missing_question | a_loop | gap_behind_approval | gap_beside_decision

test "a short conversation gets its gap in few steps, whatever is held or was joined" (
  shapes: (Shape, Shape),
  load: Load,
  flaw: Flaw,
  seed: Int,
) {
  var rng = random.new(seed)
  var class = class_following(if load is :earlier_remarks { "a" } else { "a m" })
  class.post("m999", after: "m400")
  for (id, after) in conversation("m", 400, shapes.0, edit rng) {
    is_pending = load is not :earlier_remarks and id is "m1" | "m2"
    if is_pending { class.submit(id, after) } else { class.post(id, after) }
  }

  if load is not :held_chain_is_overdue { class.end_waits() }
  class.post("a9", after: "a5")
  only_the_reply = class.board.size
  for (id, after) in conversation("a", 5, shapes.1, edit rng) {
    match flaw {
      _ if id != "a1" => class.post(id, after)
      :missing_question => {}
      :a_loop => class.post(id, after: "a5")
      :gap_behind_approval => class.submit(id, after: "a7")
      :gap_beside_decision => class.post(id, after: "a8 a7")
    }
  }

  class.submit("a8")
  expect class.news() == ""
  if load is :earlier_remarks { class.follow("a m") }
  if load is :held_chain_gets_a_decision { class.decide("m2", :approved) }
  _ = class.next_page(rng.below(2) * rng.below(1_500))
  class.board.end_waits_before([only_the_reply, class.board.size][rng.below(2)])
  if flaw is :gap_behind_approval | :gap_beside_decision { _ = class.next_page(rng.below(200)) }
  if flaw is :gap_behind_approval { class.decide("a1", :approved) }
  if flaw is :gap_beside_decision { class.decide("a8", Verdict.all[rng.below(2)]) }
  expect List.filled_by(150, _ => class.next_page(max_steps: 1)).has("a9")
}

// ## Rule 2: joining or changing groups delays no conversation

test "a change of groups doesn't put an unrelated remark behind a long stall" {
  var class = class_with_long_stall(each("chain", "backward chain", "many replies"))
  class.end_waits()
  _ = class.next_page(max_steps: 20)
  class.follow("m a x")
  class.post("a1")
  expect class.next_page(max_steps: 10).words().has("a1")
}

test "adding an empty group doesn't put a short conversation behind an unrelated backlog" {
  var class = Class {}
  class.post_chain("m", 1, 5_000)
  class.post_chain("a", 1, 40)
  class.follow("+m +a")
  expect class.news() == ""
  class.post("m5001", after: "m5000")
  class.post("a41", after: "a40")
  page = class.next_page(max_steps: 500)
  class.follow("+m +a x")
  expect among_first("{page} {class.news()}", 100, "a").ends_with("a41") and class.read == 5_042
}

// Why a conversation that has all arrived, but for one remark, is still to be sent.
type Cause = a_late_question | a_reply_to_the_backlog | leaving_a_group

fn Class.post_held(edit self, group: Str, size: Size, cause: Cause, edit rng: random.Rng) {
  for (id, after) in conversation(group, size, Shape.all[rng.below(4)], edit rng) {
    match cause {
      :a_late_question => if after != "" { @post(id, after) }
      :a_reply_to_the_backlog => @post(id, after)
      :leaving_a_group => @post(id, after: "x1 {after}")
    }
  }
}

fn listing(group: Str, cause: Cause) -> Text {
  if cause is :a_reply_to_the_backlog { "+{group}" } else { group }
}

test "no change of groups puts a short conversation behind a long one" (
  causes: (Cause, Cause),
  seed: Int,
) {
  if causes is (:leaving_a_group, :leaving_a_group) { return }  // Both name x1, so they're related.
  var class = Class {}, rng = random.new(seed)
  class.post_held("m", 200, causes.0, edit rng)
  class.post_held("a", 8, causes.1, edit rng)
  groups = "{listing("m", causes.0)} {listing("a", causes.1)}"
  class.follow("{groups} x")
  expect class.news() == ""
  if causes.0 is not :leaving_a_group { class.post("m1") }
  if causes.1 is not :leaving_a_group { class.post("a1") }
  class.post("m201", after: "m200")
  class.post("a9", after: "a8")

  var sent = class.next_page(rng.below(100)), sent_before = 0
  for change in 0..=rng.below(3) {
    class.follow("{groups} {change}")
    sent_before = class.read
    sent.add(" {class.next_page(rng.below(100))}")
  }

  expect among_first("{sent} {class.news()}", sent_before + 64, "a").contains("a9")
}

test "a new remark doesn't wait for the earlier remarks of a group that has just been joined" {
  var class = if each(false, true) { class_following("m") } else { Class {} }
  expect class.news() == ""
  for number in 1..=5_000 { class.post("a{number}") }
  if each(false, true) { class.end_waits() }
  class.follow("m a")
  for id in ["m1", "a5001"] { class.post(id) }
  expect class.news() == "m1 a5001 {List.filled_by(5_000, i => "a{i + 1}").join(" ")}"
}

test "a new reply to one of a joined group's earlier remarks doesn't wait for the others" {
  var class = Class {}
  for number in 1..=5_000 { class.post("a{number}") }
  if each(false, true) { class.end_waits() }
  class.follow("m")
  expect class.news() == ""
  class.follow("m a")
  class.post("m1", after: "a5000")
  expect class.news() == "a5000 m1 {List.filled_by(4_999, i => "a{i + 1}").join(" ")}"
}

test "joining doesn't cut off an overdue conversation that's being sent" {
  var class = class_following("m")
  for number in 1..=200 { class.post("a{number}") }
  class.post_chain("m", 2, 35)
  class.post_chain("m", 37, 41)
  expect class.news() == ""
  class.end_waits()
  expect class.next_page(max_steps: 500).ends_with("m32")
  class.follow("m a")
  expect class.news().starts_with("m33 m34 m35 gap-m36 m37 m38 m39 m40 m41 a1 a2")
}

test "a reader who's behind still gets their own groups in order, ahead of a joined group" {
  var class = class_following("m")
  for id in ["a1", "m1", "a2", "m2"] { class.post(id) }
  for number in 3..=9 { class.post("a{number}") }
  class.follow("m a")
  class.post("m3")
  expect class.news() == "m1 m2 m3 a1 a2 a3 a4 a5 a6 a7 a8 a9"
}

// Where today's conversation stands when Bob joins the other group.
type Stage = unposted | unread | partly_sent | partly_sent_since_joining

test "joining puts no conversation behind a group's earlier remarks, and brings them all" (
  shapes: (Shape?, Shape),
  stage: Stage,
  seed: Int,
) {
  var class = Class {}, rng = random.new(seed), sent = ""
  for (id, after) in conversation("m", 200, shapes.0 else :the_first, edit rng) {
    class.post(id, after: if shapes.0 is none { "" } else { after })
  }

  class.post("m201")
  if rng.below(2) == 0 { class.end_waits() }
  groups = ["a", "a +m"][rng.below(2)]
  if stage is :unread | :partly_sent { class.follow(groups) }
  if rng.below(2) == 0 { expect class.news() == "" }
  if stage is :unposted {
    class.follow("a m")
    sent = class.next_page(rng.below(2) * rng.below(600))
  }

  for (id, after) in conversation("a", 8, shapes.1, edit rng) { class.post(id, after) }
  if stage is :partly_sent_since_joining { class.follow(groups) }
  while stage is :partly_sent | :partly_sent_since_joining and sent == "" {
    sent = class.next_page(max_steps: 1)
  }

  if stage is not :unposted or rng.below(2) == 0 { class.follow("a m") }
  class.post("a9", after: ["", "m201"][rng.below(2)])
  sent_before = class.read
  sent.add(" {class.news()}")
  expect among_first(sent, sent_before + 64, "a").words().count() == 9 and class.read == 210
}

// ## Rule 3: no repeats

test "a repeated post goes out once" {
  var class = class_following("m")
  for _ in 0..2 { class.post("m2", after: "m1") }
  for _ in 0..2 { class.post("m1") }
  expect class.news() == "m1 m2"
  class.post("m1")
  expect class.news() == ""
}

test "a question that turns up after its marker still goes out, once" {
  var class = class_following("m")
  class.post("m2", after: "m1")
  class.end_waits()
  expect class.news() == "gap-m1 m2"
  class.post("m1")
  expect class.news() == "m1"
  class.end_waits()
  expect class.news() == ""
}

// ## Rule 4: every remark arrives, as groups change

test "joining a group brings its earlier remarks, and rejoining doesn't repeat them" {
  var class = class_following("m")
  class.post("a2", after: "a1")
  class.post("a1")
  class.post("m1")
  expect class.news() == "m1"
  class.follow("m a")
  expect class.news() == "a1 a2"
  class.follow("m")
  class.post("a3")
  expect class.news() == ""
  class.follow("m a")
  expect class.news() == "a3"
}

test "leaving a group frees what was waiting for it, and drops what was held in it" {
  var class = class_following("m a")
  class.post("m1", after: "a1")
  class.post("a2", after: "m2")
  expect class.news() == ""
  class.follow("m")
  class.post("m2")
  expect class.news() == "m1 m2"
}

test "leaving a pending remark's group frees what was held for it" {
  var class = class_following("m a")
  class.submit("a1")
  class.post("m2", after: "a1 m1")
  class.end_waits()
  expect class.news() == ""
  class.follow("m")
  expect class.news() == "gap-m1 m2"
}

test "each group has its own starting point" {
  var class = class_following("+m")
  for id in ["m1", "a1"] { class.post(id) }
  class.follow("+a +m")
  for id in ["m2", "a2"] { class.post(id) }
  expect class.news() == "m1 m2 a2"
}

test "a reply brings just the backlog that it depends on, without any wait" {
  var class = Class {}
  for id in ["m1", "m2", "m3", "m4"] { class.post(id) }
  class.post("m5", after: "m1")
  class.post("m6", after: "m5")
  class.post("x1", after: "m4")
  class.follow("+m a")
  if each(false, true) { class.end_waits() }
  expect class.news() == ""
  reply = each("m7", "a1")
  class.post(reply, after: "m5 x1 m3")
  expect class.news() == "m1 m5 m3 {reply}"
  expect class.readers.needed.size() == 0 and class.readers.holds.size() == 0
  class.follow("m a")
  expect class.news() == "m2 m4 m6"
}

test "a reply brings no backlog while it's pending, or once its group has been left" {
  var class = Class {}
  class.post_chain("m", 2, 21, is_backward: true)
  class.follow("+m a")
  class.submit("a1", after: "m21")
  class.post("a2", after: "m21")
  expect class.next_page(max_steps: each(25, 100)) == ""
  class.follow("+m")
  class.post("m1")
  class.submit("m22", after: "m21")
  class.end_waits()
  expect class.news() == "m1"
}

test "a backlog remark causes no marker, and isn't sent when its question turns up" {
  var class = class_following(each("", "m"))
  class.submit("m8")
  class.post("m2", after: "m1")
  class.post("m4", after: "m3")
  class.post("m9", after: "m8")
  expect class.news() == ""
  class.follow("+m")
  class.post("m1")
  class.decide("m8", :rejected)
  class.end_waits()
  expect class.news() == "m1"
  expect class.readers.holds.size() == 0
}

test "a fetched remark keeps the wait that it had" {
  var class = Class {}
  class.post("m2", after: "m1")
  class.post("m5", after: "m6")
  class.post("m6", after: "m5")
  class.end_waits()
  class.post("m8", after: "m7")
  class.follow("+m")
  expect class.news() == ""
  class.post("m3", after: "m2")
  expect class.news() == "gap-m1 m2 m3"
  class.post("m4", after: "m5")
  expect class.news() == "gap-m5 m6 m4 m5"
  class.post("m9", after: "m8")
  expect class.news() == ""
  class.board.end_waits_before(4)
  expect class.news() == "gap-m7 m8 m9"
}

test "a loop in the backlog still goes out after its marker has freed the reply" {
  var class = Class {}
  class.post("m1", after: "m2")
  class.post("m2", after: "m1")
  class.post("m3", after: "m1")
  class.follow("+m")
  class.post("m4", after: "m3")
  expect class.news() == ""
  class.end_waits()
  expect class.news() == "gap-m1 m2 m3 m4 m1"
}

test "a fetched remark is held for a pending one, and brings a rejected one's marker" {
  var class = Class {}
  class.submit("m1")
  class.post("m2", after: "m1")
  class.follow("+m")
  class.post("m3", after: "m2")
  if each(false, true) { class.end_waits() }
  expect class.news() == ""
  verdict = each(Verdict.all)
  class.decide("m1", verdict)
  expect class.news() == if verdict is :approved { "m1 m2 m3" } else { "removed-m1 m2 m3" }
}

// ## Rule 4: what depends on a pending remark arrives after the decision

test "what depends on a pending remark is held past its wait, and other markers go ahead" {
  var class = class_following("m a")
  class.submit("m1", after: "m9")
  class.post("m3", after: "m2")
  class.post("m2", after: "m1")
  class.submit("x1")
  class.post("a2", after: "x1 a1")
  class.end_waits()
  expect class.news() == "gap-a1 a2"

  verdict = each(Verdict.all)
  class.decide("m1", verdict)
  expect class.news() == if verdict is :approved { "gap-m9 m1 m2 m3" } else { "removed-m1 m2 m3" }
  class.end_waits()
  expect class.news() == ""
  expect class.readers.parked.size() == 0 and class.readers.deferred.size() == 0
}

test "a rejection frees what was held for it, without any wait" {
  var class = class_following("m")
  for id in ["m1", "m2"] { class.submit(id) }
  class.post("m3", after: "m1 m2")
  class.post("m4", after: "m3")
  for id in each(["m1", "m2"], ["m2", "m1"]) {
    expect class.news() == ""
    class.decide(id, :rejected)
  }

  expect class.news() == "removed-m1 removed-m2 m3 m4"
  expect class.readers.holds.size() == 0
}

test "an approved remark's wait starts when it's approved" {
  var class = class_following("m")
  class.submit("m2", after: "m1")
  class.end_waits()
  class.decide("m2", :approved)
  expect class.news() == ""
  class.end_waits()
  expect class.news() == "gap-m1 m2"
}

test "an overdue remark gets its gaps marked after the last decision that it's held for" {
  var class = class_following("m")
  for id in ["m1", "m2"] { class.submit(id) }
  class.post("m4", after: "m1 m2 m3")
  class.end_waits()
  for id in each(["m1", "m2"], ["m2", "m1"]) {
    expect class.news() == ""
    class.decide(id, :rejected)
  }

  expect class.news() == "gap-m3 removed-m1 removed-m2 m4"
}

test "a remark that was first looked at in the middle of a search is still freed by a decision" {
  var class = class_following("m")
  class.submit("m1")
  class.post("m31", after: "m30 m40")
  class.end_waits()
  class.post_chain("m", 2, 30, is_backward: true)
  expect class.news() == ""
  class.submit("m40")
  class.decide("m1", :approved)
  expect class.news() == List.filled_by(30, i => "m{i + 1}").join(" ")
}

// ## Rule 5: markers

test "a question that never turns up gets one marker, which frees all of its replies" {
  var class = class_following("m")
  class.post("m2", after: "m1 x1")
  class.post("m3", after: "m1")
  class.end_waits()
  class.post("m4", after: "m1")
  class.post("m6", after: "m5")
  expect class.news() == "gap-m1 m2 m3 m4"
}

test "a reader who was away gets no marker for a question that has turned up since" {
  var class = class_following("m")
  class.post("m2", after: "m1")
  class.end_waits()
  class.post("m1")
  expect class.news() == "m1 m2"
}

test "the marker is for the remark that's missing, and not for one that's held behind it" {
  var class = class_following("m")
  class.post("m3", after: "m2")
  class.end_waits()
  class.post("m2", after: "m1")
  expect class.news() == "gap-m1 m2 m3"
}

test "a rejected remark gets one marker, once a reply to it is ready" {
  var class = class_following("m")
  class.submit("m1", after: "m9")
  class.submit("x1")
  for id in ["m1", "x1"] { class.decide(id, :rejected) }
  class.submit("m2", after: "m1")
  class.post("x2", after: "m1")
  class.end_waits()
  class.post("m4", after: "m1 x1 m3")
  expect class.news() == ""
  class.post("m3")
  expect class.news() == "m3 removed-m1 m4"
  class.decide("m2", :approved)
  expect class.news() == "m2"
}

test "a remark that's rejected after its gap gets no second marker" {
  var class = class_following("m")
  class.post("m2", after: "m1")
  class.end_waits()
  expect class.news() == "gap-m1 m2"
  class.submit("m1")
  class.post("m3", after: "m1")
  expect class.news() == "m3"
  class.decide("m1", :rejected)
  class.post("m4", after: "m1")
  expect class.news() == "m4"
}

// ## Rule 5: loops

test "remarks that name each other wait, and then a marker breaks the loop" {
  var class = class_following("m")
  class.post("m1", after: "m2")
  class.post("m2", after: "m1")
  expect class.news() == ""
  class.end_waits()
  expect class.news() == "gap-m1 m2 m1"
  expect class.readers.holds.size() == 0
}

test "two loops that overlap each get a marker" {
  var class = class_following("m")
  class.post("m1", after: "m2")
  class.post("m2", after: "m3")
  class.post("m3", after: "m2 m1")
  class.end_waits()
  expect class.news() == "gap-m2 gap-m1 m3 m2 m1"
}

test "a loop that depends on a pending remark isn't broken until the decision" {
  var class = class_following("m")
  class.post("m1", after: each("m2 m3", "m3 m2"))
  class.post("m2", after: "m1")
  class.post("m3", after: "m4")
  class.submit("m4")
  class.end_waits()
  expect class.news() == ""
  class.decide("m4", :approved)
  expect class.news() == "m4 m3 gap-m1 m2 m1"
}

test "a loop is cleared even if a reply to it is held for a pending remark" {
  var class = class_following("m")
  class.post("m5", after: "m1 m3")
  class.post("m1", after: "m2")
  class.post("m2", after: "m1")
  class.post("m3", after: "m4")
  class.submit("m4")
  class.end_waits()
  expect class.news() == "gap-m1 m2 m1"
}

test "a pending remark that closes a loop gets it a gap only if it's approved" {
  var class = class_following("m")
  class.post("m1", after: "m2")
  class.post("m2", after: "m3")
  class.submit("m3", after: "m1")
  class.end_waits()
  expect class.news() == ""
  verdict = each(Verdict.all)
  class.decide("m3", verdict)
  expect class.news() == if verdict is :approved { "gap-m1 m3 m2 m1" } else { "removed-m3 m2 m1" }
}

// ## Rows that older builds saved

test "each of an older build's cursors goes to its own job" {
  Cursors { news, lanes, trail, parking, joining, glances } = Cursors.upgrade(CursorsV1 {
    offered: 1,
    previewed: 2,
    steps_ahead: 3,
    woken: 4,
    heard: 5,
    next_wave: 6,
    next_rejection: 7,
    next_fetch: 8,
    lane: :backlog,
    is_mid_turn: true,
    settled: 9,
    chasing: id_of("m1"),
    resume_from: 10,
    resume_end: 11,
    recheck_end: 12,
    revisited: 13,
    carried: 14,
    recheck_from: 15,
    suspect: 16,
    glanced: 17,
    quiet_steps: 18,
    glanced_back: Span { start: 19, end: 20 },
  })

  expect [news.offered, news.previewed, news.steps_ahead] == [1, 2, 3]
  expect [lanes.woken, lanes.heard] == [4, 5] and lanes.lane is :backlog and lanes.is_mid_turn
  expect [lanes.next_wave, lanes.next_rejection, lanes.next_fetch] == [6, 7, 8]
  expect trail.settled == 9 and trail.chasing == id_of("m1")
  expect [parking.handled, parking.counted] == [10, 11]
  expect [joining.changed_at, joining.holds_updated] == [12, 13]
  expect [joining.finished, joining.swept] == [14, 15]
  expect glances.suspect == 16 and [glances.glanced, glances.quiet_steps] == [17, 18]
  expect glances.glanced_back == Span { start: 19, end: 20 }
}

test "an older build's question keeps its lane and its place" {
  (is_from_rejection, lane) = each((false, Lane.questions), (true, Lane.rejections))
  expect Question.upgrade(QuestionV1 { wave: 1, position: 2, is_from_rejection })
    == Question { lane, wave: 1, position: 2 }
}

test "an older build's earlier remarks were begun unless they start at 0" {
  (start, was_begun) = each((0, false), (1, true))
  expect Earlier.upgrade(Span { start, end: 5 })
    == Earlier { arrivals: Span { start, end: 5 }, was_begun }
}
