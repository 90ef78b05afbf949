import random
import ./feeds { Entry }
import ./readers { GroupList }
import ./remarks { Remark, RemarkId, Verdict }

// ## The rules in NOTES.md, on generated lessons
//
// With few remarks, random steps often repeat one, reply to one or make a loop.

type Group = art | law
type Student = bob | cat
type Listing = absent | plain | from_now
type Small = Int where 1 <= it <= 4
data Label { group: Group, number: Small }

type Step =
  | post(Label, after: (Label?, Label?))
  | submit(Label, after: (Label?, Label?))
  | decide(Label, Verdict)
  | post_chain(Group, after: Label)
  | follow(Student, version: Small, groups: (Listing, Listing))
  | end_one_wait
  | advance(Student, steps: Small)
  | catch_up(Student)

fn id_of(label: Label) -> RemarkId {
  RemarkId { author: "ann", group: label.group.name, number: label.number }
}

// No two long ones fit on a page, so a reader often changes groups partway through a backlog.
fn text_of(label: Label) -> Text {
  if label.number % 2 == 0 { "Text" } else { "Text".repeat(200) }
}

// What one reader has asked for and been sent.
type Desk {
  version: Int = 0,
  groups: List<Name> = ["art", "law"],
  backlogs: Map<Name, List<RemarkId>> = Map(),  // for each group with a `+`
  sent_for: Set<RemarkId> = Set(),  // what was needed when a GAP freed the remarks that needed it
  feed: List<Entry> = [],
}

// A plain record of the lesson, which judges each line without calling the broker's code.
type Lesson {
  has_teacher: Bool,
  posts: Map<RemarkId, List<RemarkId>> = Map(),  // in the order that they arrived or were approved
  pending: Map<RemarkId, List<RemarkId>> = Map(),
  rejected: Set<RemarkId> = Set(),
  overdue: Size = 0,
  desks: [Desk; 2] = [Desk {}, Desk {}],
}

fn Desk.lacks(self, id: RemarkId) -> Bool { @groups.has(id.group) and not @feed.has(:remark(id)) }

fn Desk.is_backlog(self, id: RemarkId) -> Bool {
  @backlogs.get(id.group) is some(backlog) and backlog.has(id)
}

fn Desk.awaits(self, id: RemarkId) -> Bool {
  @lacks(id) and not @feed.has(:gap(id)) and not @feed.has(:removed(id))
}

// Returns the unsent remarks that these depend on, directly or not.
fn Lesson.needed_by(self, desk: Desk, ids: [RemarkId]) -> Set<RemarkId> {
  var needed = Set<RemarkId>(), todo = copy ids
  while todo.pop() is some(id) {
    for dependency in @posts.get(id) else [] {
      if desk.lacks(dependency) and needed.add(dependency) { todo.push(dependency) }
    }
  }

  needed
}

// The same, but it stops at a marker.
fn Lesson.awaited_by(self, desk: Desk, ids: [RemarkId]) -> Set<RemarkId> {
  var seen = Set<RemarkId>(), todo = copy ids
  while todo.pop() is some(next) {
    for dependency in @posts.get(next) else [] {
      if desk.awaits(dependency) and seen.add(dependency) { todo.push(dependency) }
    }
  }

  seen
}

fn Lesson.is_held_for_teacher(self, desk: Desk, id: RemarkId) -> Bool {
  @awaited_by(desk, [id]).any(each => @pending.has(each))
}

fn Lesson.is_held(self, desk: Desk, id: RemarkId) -> Bool {
  @posts[id].any(dependency => desk.awaits(dependency) and not @rejected.has(dependency))
}

fn Lesson.is_withheld(self, id: RemarkId) -> Bool { @pending.has(id) or @rejected.has(id) }

// Returns those of the first remarks that may still be sent. One in the backlog may only if a
// remark outside it depends on it.
fn Lesson.unsent(self, desk: Desk, first: Size) -> List<RemarkId> {
  current = @posts.keys().filter(id => desk.lacks(id) and not desk.is_backlog(id))
  needed = @needed_by(desk, current + desk.sent_for.keys()).union(desk.sent_for)
  @posts.keys()[..first].filter(id => desk.lacks(id) and (current.has(id) or needed.has(id)))
}

fn Lesson.follow(edit self, student: Student, list: GroupList) {
  edit desk = @desks[Int(student)]
  if list.version <= desk.version { return }
  backlogs = Map.of(list.from_now, group => {
    (group, desk.backlogs.get(group) else @posts.keys().filter(id => id.group == group))
  })

  desk = Desk { ..desk, version: list.version, groups: list.groups, backlogs, sent_for: Set() }
}

fn Lesson.receive(edit self, student: Student, line: Line) {
  desk = @desks[Int(student)]
  entry: Entry = match line {
    :remark(id, remark) => {
      expect @posts.get(id) == remark.dependencies and @unsent(desk, @posts.size).has(id)
      expect not remark.dependencies.any(dependency => desk.awaits(dependency))
      :remark(id)
    }
    :gap(id) => {
      expect desk.awaits(id) and @needed_by(desk, @unsent(desk, @overdue)).has(id)
      expect not @posts.has(id) or @needed_by(desk, [id]).has(id)
      expect not @is_withheld(id) and not @is_held_for_teacher(desk, id)
      @desks[Int(student)].sent_for.extend(@unsent(desk, @posts.size))
      :gap(id)
    }
    :removed(id) => {
      expect desk.awaits(id) and @rejected.has(id)
      replies = @unsent(desk, @posts.size).filter(reply => @posts[reply].has(id))
      expect replies.any(reply => not @is_held(desk, reply))
      :removed(id)
    }
  }

  expect desk.groups.has(entry.id().group) and not desk.feed.has(entry)
  @desks[Int(student)].feed.push(entry)
}

fn Lesson.expect_nothing_due(self, student: Student) {
  desk = @desks[Int(student)]
  for arrival, id in @posts.keys() {
    if not desk.lacks(id) or desk.is_backlog(id) { continue }
    expect @is_held(desk, id) and (arrival >= @overdue or @is_held_for_teacher(desk, id))

    // The backlog alone holds nothing, so something must be missing, pending or in a loop.
    expect @awaited_by(desk, [id]).any(each => {
      if @posts.has(each) { @awaited_by(desk, [each]).has(each) } else { not @rejected.has(each) }
    })
  }
}

fn post(
  edit state: State,
  edit lesson: Lesson,
  label: Label,
  after: (Label?, Label?),
  is_exempt: Bool,
) {
  id = id_of(label)
  dependencies = [after.0, after.1].filter_map(each => each.map(id_of))
  _ = state.board.post(id, Remark { dependencies, text: text_of(label) }, is_exempt)
  if lesson.posts.has(id) or lesson.is_withheld(id) { return }
  if is_exempt { lesson.posts[id] = dependencies } else { lesson.pending[id] = dependencies }
}

// This is long enough to keep a search busy, and to make a joined group's earlier remarks wait.
fn post_chain(edit state: State, edit lesson: Lesson, group: Group, after: Label) {
  for number in reverse 1..=12 {
    id = RemarkId { author: "dan", group: group.name, number }
    question = if number == 1 { id_of(after) } else { RemarkId { ..id, number: number - 1 } }
    _ = state.board.post(id, Remark { dependencies: [question], text: "Text" }, is_exempt: true)
    if not lesson.posts.has(id) { lesson.posts[id] = [question] }
  }
}

fn take_step(edit state: State, edit lesson: Lesson, step: Step) {
  match step {
    :post(label, after) => post(edit state, edit lesson, label, after, is_exempt: true)
    :submit(label, after) => post(edit state, edit lesson, label, after, not lesson.has_teacher)
    :post_chain(group, after) => post_chain(edit state, edit lesson, group, after)
    :decide(label, verdict) => {
      id = id_of(label)
      _ = state.board.decide(id, verdict)
      dependencies = lesson.pending.swap_remove(id) else return
      if verdict is :approved { lesson.posts[id] = dependencies } else { lesson.rejected.add(id) }
    }
    :follow(student, version, (art, law)) => {
      listed: List<(Name, Listing)> = [("art", art), ("law", law)]
      groups = listed.filter(each => each.1 is not :absent).map(each => each.0)
      from_now = listed.filter(each => each.1 is :from_now).map(each => each.0)
      list = GroupList { version: version + 1, groups, from_now }
      state.readers.follow(state.board, student.name, list)
      lesson.follow(student, list)
    }
    :end_one_wait => {
      lesson.overdue = min(lesson.overdue + 1, lesson.posts.size)
      state.board.end_waits_before(lesson.overdue)
    }
    :advance(student, steps) => { _ = advance(edit state, edit lesson, student, steps) }
    :catch_up(student) => {
      steps = 100 * max(lesson.posts.size.ceil_div(8), 1)
      while advance(edit state, edit lesson, student, steps) > 0 {}
      expect state.readers.is_caught_up(state.board, student.name)
      lesson.expect_nothing_due(student)
    }
  }
}

// Returns how many lines were sent. Each is judged by the groups that the student follows then.
fn advance(edit state: State, edit lesson: Lesson, student: Student, steps: Size) -> Size {
  start = lesson.desks[Int(student)].feed.size
  page = state.new_page(student.name, start, steps)
  for line in page.lines { lesson.receive(student, line) }

  // A repeat of the READ gets the same page, and the feed has nothing beyond it.
  if not page.lines.is_empty() {
    expect state.new_page(student.name, start, steps).lines.is_empty()
  }

  expect state.lines(student.name, start, 100) == page.lines
  expect Page.of(start, page.lines).text == page.text
  page.lines.size
}

fn run_lesson(steps: [Step], has_teacher: Bool) {
  var state = State {}, lesson = Lesson { has_teacher }
  for student in Student.all {
    state.readers.follow(state.board, student.name, GroupList {
      version: 1,
      groups: ["art", "law"],
    })
  }

  for step in steps { take_step(edit state, edit lesson, step) }

  // Bob catches up before the last waits end, and Cat only afterward.
  take_step(edit state, edit lesson, :catch_up(:bob))
  for _ in 0..lesson.posts.size { take_step(edit state, edit lesson, :end_one_wait) }
  for student in Student.all { take_step(edit state, edit lesson, :catch_up(student)) }
}

test "in any lesson, each line is in order and nothing is held without a reason" (steps: [Step]) {
  for has_teacher in [false, true] { run_lesson(steps, has_teacher) }
}

fn any_label(edit rng: random.Rng) -> Label {
  Label { group: Group.all[rng.below(2)], number: 1 + rng.below(4) }
}

// Each remark names two others, so there are many loops, and events interrupt their searches.
fn tangled_step(edit rng: random.Rng) -> Step {
  label = any_label(edit rng)
  after = (some(any_label(edit rng)), some(any_label(edit rng)))
  student = Student.all[rng.below(2)]
  match rng.below(30) {
    0..=5 => :post(label, after)
    6..=8 => :submit(label, after)
    9..=12 => :decide(label, if rng.below(3) == 0 { :rejected } else { :approved })
    13..=16 => :end_one_wait
    17 => :follow(:cat, 1 + rng.below(4), (:plain, Listing.all[rng.below(2)]))
    18 | 19 => :catch_up(student)
    else => :advance(student, 1 + rng.below(4))
  }
}

test "each line fits the model, in a long lesson whose remarks are tangled together" (seed: Int) {
  var rng = random.new(seed)
  run_lesson(List.filled_by(150, _ => tangled_step(edit rng)), has_teacher: true)
}

test "each line fits the model, if students join a tangled lesson from now on" (seed: Int) {
  var rng = random.new(seed), steps = List<Step>()
  for version in 1..=4 {
    for _ in 0..rng.below(40) {
      steps.push(match tangled_step(edit rng) {
        :post(label, after) if rng.below(2) == 0 => :post(label, (after.0, none))
        :post(label, _) if rng.below(2) == 0 => :post(label, (none, none))
        other => other
      })
    }

    for student in Student.all {
      steps.push(:follow(student, version, (:from_now, Listing.all[rng.below(3)])))
    }
  }

  for has_teacher in [false, true] { run_lesson(steps, has_teacher) }
}

test "each line fits the model, if long chains hang from a tangled lesson" (seed: Int) {
  var rng = random.new(seed)
  var steps = List.filled_by(150, _ => tangled_step(edit rng))
  for group in Group.all {
    steps.insert(rng.below(50), :post_chain(group, any_label(edit rng)))
  }

  for _ in 0..24 { steps.insert(rng.below(100), :end_one_wait) }
  run_lesson(steps, has_teacher: true)
}

// ## The store's own checks

fn is_allowed(before: State, after: State) -> Bool {
  var tx = saved_state.fake_tx("", Moment.epoch())
  saved_state.run_rules(before, after, edit tx)
  tx.broken_rule is none
}

test "the store refuses a change that takes back a remark or a line" {
  var empty = State {}
  empty.readers.follow(empty.board, "bob", GroupList { version: 1, groups: ["art"] })
  var full = copy empty
  id = id_of(Label { group: :art, number: 1 })
  _ = full.board.post(id, Remark { dependencies: [], text: "Hi" }, is_exempt: true)
  _ = full.readers.advance(full.board, "bob", 10)

  expect is_allowed(empty, full)
  without_remark = State { board: copy empty.board, readers: copy full.readers }
  without_line = State { board: copy full.board, readers: copy empty.readers }
  expect not is_allowed(full, without_remark)
  expect not is_allowed(full, without_line)
}
