test "a student who has used their quota can repeat a post, and others can still post" {
  var board = Board.new()
  remark = Remark { dependencies: [], text: "Why?" }
  first = RemarkId { author: "ann", group: "maths", number: 1 }
  for number in 1..=20_000 {
    expect board.post(RemarkId { ..first, number }, remark, is_exempt: true) == :added
  }

  expect board.post(RemarkId { ..first, group: "art" }, remark, is_exempt: true) == :over_quota
  expect board.post(first, remark, is_exempt: true) == :repeated
  expect board.post(RemarkId { ..first, author: "bob" }, remark, is_exempt: true) == :added
}

const why = Remark { dependencies: [], text: "Why?" }

fn anns(number: Number) -> RemarkId { RemarkId { author: "ann", group: "maths", number } }

test "a screened remark arrives only if its first decision approves it" {
  var board = Board.new()
  verdict = each(Verdict.all)
  expect board.decide(anns(1), each(Verdict.all)) is none
  expect board.post(anns(1), why, is_exempt: false) == :queued
  expect board.post(anns(1), why, is_exempt: each(false, true)) == :still_pending
  expect board.post(anns(1), Remark { ..why, text: "How?" }, is_exempt: true) == :taken
  expect board.size == 0

  expect board.decide(anns(1), verdict) == verdict
  for later in Verdict.all { expect board.decide(anns(1), later) == verdict }
  expect board.post(anns(1), Remark { ..why, text: "How?" }, is_exempt: true) == :taken
  repeat = board.post(anns(1), why, is_exempt: false)
  expect (repeat, board.size) == if verdict is :approved { (:repeated, 1) } else { (:rejected, 0) }
  expect board.is_rejected(anns(1)) == (verdict is :rejected)
}

test "a group's newest setting applies to its later remarks" {
  var board = Board.new()
  off = Screening { version: 2, is_on: false }
  expect board.screen("maths", Screening { ..off, version: 0 }).is_on
  expect board.post(anns(1), why, is_exempt: false) == :queued
  expect board.screen("maths", off) == off
  expect board.screen("maths", Screening { version: each(0..=2), is_on: true }) == off
  expect board.post(anns(1), why, is_exempt: false) == :still_pending
  expect board.post(anns(2), why, is_exempt: false) == :added
  expect board.decide(anns(2), :rejected) == :approved
  expect board.post(RemarkId { ..anns(2), group: "art" }, why, is_exempt: false) == :queued
}

test "a screened remark counts once toward the quota, whatever is decided" {
  var board = Board.new()
  board.counts_by_author.put("ann", 19_997)
  for number in 1..=2 {
    expect board.post(anns(number), why, is_exempt: false) == :queued
  }

  expect board.decide(anns(1), :approved) == :approved
  expect board.decide(anns(2), :rejected) == :rejected
  expect board.post(anns(3), why, is_exempt: false) == :queued
  expect board.post(anns(4), why, is_exempt: false) == :over_quota
  expect board.post(anns(3), why, is_exempt: false) == :still_pending
  expect board.decide(anns(3), :approved) == :approved
}
