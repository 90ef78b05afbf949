test "a student who has used their quota can repeat a post, and others can still post" {
  var board = Board.new()
  remark = Remark { dependencies: [], text: "Why?" }
  first = RemarkId { author: "ann", group: "maths", number: 1 }
  for number in 1..=20_000 {
    expect board.post(RemarkId { ..first, number }, remark) == :added
  }

  expect board.post(RemarkId { ..first, group: "art" }, remark) == :over_quota
  expect board.post(first, remark) == :repeated
  expect board.post(RemarkId { ..first, author: "bob" }, remark) == :added
}
