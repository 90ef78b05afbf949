fn parse(datagram: Str) -> Request? { parse_request(try open_envelope(datagram), "ann") }

test "a post has a group, a number, its dependencies and a text" {
  question = RemarkId { author: "bob", group: "art", number: 7 }
  expect parse("POST token maths 2 art/bob/7 art/bob/7 :Ça va :) \r\n") == :post(
    RemarkId { author: "ann", group: "maths", number: 2 },
    Remark { dependencies: [question], text: "Ça va :) " },
  )
}

test "a post that breaks the format is refused" {
  arguments = each(
    "maths 1",
    "maths 1 :",
    "maths :Why?",
    "maths 0 :Why?",
    "maths -1 :Why?",
    "maths 1000000000 :Why?",
    "maths 99999999999999999999 :Why?",
    "Maths 1 :Why?",
    "maths 1 bob/1 :Why?",
    "maths 1 maths//1 :Why?",
    "maths 1 maths/ann/1 :This depends on itself",
    "maths 1 :Why?\n2 GAP maths/bob/1",
    "maths 1 :\u{1b}[2J",
  )
  expect parse("POST token {arguments}") is none
}

test "the largest post fits in a datagram, and one more of anything is refused" {
  name = "n".repeat(32)
  ids = List.filled_by(32, i => "{name}/{name}/{999_999_999 - i}").join(" ")
  text = "t".repeat(1_000)
  largest = "POST {"k".repeat(256)} {name} 999999999 {ids} :{text}"
  expect largest.size <= max_datagram_size and parse(largest) is not none
  expect parse("POST token n{name} 1 :Why?") is none
  expect parse("POST token maths 1 {ids} art/bob/1 :Why?") is none
  expect parse("POST token maths 1 :t{text}") is none
}

test "an id reads back as it was written" (id: RemarkId) { expect parse_id("{id}") == id }

test "a subscription has a version, and up to 64 groups" {
  groups = List.filled_by(64, i => "{i}".pad_start(32, 'g')).join(" ")
  largest = "FOLLOW token 999999999 {groups}"
  expect largest.size <= max_datagram_size and parse(largest) is not none
  expect parse("FOLLOW token {each("", "maths", "-1 maths", "1 a/b", "1 art {groups}")}") is none
}

test "a READ has one number, which fits a position" {
  expect parse("READ token 17\n") == :read(17)
  expect parse("READ token {each("", "-1", "1 2", "9223372036854775807")}") is none
}

test "a teacher's request that breaks the format is refused" {
  expect parse("SCREEN token art 999999999 off\n")
    == :screen("art", Screening { version: 999_999_999, is_on: false })
  for arguments in [
    "", "art 1", "art on", "art 1 ON", "art 1 on on", "Art 1 on", "art -1 on", "art 1000000000 on",
  ] {
    expect parse("SCREEN token {arguments}") is none
  }

  for arguments in ["", "-1", "1 2", "9223372036854775807"] {
    expect parse("QUEUE token {arguments}") is none
  }

  for arguments in ["", "art/ann", "art/ann/0", "art/ann/1 art/ann/2"] {
    expect parse("APPROVE token {arguments}") is none and parse("REJECT token {arguments}") is none
  }
}
