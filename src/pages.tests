import ./protocol { max_datagram_size }

fn line_of_size(text_size: Size) -> Line {
  id = RemarkId { author: "ann", group: "maths", number: 1 }
  :remark(id, Remark { dependencies: [], text: "t".repeat(text_size) })
}

test "a page ends before the first line that doesn't fit, even if a later one would" {
  page = Page.of(7, [line_of_size(600), line_of_size(600), line_of_size(600), line_of_size(1)]).text
  expect page.lines().map(line => line.first_bytes(6)) == ["FEED 7", "8 REMA", "9 REMA"]
}

test "the largest remark gets a page to itself" {
  id = RemarkId { author: "a".repeat(32), group: "g".repeat(32), number: 999_999_999 }
  largest = Line.remark(id, Remark { dependencies: List.filled(32, id), text: "t".repeat(1_000) })
  page = Page.of(0, [largest, line_of_size(1)]).text
  expect page.lines().size == 2 and page.size <= max_datagram_size
}

test "a page of the queue ends before the first remark that doesn't fit, but has at least one" {
  id = RemarkId { author: "ann", group: "maths", number: 1 }
  remarks: List<Remark> = [
    Remark { dependencies: List.filled(32, id), text: "t".repeat(1_000) },
    Remark { dependencies: [id], text: "Hi" },
  ]
  queue = List.filled_by(4, i => Queued { ticket: i + 1, id, remark: remarks[i % 2] })
  expect format_queue(0, 4, queue).lines().map(line => line.size) == [11, 1_399]
  expect format_queue(1, 4, queue[1..]) == "WAITING 1 4\n2 maths/ann/1 maths/ann/1 :Hi\n"
}
