// The text of requests and replies. README.md describes them.
import ./feeds { Position }
import ./pages { format_queue, Page, spaced }
import ./readers { GroupList, Groups, Subscription }
import ./remarks {
  Dependencies, Name, Number, Queued, Remark, RemarkId, RemarkText, Screening, Ticket, Verdict,
  Version,
}

// This has room for the largest remark. Longer arguments are refused before they're parsed.
pub const max_datagram_size = 4_096

pub table Verb | word: Str | is_for_teachers: Bool {
  post         | "POST"    | false
  follow       | "FOLLOW"  | false
  read         | "READ"    | false
  screen       | "SCREEN"  | true
  queue        | "QUEUE"   | true
  approve      | "APPROVE" | true
  reject       | "REJECT"  | true
}

// A datagram whose token and arguments haven't been checked yet.
pub data Envelope { verb: Verb, token: Str, arguments: [u8] }

pub type Request =
  | post(RemarkId, Remark)
  | follow(GroupList)
  | read(Position)
  | screen(group: Name, Screening)
  | queue(seen: Ticket)
  | decide(RemarkId, Verdict)

pub type Reply =
  | saved(RemarkId)
  | pending(RemarkId)
  | approved(RemarkId)
  | rejected(RemarkId)
  | unknown(RemarkId)
  | taken(RemarkId)
  | over_quota(RemarkId)
  | following(Subscription)
  | screening(group: Name, Screening)
  | waiting(seen: Ticket, total: Size, List<Queued>)
  | page(Page)
  | ahead(feed_size: Size)
  | denied
  | bad
  | busy

// Returns none for a datagram that isn't meant for a broker. Only the verb decides that, since a
// laptop that isn't told of its mistake would ask forever.
pub fn open_envelope(datagram: [u8]) -> Envelope? {
  line = without_line_end(datagram)
  (word, rest) = line.cut(' ')
  verb = try Verb.all.first_where(each => each.word.bytes == word)
  (token, arguments) = (try rest).cut(' ')
  Envelope { verb, token: token.utf8() else "", arguments: arguments else [] }
}

fn without_line_end(datagram: [u8]) -> [u8] {
  line = datagram.strip_suffix("\n") else datagram
  line.strip_suffix("\r") else line
}

// `sender` is the owner of the envelope's token.
pub fn parse_request(envelope: Envelope, sender: Name) -> Request? {
  claim if result is some(:post(id, _)) { id.author == sender }
  claim if result is some(:screen(_, _) | :queue(_) | :decide(_, _)) {
    envelope.verb.is_for_teachers
  }

  if envelope.arguments.size > max_datagram_size { return none }
  arguments = try envelope.arguments.utf8()
  match envelope.verb {
    :post => parse_post(arguments, sender)
    :follow => :follow(try parse_group_list(arguments))
    :read => :read(try Position.of(try arguments.trim().parse_digits(10)))
    :screen => parse_screen(arguments)
    :queue => :queue(try Ticket.of(try arguments.trim().parse_digits(10)))
    :approve => :decide(try parse_id(arguments.trim()), :approved)
    :reject => :decide(try parse_id(arguments.trim()), :rejected)
  }
}

fn parse_post(arguments: Str, author: Name) -> Request? {
  (head, text) = arguments.cut_text(" :")
  words = head.words().list()
  [group, number, ..] = words else return none
  id = try make_id(group, author, number)

  var dependencies = List<RemarkId>()
  for word in words[2..] { dependencies.push_unique(try parse_id(word)) }
  if dependencies.has(id) { return none }

  :post(id, Remark {
    dependencies: try Dependencies.of(dependencies),
    text: try RemarkText.of(try text),
  })
}

fn parse_group_list(arguments: Str) -> GroupList? {
  words = arguments.words().list()
  version = try Version.of(try (try words.first()).parse_digits(10))
  var groups = List<Name>(), from_now = List<Name>()
  for word in words[1..] {
    has_plus = word.starts_with("+")
    group = try Name.of(word.trim_prefix("+"))
    if groups.has(group) {
      if from_now.has(group) != has_plus { return none }
    } else {
      groups.push(group)
      if has_plus { from_now.push(group) }
    }
  }

  GroupList { version, groups: try Groups.of(groups), from_now }
}

fn parse_screen(arguments: Str) -> Request? {
  [group, version, setting] = arguments.words().list() else return none
  if setting is not "on" | "off" { return none }
  :screen(try Name.of(group), Screening {
    version: try Version.of(try version.parse_digits(10)),
    is_on: setting == "on",
  })
}

fn parse_id(word: Str) -> RemarkId? {
  [group, author, number] = word.split('/').list() else return none
  make_id(group, author, number)
}

fn make_id(group: Str, author: Str, number: Str) -> RemarkId? {
  RemarkId {
    author: try Name.of(author),
    group: try Name.of(group),
    number: try Number.of(try number.parse_digits(10)),
  }
}

pub fn format_reply(reply: Reply) -> Text {
  match reply {
    :saved(id) => "SAVED {id}\n"
    :pending(id) => "PENDING {id}\n"
    :approved(id) => "APPROVED {id}\n"
    :rejected(id) => "REJECTED {id}\n"
    :unknown(id) => "UNKNOWN {id}\n"
    :taken(id) => "TAKEN {id}\n"
    :over_quota(id) => "FULL {id}\n"
    :following(Subscription { version, groups, starts, earlier: _ }) => {
      words = groups.map(group => "{if starts.has(group) { "+" } else { "" }}{group}")
      "FOLLOWING {version}{spaced(words)}\n"
    }
    :screening(group, Screening { version, is_on }) =>
      "SCREENING {group} {version} {if is_on { "on" } else { "off" }}\n"
    :waiting(seen, total, queue) => format_queue(seen, total, queue)
    :page(page) => page.text
    :ahead(feed_size) => "AHEAD {feed_size}\n"
    :denied => "DENIED\n"
    :bad => "BAD\n"
    :busy => "BUSY\n"
  }
}
