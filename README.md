# Questions Before Answers

A UDP broker for classroom discussions on a patchy network. Students post numbered remarks to study groups, and name the remarks that each one depends on. Each reader has a *feed*, and a remark only goes into it after its dependencies have. Those in groups that the reader doesn't follow are skipped, and one that doesn't turn up in time gets a gap marker.

## Run it
Build it with `stet build`, and give each student a secret token:
```sh
TOKENS=ann:ann-0123456789abcdef,bob:bob-0123456789abcdef tmp/main --listen 127.0.0.1:4700
```
It prints `ready`, and runs until Ctrl-C or SIGTERM. In a classroom, listen on `0.0.0.0:4700`. `--data DIR` says where it saves the discussions (`data` by default), and `--wait 30s` how long a remark waits for a missing one. It exits with 2 for a bad setting, 3 if the data is in use, and 4 if that's damaged.

Here, in bash, Bob's answer reaches the broker ahead of Ann's question:
```sh
ann=ann-0123456789abcdef bob=bob-0123456789abcdef
exec 3<>/dev/udp/127.0.0.1/4700
ask() { echo "$1" >&3; dd bs=8k count=1 status=none <&3; }

ask "FOLLOW $bob 1 maths"
ask "POST $bob maths 1 maths/ann/1 :It's 56."
ask "READ $bob 0"
ask "POST $ann maths 1 :What's 7 times 8?"
ask "READ $bob 0"
```
```
FOLLOWING 1 maths
SAVED maths/bob/1
FEED 0
SAVED maths/ann/1
FEED 0
1 REMARK maths/ann/1 :What's 7 times 8?
2 REMARK maths/bob/1 maths/ann/1 :It's 56.
```

## The protocol
A request is one line of UTF-8 in one datagram. It's safe to repeat, so a laptop sends it again until it's answered. A remark's id is `group/author/number`, where the author is the token's owner.

| Request | Reply |
|-|-|
| `POST token group number [id…] :text` | `SAVED id` once it's on disk, also for a repeat. `TAKEN id` if a different remark has that id, and `FULL id` if the student's quota is used up. The ids are the remark's dependencies. |
| `FOLLOW token version [group…]` | `FOLLOWING version [group…]`, with the list that's now in force. A list only replaces one with a lower version, so version 0 just asks. |
| `READ token n` | `FEED n`, and then some lines of the feed from `n + 1` on, each `k REMARK id [id…] :text` or `k GAP id`. With no news, it waits a second and sends no lines. `AHEAD size` if the feed has fewer than `n` lines. |

In a READ, `n` is how many lines the laptop has. **It should ignore a page whose `FEED n` isn't that number,** which is a late or repeated one.

Any request may get `DENIED` for a wrong token, `BAD` if it's malformed or over a limit, or `BUSY`, which means try again later. A datagram that isn't a request gets no reply.

| What | Limit |
|-|-|
| A student's or a group's name | 1 to 32 of `a-z`, `0-9`, `-` and `_` |
| A remark | A number from 1 to 999,999,999, up to 32 dependencies, and 1 to 1,000 bytes of text with no control codes |
| A student | 20,000 remarks, and 64 groups at a time |
| A student's rate | 20 POSTs and FOLLOWs a second, in bursts of 200, and 500 READs a second |

## How we know that it works
**Proved,** of the saved remarks and feeds, taking the store library's word for its tables:
- A line goes into a feed only if the reader follows its group. A remark goes in only after each of its dependencies in the groups that the reader then follows, or a marker for it.
- No remark or marker is in a feed twice, and posting an id again changes nothing.
- A saved remark or line is never changed or removed. This is also checked on every change.
- Once the broker has caught up with a reader, they have every remark in their groups, apart from those whose wait isn't over and that depend on something in those groups that the feed lacks. So a stalled conversation holds back no other.
- The lines that are picked for a page are the feed's next ones, with none left out, and each remark is as it was posted.

**Only tested:**
- That READs do bring a reader up to date, and how quickly.
- That a wait ends on time, and that a marker is only for a remark that's missing after a wait, or is part of a loop. Generated lessons check each marker against a plain model.
- Parsing, the text of replies, tokens and rate limits.
- That what was confirmed or sent survives a crash, a power cut or a disk fault, in simulation.
- The whole program, in test/classroom.py: 30 laptops that lose, repeat and delay packets while the broker is killed, and a stalled chain of nearly 20,000 remarks.
