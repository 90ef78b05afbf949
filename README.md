# Questions Before Answers

A UDP broker for classroom discussions on a patchy network. Students post numbered remarks to study groups, and name the remarks that each one depends on. Each reader has a *feed*, and a remark only goes into it after its dependencies have. Those in groups that the reader doesn't follow are skipped, and one that doesn't turn up in time gets a gap marker.

## Run it
Build it with `stet build`, and give each student a secret token of at least 16 random characters, with no spaces. Nothing slows down guesses, so a short one isn't safe.
```sh
TOKENS=ann:ann-0123456789abcdef,bob:bob-0123456789abcdef tmp/main --listen 127.0.0.1:4700
```
It prints `ready`, and runs until Ctrl-C or SIGTERM. In a classroom, listen on `0.0.0.0:4700`. `--data DIR` says where it saves the discussions (`data` by default), and `--wait 30s` how long a remark waits for a missing one. It exits with 2 for a bad setting, 3 if the data is in use, and 4 if that's damaged.

Here, in bash, Bob's answer reaches the broker ahead of Ann's question:
```sh
ann=ann-0123456789abcdef bob=bob-0123456789abcdef
exec 3<>/dev/udp/127.0.0.1/4700
ask() { echo "$1" >&3; dd bs=8k count=1 status=none <&3; }

ask "FOLLOW $bob 1 maths"
ask "POST $bob maths 1 maths/ann/1 :It's 56."
ask "READ $bob 0"
ask "POST $ann maths 1 :What's 7 times 8?"
ask "READ $bob 0"
```
```
FOLLOWING 1 maths
SAVED maths/bob/1
FEED 0
SAVED maths/ann/1
FEED 0
1 REMARK maths/ann/1 :What's 7 times 8?
2 REMARK maths/bob/1 maths/ann/1 :It's 56.
```

## The protocol
A request is one line of UTF-8 in one datagram. It's safe to repeat, so a laptop sends it again until it's answered. A remark's id is `group/author/number`, where the author is the token's owner.

| Request | Reply |
|-|-|
| `POST token group number [id…] :text` | `SAVED id` once it's on disk, also for a repeat. `TAKEN id` if a different remark has that id, and `FULL id` if the student's quota is used up. The ids are the remark's dependencies. |
| `FOLLOW token version [group…]` | `FOLLOWING version [group…]`, with the list that's now in force. A list only replaces one with a lower version, so version 0 just asks. |
| `READ token n` | `FEED n`, and then some lines of the feed from `n + 1` on, each `k REMARK id [id…] :text` or `k GAP id`. With no news, it waits a second and sends no lines. `AHEAD size` if the feed has fewer than `n` lines. |

In a READ, `n` is how many lines the laptop has. **It should ignore a page whose `FEED n` isn't that number,** which is a late or repeated one.

Any request may get `DENIED` for a wrong token, `BAD` if it's malformed or over a limit, or `BUSY`, which means try again later. A datagram gets no reply unless it begins with one of those verbs and a space.

| What | Limit |
|-|-|
| A student's or a group's name | 1 to 32 of `a-z`, `0-9`, `-` and `_` |
| A remark | A number from 1 to 999,999,999, up to 32 dependencies, and 1 to 1,000 bytes of text with no control codes, tabs or marks that change its direction |
| A FOLLOW's version | 0 to 999,999,999 |
| A student | 20,000 remarks, and 64 groups at a time |
| A student's rate | 20 POSTs and FOLLOWs a second, in bursts of 200, and 500 READs a second, of which 16 may be waiting at once |

## How we know that it works
The rules are numbered as in NOTES.md. The proofs take the store library's word for its tables and its changes. They start from an empty data folder, and cover the changes that finish, since one that panics saves nothing.

**1. Questions come first**
- *Proved:* A remark goes into a feed only after each of its dependencies in the groups that the reader then follows, or a marker for it. A feed grows only during a READ from a laptop that has all of it, and by just the lines of the page that's the READ's answer. So those are the groups that were followed when the line was first sent.
- *Proved:* The lines that are picked for a repeated page are the feed's next ones, with none left out, and each remark is as it was posted.
- *Only tested:* That the answer's text has those lines, and is sent. A page that's lost is sent again unchanged, even if the groups have changed since.

**2. A stalled conversation delays no other**
- *Proved:* However much is held or overdue, the broker looks at a reader's next new remark within 10 steps, each of which adds at most one line. If its own dependencies have gone out, it goes out then, unless an overdue remark depends on it and is being cleared. A remark that has been looked at never counts as new again, even after a change of groups.
- *Proved:* Once a reader is caught up, a remark is only held if its wait isn't over and the feed lacks one of its own dependencies in their groups.
- *Only tested:* How long a step takes, and that a reply which arrived ahead of its question also gets past a stall of any shape. Conversations that need markers do queue behind each other.

**3. No repeats**
- *Proved:* No remark or marker is in a feed twice, and posting an id again changes nothing. A saved remark or line is never changed or removed, which is also checked on every change.

**4. Every remark arrives**
- *Proved:* A line goes into a feed only if the reader follows its group. A reader who's caught up has every remark in their groups whose wait is over.
- *Proved:* A reader does catch up. Each time that a page is made for them, they've caught up or a count of the steps left has fallen. It's at most 137 for each remark on the board and two for each line in their feed. New remarks, ended waits and a change of groups can raise it.
- *Only tested:* That a READ goes on making pages until it has a line, and wakes for news. The rows that a step looks up are proved to be there, but other panics aren't ruled out.

**5. Markers**
- *Proved:* A marker is only for a remark that an overdue one depends on, directly or not. That remark either hasn't arrived or is part of a loop, and isn't in the feed already.
- *Proved:* Only the timer makes a remark overdue. It picks just those that it saw on the board at least a whole wait earlier.
- *Only tested:* That the overdue remark is still unsent when the marker is made. That the timer is given the real time, the board's size and `--wait`, and that it ticks and saves on time.

**6. Nothing confirmed is lost**
- *Proved:* `SAVED` is only chosen once the store has confirmed the change that posted the remark.
- *Only tested:* That what was confirmed or sent survives a crash, a power cut or a disk fault, in simulation.

**Tokens and limits**
- *Proved:* A request only posts, follows or reads as the student whom the library found for its token, and any token that it rejects gets `DENIED`. A new remark is accepted unless its author's quota is used up, and only their own new remarks count toward that.
- *Only tested:* Parsing, the text of replies, that a bad request is answered, the limits' sizes, the limits on rates and on waiting READs, and that no token shows in a reply or the log.

Generated lessons also check each line of each page against a plain model. test/classroom.py runs the whole program: 30 laptops that lose, repeat and delay packets while the broker is killed, a laptop that's stuck repeating a READ, and a chain of nearly 20,000 remarks, both while it's stalled and once it's overdue.
