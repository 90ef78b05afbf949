# Questions Before Answers

A UDP broker for classroom discussions on a patchy network. Students post numbered remarks to study groups, and name the remarks that each one depends on. Each reader has a *feed*, and a remark only goes into it after its dependencies have. Those in groups that the reader doesn't follow are skipped, and one that doesn't turn up in time gets a gap marker. Teachers can approve remarks before the class sees them.

## Run it
Build it with `stet build`, and give each student and teacher a secret token of at least 16 random characters, with no spaces. Nothing slows down guesses, so a short one isn't safe.

**Packets aren't encrypted or signed. Anyone who can watch the network can copy a token, including a teacher's,** and can read remarks as they pass, even pending ones.
```sh
TOKENS=ann:ann-0123456789abcdef,bob:bob-0123456789abcdef tmp/main --listen 127.0.0.1:4700
```
It prints `ready`, and runs until Ctrl-C or SIGTERM. In a classroom, listen on `0.0.0.0:4700`. `--data DIR` says where it saves the discussions (`data` by default), and `--wait 30s` how long a remark waits for a missing one. `--teachers tess,tom` says which names in `TOKENS` are teachers. It exits with 2 for a bad setting, such as a token with a space, 3 if the data is in use, and 4 if that's damaged.

Here, in bash, Bob's answer reaches the broker ahead of Ann's question:
```sh
ann=ann-0123456789abcdef bob=bob-0123456789abcdef
exec 3<>/dev/udp/127.0.0.1/4700
ask() { echo "$1" >&3; dd bs=8k count=1 status=none <&3; }

ask "FOLLOW $bob 1 maths"
ask "POST $bob maths 1 maths/ann/1 :It's 56."
ask "READ $bob 0"
ask "POST $ann maths 1 :What's 7 times 8?"
ask "READ $bob 0"
```
```
FOLLOWING 1 maths
SAVED maths/bob/1
FEED 0
SAVED maths/ann/1
FEED 0
1 REMARK maths/ann/1 :What's 7 times 8?
2 REMARK maths/bob/1 maths/ann/1 :It's 56.
```

## The protocol
A request is one line of UTF-8 in one datagram. It's safe to repeat, so a laptop sends it again until it's answered. A remark's id is `group/author/number`, where the author is the token's owner.

| Request | Reply |
|-|-|
| `POST token group number [id…] :text` | `SAVED id` once it's on disk, or `PENDING id` if it needs a teacher's approval. A repeat says where it stands: `PENDING id`, `SAVED id` or `REJECTED id`. `TAKEN id` if a different remark has that id, and `FULL id` if the student's quota is used up. The ids are the remark's dependencies. |
| `FOLLOW token version [group…]` | `FOLLOWING version [group…]`, with the list that's now in force. A list only replaces one with a lower version, so version 0 just asks. A `+` before a group, as in `+art`, follows it from now on. |
| `READ token n` | `FEED n`, and then some lines of the feed from `n + 1` on, each `k REMARK id [id…] :text`, `k GAP id` or `k REMOVED id`. With no news, it waits a second and sends no lines. `AHEAD size` if the feed has fewer than `n` lines. |

In a READ, `n` is how many lines the laptop has. **It should ignore a page whose `FEED n` isn't that number,** which is a late or repeated one.

Joining a group without a `+` brings its *earlier remarks*, which are those that had arrived by then. Today's discussion goes ahead of them, and a reply to one only waits for those that it depends on.

A `+` leaves out a group's *backlog*, which is the remarks that arrived before its *starting point*. That's the moment when a list with `+art` replaces one without it. A remark that's pending then arrives when it's approved, so it isn't backlog. A later list with `+art` keeps the point, one without art forgets it, and one with plain `art` brings the backlog. A list with both gets `BAD`. **Questions still come first, so a reply brings the backlog remarks that it depends on,** directly or not. If laptops always name the last remark that they saw, **that can be most of a group's history, and an unrelated GAP can wait for it.**

Only teachers may send these, and anyone else gets `DENIED`.

| Request | Reply |
|-|-|
| `SCREEN token group version on` (or `off`) | `SCREENING group version on` (or `off`), with the setting that's now in force. Versions work as in FOLLOW, for each group. Every group starts at version 0 and on. A change only affects later remarks. |
| `QUEUE token n` | At once, `WAITING n total`, where total counts all pending remarks. Then a page of those with `k` above `n`, lowest first, each `k id [id…] :text`. `k` counts from 1 across all groups, and is never reused. |
| `APPROVE token id`, `REJECT token id` | `APPROVED id` or `REJECTED id`, whichever stands, since the first decision is final. A remark that was never pending counts as approved. One that hasn't been posted gets `UNKNOWN id`. |

A student's new remark in a screened group is *pending* until a teacher decides. It's in no feed, even its author's, and whatever depends on it is held, even past its wait, unless the reader already has its GAP. An approved remark is treated as having just arrived. A rejected one never goes out. A reader gets `REMOVED` for it ahead of the first remark that names it, unless they have its GAP. Without `--teachers`, no new remark is pending, and any that already are stay so.

Any request may get `DENIED` for a wrong token, `BAD` if it's malformed or over a limit, or `BUSY`, which means try again later. A datagram gets no reply unless it begins with one of those verbs and a space.

| What | Limit |
|-|-|
| A student's or a group's name | 1 to 32 of `a-z`, `0-9`, `-` and `_` |
| A remark | A number from 1 to 999,999,999, up to 32 dependencies, and 1 to 1,000 bytes of text with no control codes, tabs or marks that change its direction |
| A FOLLOW's or a SCREEN's version | 0 to 999,999,999 |
| A page of a feed or the queue | 32 lines, and 1,400 bytes unless its first line needs more |
| A student or a teacher | 20,000 remarks, including pending and rejected ones, and 64 groups at a time, with or without `+` |
| Their rate | 500 READs and QUEUEs a second, with 16 READs waiting at once, and 20 other requests a second, in bursts of 200 |

## How we know that it works
The rules are numbered as in NOTES.md. The proofs trust the store library, and start from an empty data folder. They don't rule out a panic, but a change that panics saves nothing.

The broker fills a feed in small *steps*, each of which adds at most one line. A reader is *caught up* when there are no steps left to take for them. A remark is *overdue* once its wait is over.

**1. Questions come first**
- *Proved:* A remark goes into a feed only after each of its dependencies in the groups that the reader then follows, with or without `+`, or a marker for it. A feed grows only during a READ from a laptop that has all of it, and by just the lines of the page that's the READ's answer. So those are the groups that were followed when the line was first sent.
- *Proved:* The lines that are picked for a repeated page are the feed's next ones, with none left out, and each remark is as it was posted.
- *Only tested:* That the answer's text has those lines, and is sent. A page that's lost is sent again unchanged, even if the groups have changed since.

**2. A stalled conversation delays no other**
- *Proved:* However much is held or overdue, the broker looks at the next new remark within 10 steps, not counting that remark's own REMOVED markers. "Next" means the oldest that it hasn't yet looked at for this reader, **even if that's backlog, an earlier remark or in a group that they don't follow.** So a later remark may wait for the steps and markers of each one ahead of it. A remark never counts as new again, even after a change of groups.
- *Proved:* A new remark in the reader's groups goes out when it's looked at, if its dependencies have gone out or been rejected. The exceptions are backlog, a joined group's earlier remarks, and a remark that's already being sent as part of an overdue conversation. A change of groups adds no earlier remarks to a group that's kept without a `+`.
- *Proved:* Once a reader is caught up, an approved remark that isn't backlog is only held if the feed lacks one of its own dependencies in their groups that wasn't rejected. A remark that goes into the queue gives no reader any steps to take.
- *Only tested:* How long a step takes, and how soon a reply goes out if it arrived ahead of its question or names a backlog remark. In the tests, these get past a long stall, and past a long backlog that's being fetched.
- *Only tested:* That a new reply, even to the backlog, gets past another conversation's REMOVED markers. For a reader who's behind, the next few remarks may overtake one that needs more than 8, but that isn't promised.
- *Only tested:* That joining or changing groups puts no conversation behind unrelated old remarks.
- *Only tested:* That unrelated markers get past remarks that are held for a teacher. The last section has the times, and the delays that are left.

**3. No repeats**
- *Proved:* No remark or marker is in a feed twice, and posting an id again changes nothing. A saved remark or line is never changed or removed, which is also checked on every change.

**4. Every remark arrives**
- *Proved:* A line goes into a feed only if the reader follows its group. A reader who's caught up has every approved remark in their groups whose wait is over, unless it's backlog or depends on a pending one whose GAP they don't have, directly or through approved remarks in those groups.
- *Proved:* A backlog remark is only sent if a remark outside the backlog, in the reader's groups, depends on it. Once a reader is caught up, no reply is held just because its question is backlog.
- *Proved:* A reader who keeps reading does catch up. It takes at most 155 steps for each approved remark in any group, four for each decision and two for each line in their feed. New remarks, decisions, ended waits and a change of groups can add more steps.
- *Only tested:* That a reply which the reader already has brings no backlog. That a READ goes on making pages until it has a line, and wakes for news.

**5. Markers**
- *Proved:* A GAP is only for a remark that an overdue one depends on, directly or through approved remarks. That remark either hasn't been posted or is part of a loop of approved ones, and isn't in the feed already.
- *Proved:* A REMOVED is only for a rejected remark that's named by an approved one, which is in the reader's groups and not yet in their feed. No feed has both markers for one remark.
- *Proved:* Only the timer makes a remark overdue. It picks just those that it knew had arrived at least a whole wait earlier.
- *Only tested:* That a marker is only caused by a remark that the reader is still to get, and not by one that they have or that a `+` leaves out. That a REMOVED waits until its reply is ready, and that a loop which depends on a pending remark isn't broken before the decision. That the timer is given the real time, the number of remarks and `--wait`, and that it ticks and saves on time.

**6. Nothing confirmed is lost**
- *Proved:* `SAVED` and `PENDING`, and the answer to a decision or a SCREEN, are only chosen once the store has confirmed the change.
- *Proved:* No change alters a posted remark or a decision, ends a remark's being pending except with a decision, or replaces a group's setting except with a higher version.
- *Proved:* A starting point comes just after the remarks that have arrived when it's set, and never moves. It's only forgotten when a list with a higher version lacks that `+`.
- *Only tested:* That what was confirmed or sent, including a starting point, survives a crash, a power cut or a disk fault, in simulation.

**7. Teachers see remarks first**
- *Proved:* If there are teachers, a student's new remark in a screened group is pending, unless their quota refuses it. No line that's picked for a page of a feed has the text of a pending or rejected remark.
- *Proved:* The queue is only read, a remark decided on or a setting changed for a request whose token is a teacher's. Each entry that's picked for a QUEUE is pending, is as it was posted, and has a `k` above `n`.
- *Only tested:* Reading `--teachers`, that a reply goes to the laptop that asked, and that QUEUE has the right total, is in order and leaves nothing out.

**Tokens and limits**
- *Proved:* A request only posts, follows or reads as the student whom the library found for its token, and any token that it rejects gets `DENIED`. A new remark that gets past the checks for `BAD` and `BUSY` is accepted unless its author's quota is used up, and only their own new remarks count toward that.
- *Only tested:* Parsing, the text of replies, that a bad request is answered, the limits' sizes, the limits on rates and on waiting READs, that a token with a space is refused at startup, and that no token shows in a reply or the log.

Generated lessons, with and without a teacher, also check each line of each page against a plain model. test/classroom.py runs the whole program: 30 laptops that lose, repeat and delay packets while the broker is killed, a laptop that's stuck repeating a READ, and a chain of nearly 20,000 remarks, while it's stalled, overdue, pending, held for a pending one, or in a group that's joined with or without `+`.

## Delays
slow/held_chain.py, which takes a few minutes, times 30 readers while a chain is held for a teacher. These are the last reader's times on a 4-core machine, with the chain posted in order, backward or shuffled.

| Held chain | 2,000 | 19,000 |
|-|-|-|
| An unrelated GAP, after a restart with `--wait 1s` | 1.3 to 1.6 s | 1.3 to 1.6 s |
| The same, if the chain isn't held and has been read | 1.4 to 1.5 s | 3.1 to 4.1 s |
| An unrelated reply, after an approval that leaves the chain held | 0.1 s | 0.1 s |

While a pending chain of 400 is approved newest first, a GAP comes 0.4 s after its wait.

**Known delays**
- **If the waits of many held remarks end at once,** as after a restart, a GAP for a reply that arrived in the middle of them is found last. For 30 readers that took 1.8 to 2.4 s with a chain of 2,000, and 5 to 14 s with 19,000.
- **Some GAPs still wait for the search of all that's held,** or for a long conversation among a joined group's earlier remarks. They're those for a loop that depends on more than 16 unsent remarks or that was held for something else first, and those more than 16 remarks from an overdue one. For 30 readers, the search takes 1 to 2 s for each 1,000 held remarks, when their waits end and after a decision that leaves them held.
- **A GAP waits for conversations that are being sent,** including the backlog that a reply brings. It only gets past a joined group's earlier remarks while those need few markers of their own.
- **Conversations of one kind take turns,** so one waits a turn for each of the others. Each rejection counts as one, and so does each reply that's fetching backlog. What's freed by leaving a group goes oldest first.
- **A reader who's behind** gets older remarks first, with their markers, and takes a step to pass each one that's held or isn't for them.
- **A change of groups that keeps a group goes through all the old remarks** before it brings a joined group's earlier ones. That takes about 0.1 s for each 1,000 if 30 readers change at once. Those go oldest first, so one group's can wait for another's.
