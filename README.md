# Questions Before Answers

This is a broker for classroom discussions on a patchy network with no internet. Students' laptops send it numbered remarks over UDP, each for one study group. Packets get lost, repeated and reordered, so an answer can arrive ahead of its question. Each remark therefore names the ones that it depends on, and the broker holds it back from a reader until they have been sent those. What a reader has been sent is their *feed*, which is a list of numbered lines.

These are the things that a class can rely on.
1. **Questions come first.** You never get a reply before its question, or a marker in that question's place, unless you don't follow the question's group.
2. **A stalled conversation doesn't stop the others.** When a class has thousands of old or held remarks there are some [known delays](#known-delays).
3. **Nothing is repeated,** however often a laptop sends its packet.
4. **Every remark in your groups reaches you,** unless a teacher is holding it up or has rejected it, or you chose to skip the group's past.
5. **A marker says what's missing.** You get a `GAP` for a question that hasn't turned up in time, and `REMOVED` for one that a teacher rejected.
6. **Nothing that the broker has confirmed is lost** in a crash or a power cut.
7. **Teachers see students' remarks first,** if the class has teachers and they haven't turned that off for the group.

A later section says [which of this is proved, and which is only tested](#what-is-proved-and-what-is-only-tested).

## Run a lesson
Give each student and teacher a secret token of at least 16 random characters, with no spaces. Nothing slows down guesses, so a short one isn't safe.

**Packets aren't encrypted or signed. Anyone who can watch the network can copy a token, including a teacher's,** and can read remarks as they pass, even pending ones.

Run this in bash, from the top of the project. It builds and starts the broker, plays a short lesson and stops it again. Bob's answer arrives ahead of Ann's question, and Tess, their teacher, approves both.
```bash
stet build
ann=ann-0123456789abcdef bob=bob-0123456789abcdef tess=tess-0123456789abcdef
export TOKENS=ann:$ann,bob:$bob,tess:$tess
exec 4< <(exec tmp/main --listen 127.0.0.1:4700 --teachers tess --data "$(mktemp -d)")
broker=$!
read -r <&4  # Wait until it prints "ready".

exec 3<>/dev/udp/127.0.0.1/4700
ask() { echo "$1" >&3; dd bs=8k count=1 status=none <&3; }

ask "FOLLOW $bob 1 maths"
ask "POST $bob maths 1 maths/ann/1 :It's 56."
ask "APPROVE $tess maths/bob/1"
ask "READ $bob 0"
ask "POST $ann maths 1 :What's 7 times 8?"
ask "QUEUE $tess 0"
ask "APPROVE $tess maths/ann/1"
ask "READ $bob 0"
kill $broker
```
After the build's output and [a few notices](#notices-at-startup), it prints these replies. Bob's first READ gets no lines, because his answer is being held.
```
FOLLOWING 1 maths
PENDING maths/bob/1
APPROVED maths/bob/1
FEED 0
PENDING maths/ann/1
WAITING 0 1
2 maths/ann/1 :What's 7 times 8?
APPROVED maths/ann/1
FEED 0
1 REMARK maths/ann/1 :What's 7 times 8?
2 REMARK maths/bob/1 maths/ann/1 :It's 56.
```

| Setting | What it does |
|-|-|
| `TOKENS=name:token,…` | This environment variable lists everyone who may use the broker. |
| `--listen HOST:PORT` | Laptops send their packets here. In a classroom, use `0.0.0.0:4700`. |
| `--data DIR` | The discussions are saved in this folder, which is `data` by default. |
| `--wait 30s` | A remark waits this long for a missing one, which then gets a GAP. The default is 30 seconds. |
| `--teachers tess,tom` | These names in `TOKENS` are teachers. Without any, new remarks need no approval. |

The broker prints `ready`, and runs until Ctrl-C or SIGTERM. It exits with 2 for a bad setting, such as a token with a space, with 3 if another broker is using the data, and with 4 if it finds that the data is damaged as it starts.

## Look after the data
Nothing is ever deleted, even a rejected remark. To start a new term, use a new data folder, and have the laptops read from 0.

**Damage to a large data folder may not show at startup.** With one bit changed, the broker printed `ready`, and a reader later got `BUSY` on each try. The log then names the damaged file, and the cure is to restore a backup.

### Backups
To make a backup, stop the broker, copy its whole data folder, as in `cp -a data backup`, and start it again. Keep the copy on another disk, and keep it private, since it has the pending and rejected remarks too. Make one before you move to a newer build as well, because an older build may refuse data that a newer one has opened.

To restore a backup, stop the broker, and start it on a copy of the backup, as in `cp -a backup restored` and then `--data restored`. **Everything since the backup is lost,** including remarks, teachers' decisions and changes of groups or screening. A laptop that has more lines than the restored feed gets `AHEAD`. So have every laptop drop its lines, send its FOLLOW again and read from 0.

### Notices at startup
The library that saves the data prints these on standard error. They aren't failures.
- **The warning about `DATA_THERE`** says that the data folder was empty, so the broker has started with no data. That's right on a first run. From then on, set `DATA_THERE=1` in the environment, and the broker will refuse to start if its folder is missing or mistyped.
- **The notice about `BACKUP_SENT`** says that the broker knows of no backup on another machine. It names a tool that this project doesn't set up, and it can't see the copies that you make by hand. Set `BACKUP_SENT=none` to silence it, which makes no backup.

## The protocol
A request is one line of UTF-8 in one datagram. It's safe to repeat, so a laptop sends it again until it's answered. A remark's id is `group/author/number`, where the author is the token's owner. Anyone with a token may post to and follow any group. Their own remarks are in their feed too, once approved, if they follow the group.

| Request | Reply |
|-|-|
| `POST token group number [id…] :text` | `SAVED id` once it's on disk, or `PENDING id` if it needs a teacher's approval. A repeat says where it stands: `PENDING id`, `SAVED id` or `REJECTED id`. `TAKEN id` if a different remark has that id, and `FULL id` if the student's quota is used up. The ids are the remark's dependencies. |
| `FOLLOW token version [group…]` | `FOLLOWING version [group…]`, with the list that's now in force. A list only replaces one with a lower version, so version 0 just asks. A `+` before a group, as in `+art`, follows it from now on. |
| `READ token n` | `FEED n`, and then some lines of the feed from `n + 1` on, each `k REMARK id [id…] :text`, `k GAP id` or `k REMOVED id`. With no news, it waits a second and sends no lines. `AHEAD size` if the feed has fewer than `n` lines. |

In a READ, `n` is how many lines the laptop has. **It should ignore a page whose `FEED n` isn't that number,** which is a late or repeated one.

### Joining a group
Joining a group without a `+` brings its *earlier remarks*, which are those that had arrived by then. Today's discussion goes ahead of them, and a reply to one only waits for those that it depends on.

A `+` leaves out a group's *backlog*, which is the remarks that arrived before its *starting point*. That's the moment when a list with `+art` replaces one without it. A remark that's pending then arrives when it's approved, so it isn't backlog. A later list with `+art` keeps the point, one without art forgets it, and one with plain `art` brings the backlog. A list with both gets `BAD`. **Questions still come first, so a reply brings the backlog remarks that it depends on,** directly or not. If laptops always name the last remark that they saw, **that can be most of a group's history, and an unrelated GAP can wait for it.**

### Teachers
Only teachers may send these, and anyone else gets `DENIED`.

| Request | Reply |
|-|-|
| `SCREEN token group version on` (or `off`) | `SCREENING group version on` (or `off`), with the setting that's now in force. Versions work as in FOLLOW, for each group. Every group starts at version 0 and on. A change only affects later remarks. |
| `QUEUE token n` | At once, `WAITING n total`, where total counts all pending remarks. Then a page of those with `k` above `n`, lowest first, each `k id [id…] :text`. `k` counts from 1 across all groups, and is never reused. |
| `APPROVE token id`, `REJECT token id` | `APPROVED id` or `REJECTED id`, whichever stands, since the first decision is final. A remark that was never pending counts as approved. One that hasn't been posted gets `UNKNOWN id`. |

A student's new remark in a screened group is *pending* until a teacher decides. It's in no feed, even its author's, and whatever depends on it is held, even past its wait, unless the reader already has its GAP. An approved remark is treated as having just arrived. A rejected one never goes out. A reader gets `REMOVED` for it ahead of the first remark that names it, unless they have its GAP. Without `--teachers`, no new remark is pending, and any that already are stay so.

### Refusals and limits
Any request may get `DENIED` for a wrong token, `BAD` if it's malformed or over a limit, or `BUSY`, which means try again later. A datagram gets no reply unless it begins with one of the verbs above and a space.

| What | Limit |
|-|-|
| A student's or a group's name | 1 to 32 of `a-z`, `0-9`, `-` and `_` |
| A remark | A number from 1 to 999,999,999, up to 32 dependencies, and 1 to 1,000 bytes of text with no control codes, tabs or marks that change its direction |
| A FOLLOW's or a SCREEN's version | 0 to 999,999,999 |
| A page of a feed or the queue | 32 lines, and 1,400 bytes unless its first line needs more |
| A student or a teacher | 20,000 remarks, including pending and rejected ones, and 64 groups at a time, with or without `+` |
| Their rate | 500 READs and QUEUEs a second, with 16 READs waiting at once, and 20 other requests a second, in bursts of 200 |

## What is proved and what is only tested
A proof covers every possible lesson, and a test covers just those that it tries. `stet prove --thorough` checks the proofs, and `stet test --thorough --scripts` runs the tests. In short, it's proved that a feed is in order, has no repeats and has no text that's pending or rejected. Reading and writing packets, surviving a crash and how long anything takes are only tested.

The details follow, numbered like the rules in NOTES.md. The proofs trust the library that saves the data, which is called the store, and start from an empty data folder, so opening an older build's data is only tested. They don't rule out a panic, but a change that panics saves nothing.

A remark is *overdue* once its wait is over. The broker fills a feed when its reader asks, in small *steps* of work, each of which adds at most one line. A reader is *caught up* when it has no work left to do for them.

**1. Questions come first**
- *Proved:* A remark goes into a feed only after each of its dependencies in the groups that the reader then follows, with or without `+`, or a marker for it. A feed grows only during a READ from a laptop that has all of it, and by just the lines of the page that's the READ's answer. So those are the groups that were followed when the line was first sent.
- *Proved:* The lines that are picked for a repeated page are the feed's next ones, with none left out, and each remark is as it was posted.
- *Only tested:* The answer's text has those lines, and is sent. A page that's lost is sent again unchanged, even if the groups have changed since.

**2. A stalled conversation delays no other**
- *Proved:* However much is held or overdue, new remarks keep moving. For each reader they stand in line, oldest first, and the one at the front has its turn within 10 steps, not counting its own REMOVED markers. **The line can include backlog, earlier remarks and those in groups that the reader doesn't follow,** and a remark may wait for the steps and markers of each one ahead of it. No remark goes back into the line, even after a change of groups.
- *Proved:* A new remark in the reader's groups goes out when its turn comes, if its dependencies have gone out or been rejected. The exceptions are backlog, a joined group's earlier remarks, and a remark that's already being sent as part of an overdue conversation. A change of groups adds no earlier remarks to a group that's kept without a `+`.
- *Proved:* Once a reader is caught up, an approved remark that isn't backlog is only held if the feed lacks one of its own dependencies in their groups that wasn't rejected. A remark that goes into the teachers' queue makes no work for any reader.
- *Only tested:* Steps are quick. A reply that arrived ahead of its question, or that names a backlog remark, gets past a long stall, and past a long backlog that's being fetched.
- *Only tested:* A new reply, even to the backlog, gets past another conversation's REMOVED markers. For a reader who's behind, the next few remarks may overtake one that needs more than 8, but that isn't promised.
- *Only tested:* Joining or changing groups puts no conversation behind unrelated old remarks, apart from the known delays.
- *Only tested:* Unrelated markers get past remarks that are held for a teacher. The last section has the times, and the delays that are left.

**3. No repeats**
- *Proved:* No remark or marker is in a feed twice, and posting an id again changes nothing. A saved remark or line is never changed or removed, which is also checked on every change.

**4. Every remark arrives**
- *Proved:* A line goes into a feed only if the reader follows its group. A reader who's caught up has every approved remark in their groups whose wait is over, unless it's backlog or depends on a pending one whose GAP they don't have, directly or through approved remarks in those groups.
- *Proved:* A backlog remark is only sent if a remark outside the backlog, in the reader's groups, depends on it. Once a reader is caught up, no reply is held just because its question is backlog.
- *Proved:* A reader who keeps reading does catch up. It takes at most 155 steps for each approved remark in any group, four for each decision and two for each line in their feed. New remarks, decisions, ended waits and a change of groups can add more steps.
- *Only tested:* A reply that the reader already has brings no backlog. A READ goes on making pages until it has a line, and wakes for news.

**5. Markers**
- *Proved:* A GAP is only for a remark that an overdue one depends on, directly or through approved remarks. That remark either hasn't been posted or is part of a loop of approved ones, and isn't in the feed already.
- *Proved:* A REMOVED is only for a rejected remark that's named by an approved one, which is in the reader's groups and not yet in their feed. No feed has both markers for one remark.
- *Proved:* Only the timer makes a remark overdue. It picks just those that it knew had arrived at least a whole wait earlier.
- *Only tested:* A marker is only caused by a remark that the reader is still to get, and not by one that they have or that a `+` leaves out. A REMOVED waits until its reply is ready, and a loop that depends on a pending remark isn't broken before the decision. The timer is given the real time, the number of remarks and `--wait`, and it ticks and saves on time.

**6. Nothing confirmed is lost**
- *Proved:* `SAVED` and `PENDING`, and the answer to a decision or a SCREEN, are only chosen once the store has confirmed the change.
- *Proved:* No change alters a posted remark or a decision, ends a remark's being pending except with a decision, or replaces a group's setting except with a higher version.
- *Proved:* A starting point comes just after the remarks that have arrived when it's set, and never moves. It's only forgotten when a list with a higher version lacks that `+`.
- *Only tested:* What was confirmed or sent, including a starting point, survives a crash, a power cut or a disk fault, in simulation.

**7. Teachers see remarks first**
- *Proved:* If there are teachers, a student's new remark in a screened group is pending, unless their quota refuses it. No line that's picked for a page of a feed has the text of a pending or rejected remark.
- *Proved:* The queue is only read, a remark decided on or a setting changed for a request whose token is a teacher's. Each entry that's picked for a QUEUE is pending, is as it was posted, and has a `k` above `n`.
- *Only tested:* `--teachers` is read correctly, and a reply goes to the laptop that asked. QUEUE has the right total, is in order and leaves nothing out.

**Tokens and limits**
- *Proved:* A request only posts, follows or reads as the student whom the library found for its token, and any token that it rejects gets `DENIED`. A new remark that gets past the checks for `BAD` and `BUSY` is accepted unless its author's quota is used up, and only their own new remarks count toward that.
- *Only tested:* Requests are parsed and replies are written as the protocol says, and a bad request is answered. The limits are those in the table, including the ones on rates and on waiting READs. A token with a space is refused at startup, and no token shows in a reply or the log.

Generated lessons, with and without a teacher, also check each line of each page against a plain model. test/classroom.py runs the whole program. It tries 30 laptops that lose, repeat and delay packets while the broker is killed, a laptop that's stuck repeating a READ, a second broker on the same data, a restored backup, and a chain of nearly 20,000 remarks, while it's stalled, overdue, pending, held for a pending one, or in a group that's joined with or without `+`.

## Known delays
In these cases a conversation does wait for an unrelated one. The times are for a class of 30 readers.

- **Joining a group without `+` goes through all the old remarks,** in every group, to find that group's earlier ones. That's so even for a new reader, or one who keeps none of their groups, and any change that keeps a group goes through them too. It takes about 0.1 s for each 1,000 if the whole class changes at once. On a board of 60,000 remarks, new readers waited 7 s for a group's one earlier remark. Earlier remarks go oldest first, so one group's can wait for another's.
- **Joining a group whose long chain is already held for a teacher delays another joined group's earlier remarks.** With the waits over, they took 9 s behind a chain of 2,000, and 34 s behind one of 6,000. A new remark took 0.5 s at most.
- **If the waits of many held remarks end at once,** as after a restart, a GAP for a reply that arrived in the middle of them is found last. That took 1.8 to 2.4 s with a chain of 2,000, and 5 to 14 s with 19,000.
- **Some GAPs wait until the broker has gone through every held remark,** or through a long conversation among a joined group's earlier remarks. That happens if the missing remark is more than 16 remarks from an overdue one. It also happens for a loop of remarks that name each other, if it depends on more than 16 unsent remarks or was held for something else first. Going through them takes 1 to 2 s for each 1,000 that are held, when their waits end and after a decision that leaves them held.
- **A GAP waits for conversations that are being sent,** including the backlog that a reply brings. It only gets past a joined group's earlier remarks while those need few markers of their own.
- **Conversations of one kind take turns,** so one waits a turn for each of the others. Each rejection counts as one, and so does each reply that's fetching backlog. What's freed by leaving a group goes oldest first.
- **A reader who's behind gets older remarks first,** with their markers. Each one that's held or isn't for them takes a little time to pass too.

### What doesn't wait
Otherwise, a chain that's held for a teacher adds little to other conversations' times. slow/held_chain.py measures that for 30 readers, and takes a few minutes. These are the last reader's times on a 4-core machine, with the chain posted in order, backward or shuffled.

| Held chain | 2,000 | 19,000 |
|-|-|-|
| An unrelated GAP, after a restart with `--wait 1s` | 1.3 to 1.6 s | 1.3 to 1.6 s |
| The same, if the chain isn't held and has been read | 1.4 to 1.5 s | 3.1 to 4.1 s |
| An unrelated reply, after an approval that leaves the chain held | 0.1 s | 0.1 s |

While a pending chain of 400 is approved newest first, a GAP comes 0.4 s after its wait.
