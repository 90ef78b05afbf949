# Notes

## Open questions about the spec
- **Is a maths remark sent in case 4 of the ticket on unrelated remarks?** The case says that none is. But if the chain's first remark names only law/ann/1, rule 4 sends it once that's approved, so the broker does. If the 30th is the one that names it, none is sent.

## Rules that must always hold
1. I'm never sent a reply before its question, or a marker for that question, if I follow the question's group, with or without `+`.
2. A stalled conversation never delays one that's unrelated to it. However many remarks await a teacher or are held for one, they delay no unrelated conversation, nor its markers, even with a whole class reading. If I'm up to date, then however many REMOVED markers one conversation needs, they don't hold up an unrelated new remark, even a reply to the backlog. Even if I'm behind, my next new remark is looked at within 10 steps, leaving out only its own markers. Joining or changing groups never puts a conversation behind unrelated old remarks.
3. I never get a remark twice, however often its packet is repeated, and it never changes.
4. I get every approved remark in the groups that I follow, and none from other groups. In a group with `+`, that's each one that arrives after my starting point, and a backlog remark only comes if one that I'm to get depends on it. Once its wait is over, it's no longer held for a missing one. It is held while it depends on a pending one, directly or not, unless I already have that one's GAP.
5. A remark is only marked as a gap once a remark that needs it has had its wait, and only if it hasn't turned up or is part of a loop of remarks that name each other. It's only marked as removed if it was rejected and a remark on its way to me names it. I get at most one marker for it.
6. Once the broker has confirmed a remark, pending or not, a decision, a setting or a starting point, or has sent me a line, a crash or a power cut doesn't lose or change it, and no late or repeated packet undoes it.
7. No student is ever sent the text of a remark that's pending or rejected. Only a teacher can see the queue, decide on a remark or change a group's screening.

## Other rules
- When a remark's wait is over, so is the wait of everything that it's held for, directly or not. One that turns up after its marker is delivered, once, and has a wait of its own.
- An approved remark is treated as one that has just arrived. So if an overdue reply is held for it, what it lacks is marked at once, with no new wait.
- A marker frees all of its remark's replies. If B turns up after its GAP and names a pending remark, B is held, but a reply to B isn't.
- A remark is "on its way", and brings a REMOVED, once it lacks nothing but such markers. One that's still held for something else brings none yet.
- A marker is for the remark that's missing, and not for one that has arrived and is held behind it.
- Order doesn't pass through a group that the reader doesn't follow, or through a rejected remark. If C names such a B and B names A, C may come before A, unless it names A too.
- A student's remark 2 depends on their remark 1 only if it says so.
- A remark can't name itself. Remarks that name each other wait, and then one gets a marker and still goes out. Loops that overlap may each get a marker. A loop that depends on a pending remark isn't broken until the decision.
- What a pending or rejected remark names causes no marker. Markers for whatever else a held remark lacks may come before or after the decision.
- A wait goes by the steady clock, and may last half a second longer than `--wait`. After a restart, the waits that weren't over begin again.
- A feed is filled a page at a time, as its reader asks for it, so one who was away gets no marker for a question that has turned up since.
- A lost page is sent again as it was. So the order in rule 1 goes by the groups that were followed when a line was first sent.
- A new remark doesn't wait for held ones that are going out, so it may come in the middle of them. Conversations whose questions have gone out take turns, a remark or a marker at a time. Those that a rejection freed take turns a remark at a time, with its markers.
- A conversation whose wait is over and which is being sent is no longer stalled. Those go oldest first, after any whose questions have gone out. One that was held for a teacher and still needs gaps marked goes after them, in the order of the decisions.
- While any remark is pending, or just after a change of groups, a GAP may come ahead of that order.
- A reader who's behind gets older remarks first, with their markers. One that needs more than 8 REMOVED markers may be overtaken, but that isn't promised.
- Replies that were held for the same question go out in the order that they arrived, unless their waits are over.
- Joining a group without `+`, or dropping its `+`, brings its earlier remarks when there's nothing else to send, though the last 8 take turns with new remarks. So its questions may come after replies that were sent while it wasn't followed. They don't make the reader one who's behind, and a reply to one only waits for those that it depends on.
- Earlier remarks go oldest first, each after what it depends on. If they have begun to go out when another group is joined, they're finished before that one's.
- A reply brings the backlog that it depends on, directly or not, and the rest stays out. That can be most of a group's history, and an unrelated GAP can wait for it.
- A backlog remark is brought by an approved, unsent reply in any group that the reader follows, unless they have its marker. It may come while that reply is still held for something else. It keeps the wait that it had, so if that's over, what it lacks is marked with no new wait, after other overdue conversations.
- Conversations that need backlog remarks take turns at finding them. Between them they get as many turns as all those whose questions have gone out, and so do those that a rejection freed.
- Leaving a group frees what was waiting for it, oldest first. Its lines that have been sent stay in the feed, and rejoining doesn't repeat them.
- Anyone with a token may post to and follow any group. Their own remarks are in their feed too, once approved, if they follow the group.
- Nothing is ever deleted, even a rejected remark. To start a new term, use a new data folder, and have the laptops read from 0.
