# Notes

## Rules that must always hold
1. I'm never sent a reply before its question, or a marker for that question, if I follow the question's group, with or without `+`.
2. A stalled conversation never delays one that's unrelated to it. README.md lists the [known delays](README.md#known-delays), where the broker falls short of this rule.
   - However many remarks await a teacher or are held for one, they delay no unrelated conversation, nor its markers, even with a whole class reading.
   - If I'm up to date, then however many REMOVED markers one conversation needs, they don't hold up an unrelated new remark, even a reply to the backlog.
   - Even if I'm behind, my next new remark is looked at within 10 steps, leaving out only its own markers.
   - Joining or changing groups never puts a conversation behind unrelated old remarks.
3. I never get a remark twice, however often its packet is repeated, and it never changes.
4. I get every approved remark in the groups that I follow, and none from other groups. In a group with `+`, that's each one that arrives after my starting point, and a backlog remark only comes if one that I'm to get depends on it. Once its wait is over, it's no longer held for a missing one. It is held while it depends on a pending one, directly or not, unless I already have that one's GAP.
5. A remark is only marked as a gap once a remark that needs it has had its wait, and only if it hasn't turned up or is part of a loop of remarks that name each other. It's only marked as removed if it was rejected and a remark on its way to me names it. I get at most one marker for it.
6. Once the broker has confirmed a remark, pending or not, a decision, a setting or a starting point, or has sent me a line, a crash or a power cut doesn't lose or change it, and no late or repeated packet undoes it.
7. No student is ever sent the text of a remark that's pending or rejected. Only a teacher can see the queue, decide on a remark or change a group's screening.

## Other rules
- **Dependencies.** A remark depends only on what it names, so a student's remark 2 needn't follow their remark 1. It can't name itself. Order doesn't pass through a group that the reader doesn't follow, or through a rejected remark: if C names such a B and B names A, C may come before A, unless it names A too.
- **Repeats.** A dependency that's named twice counts once, in its first place. A post with the same dependencies in another order is a different remark.
- **Waits.** A wait goes by the steady clock, and may last half a second longer than `--wait`. After a restart, the waits that weren't over begin again. When a remark's wait is over, so is the wait of everything that it's held for, directly or not. So if an overdue reply is held for a remark that's then approved, what that one lacks is marked at once.
- **Markers.** A marker is for the remark that's missing, and not for one that has arrived and is held behind it. A remark is "on its way", and brings a REMOVED, once it lacks nothing but such markers. What a pending or rejected remark names causes no marker, and markers for whatever else a held remark lacks may come before or after the decision.
- **Late questions.** A marker frees all of its remark's replies. A remark that turns up after its GAP is delivered, once, and has a wait of its own. If it names a pending remark then it's held, but its replies aren't. A reader who was away gets no marker for a question that has turned up since.
- **Loops.** Remarks that name each other wait, and then one gets a GAP and still goes out. Loops that overlap may each get one. A loop that depends on a pending remark isn't broken until the decision.
- **Taking turns.** A new remark doesn't wait for held ones that are going out, so it may come in the middle of them. Three kinds of conversation get equal shares of the turns: those whose questions have gone out, those that a rejection freed, and those that need backlog remarks. A turn is a remark or a marker, except that conversations which a rejection freed take turns a remark at a time, with its markers. Replies that were held for the same question go out in the order that they arrived, unless their waits are over.
- **Overdue conversations.** One whose wait is over and which is being sent is no longer stalled. Those go oldest first, after any whose questions have gone out. One that was held for a teacher and still needs gaps marked goes after them, in the order of the decisions. While any remark is pending, or just after a change of groups, a GAP may come ahead of that order.
- **Joining.** Joining a group without `+`, or dropping its `+`, brings its earlier remarks when there's nothing else to send, though the last 8 take turns with new remarks. So its questions may come after replies that were sent while it wasn't followed. They go oldest first, each after what it depends on, and don't make the reader one who's behind. If they have begun to go out when another group is joined, they're finished before that one's.
- **The backlog.** A backlog remark is brought by an approved, unsent reply in any group that the reader follows, unless they have its marker. It may come while that reply is still held for something else. It keeps the wait that it had, so if that's over, what it lacks is marked with no new wait, after other overdue conversations.
- **Leaving.** Leaving a group frees what was waiting for it. Its lines that have been sent stay in the feed, and rejoining doesn't repeat them.
