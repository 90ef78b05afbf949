# Notes

## Open questions about the spec
- **How long is "never"?** A remark waits 30 seconds from its arrival, which `--wait` changes. Then whatever it's still missing is marked as a gap.
- **What if the missing remark turns up after its marker?** It's delivered, once. So a reader may get a question after its reply, but only if the marker came first.
- **Does order pass through a group that the reader doesn't follow?** No. If C names B and B names A, a reader who doesn't follow B's group may get C before A, unless C names A too. Waiting to learn what B names would be waiting for B.
- **Does a student's remark 2 depend on their remark 1?** Only if it says so. Otherwise one lost packet would stall all of that student's conversations.
- **What if a page is lost just before its reader joins a group?** It's sent again as it was, since the laptop may have it already. So the order in rule 1 goes by the groups that were followed when a line was first sent. The broker is never more than one page ahead of a laptop. To take that page back, the protocol would have to make laptops discard it.
- **May one stalled conversation wait for another?** Those whose waits are over are cleared oldest first, after any whose questions have gone out. So a marker can be late by as long as the others take to send. Taking turns would need a search for each conversation at once.
- **Is a backlog a delay?** A reader who's behind gets older remarks first, and the earlier remarks of a group that they join come after any stall that's being cleared. The alternative is to send the newest first.
- **Who may take part?** The spec doesn't say. The teacher gives each student a token, so that nobody can post under another's name or use up their numbers. Any student may post to and follow any group. Packets aren't encrypted or signed, so anyone who can watch the network can read remarks and copy tokens.

## Rules that must always hold
1. I'm never sent a reply before its question, or a marker for that question, if I follow the question's group.
2. A stalled conversation never delays one that's unrelated to it.
3. I never get a remark twice, however often its packet is repeated, and it never changes.
4. I get every remark in the groups that I follow, and none from other groups. Once its wait is over, it's no longer held for a missing one.
5. A remark is only marked as a gap once a remark that needs it has had its wait, and only if it hasn't turned up or is part of a loop of remarks that name each other.
6. Once the broker has said that my remark is saved, or has sent me a line, a crash or a power cut doesn't lose or change it.

## Other rules
- When a remark's wait is over, so is the wait of everything that it's held for, directly or not. One that turns up after its marker has a wait of its own.
- A marker is for the remark that's missing, and not for one that has arrived and is held behind it.
- A remark can't name itself. Remarks that name each other wait, and then one gets a marker and still goes out. Loops that overlap may each get a marker.
- A wait goes by the steady clock, and may last half a second longer than `--wait`. After a restart, the waits that weren't over begin again.
- A feed is filled a page at a time, as its reader asks for it, so one who was away gets no marker for a question that has turned up since.
- A new remark doesn't wait for held ones that are going out, so it may come in the middle of them. Conversations whose questions have gone out take turns, a remark at a time.
- Replies that were held for the same question go out in the order that they arrived, unless their waits are over.
- Joining a group brings its earlier remarks, so its questions may come after replies that were sent while it wasn't followed. New remarks don't wait for them.
- Leaving a group frees what was waiting for it. Its lines that have been sent stay in the feed, and rejoining doesn't repeat them.
- A student's own remarks are in their feed too, if they follow the group.
- Nothing is ever deleted. To start a new term, use a new data folder, and have the laptops read from 0.
