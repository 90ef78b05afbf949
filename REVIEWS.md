# Reviews
The six bugs below have been fixed. README.md lists the delays that are left.

## 2027-01-08, at 2753c92
There are three bugs, and each is a delay that breaks rule 2. No remark was lost, repeated, sent before its question or shown without approval.

**Tried,** on the built program:
- 800 random lessons of three readers, with `+`, changes of groups, decisions, loops, late FOLLOWs and kills. All 43,890 lines fitted a separate model of the rules, which didn't judge delays or the length of a wait.
- REMOVED markers together with a backlog, ended waits and unfollowed groups. A backlog of 19,500 with 30 joiners, and a kill while it's fetched.
- Odd text, the edges of FOLLOW's limits, huge numbers, wrong tokens, and 16 racing posts or decisions.
- A small data folder with each file cut short (it exits with 4, or still has its last change), one in use reached through a link (3), and one from the build before `+`.

### Bugs
Each starts on fresh data, with `--teachers tess --wait 1h` unless it says otherwise. A name stands for its token.

**1. One conversation's REMOVED markers hold up an unrelated new reply to the backlog.**
- *Input:* Tess posts art 1. Cat sends `FOLLOW cat 1 maths +art`, and bob `FOLLOW bob 1 maths art`. Tess posts maths 1, and ann posts maths 1 to 62. Tess posts maths 2, naming maths/tess/1 and ann's 1 to 31, and maths 3, naming maths/tess/1 and ann's 32 to 62. Cat and bob read until there's no news. Tess rejects all of ann's, and then posts art 2, naming only art/tess/1. Both read on.
- *Right:* Cat gets art/tess/1 and art/tess/2 without waiting for the maths markers. The ticket and rule 2 say: "However many REMOVED markers one conversation needs, they don't hold up an unrelated new remark."
- *Seen:* Cat gets art/tess/2 last, as line 67 of 67, after all 62 markers. Bob gets it as line 3. With 10 such maths replies it's her line 323 of 323. With 300 (and more authors, and two more art remarks) it's 9,605 of 9,605, and still bob's line 3.

**2. Joining another group puts a short conversation behind the whole of an unrelated backlog.**
- *Input:* There are no teachers. Maths has a chain of 19,500 remarks, each naming the one before, and art has a chain of 40. Cat and dan each follow `+maths +art`, and read no lines. Bob posts maths 1, naming the last in maths, and art 1, naming the last in art. Cat and dan each read one page, of 32 lines. Cat sends `FOLLOW cat 2 +maths +art law`, where law is empty. Both read on.
- *Right:* Cat gets art/bob/1 about when dan does. NOTES.md says that conversations which need backlog remarks take turns at finding them, and README.md said that fetching a long backlog doesn't hold up another conversation.
- *Seen:* Dan gets it as line 41, in 0.02 s. Cat gets it as line 19,542, after all of maths. That took 3.7 s with one reader and no lost packets. Thirty readers fetching such a chain at once took 79 s.

**3. For a reader who was away for longer than the wait, a remark with many markers may let nothing overtake it.**
- *Input:* With `--wait 1s`, cat follows maths and art. Ann posts maths 1 to 32, and tess rejects them all. Tess posts maths 1 to 7 with no dependencies, maths 99 naming ann's 32, and art 1 with no dependencies. Cat first reads 2 seconds later.
- *Right:* art/tess/1 is line 8. NOTES.md says that a reader who's behind gets older remarks first, "except that one which needs more than 8 REMOVED markers lets later ones go ahead".
- *Seen:* It's line 41 of 41, after all 32 markers. With `--wait 1h` it's line 8, and with six or eight plain remarks in place of seven it's line 7 or 9.

### For the owner to decide
NOTES.md allows each of these, but a student could notice them.
- **Markers still hold up an unrelated remark for a reader who's behind,** which the ticket's last "must hold" seems to forbid. In each row, cat follows maths and art, and first reads after tess has posted the maths replies and then one art remark.

  | Ahead of the art remark | Its line |
  |-|-|
  | One reply with 32 markers | 1 of 34 |
  | The same, and then 8 remarks in law, which cat doesn't follow | 34 of 34 |
  | 100 replies with 32 markers each | 397 of 3,301 |
  | The same, with 8 remarks in law after each | 3,301 of 3,301 |
  | 100 replies with 8 markers each | 901 of 901 |
  | 100 replies with 32 markers each, when the art remark needs 9 of its own | 3,310 of 3,310 |

- **One reply can undo a `+`.** A reply to the end of a chain brought all 19,500 old remarks. Laptops name what they have seen, as SPEC.md says, so this may be the usual case. Thirty joiners waited up to 79 s for that reply, and a POST took 0.7 s meanwhile.
- **An unrelated GAP waits for that whole backlog.** With `--wait 1s`, an art reply whose question was missing came as line 19,503 of 19,503.
- **Joining, or any change of groups, goes through all the old remarks, even with `+`.** With 19,500 of them, one joiner's first new remark took 0.2 s. When 30 joined at once it took 3.5 s.

## 2027-01-08, at 8ce761c
A second look at the same code found three more bugs. Each is a delay on joining a group without `+`. No remark was lost, repeated, sent before its question or a marker for it, or shown without approval.

**Tried,** on the built program:
- 800 random lessons of one reader, whose waits ended at known moments. They had loops, decisions, changes of groups, kills and texts that fill a page. Of 6,396 GAPs, none came early or broke a loop that depended on a pending remark. Overlapping loops sometimes got a marker each, as NOTES.md allows.
- Joining without `+`: for the first time, after an absence, and during an overdue conversation.
- Thirty readers of a stalled conversation whose remarks each name 32 others, and of one that's held for 30 pending remarks. Also 120 laptops that each repeat a READ five times a second.
- Failing writes, and a data folder removed or replaced while in use (each gets `BUSY`). A large folder with each file deleted, halved or changed by a bit.
- A race for a student's 20,000th remark, changing `--teachers` while remarks are pending, odd values of `--wait`, and Persian, Hebrew and emoji.

### Bugs
Each starts on fresh data with no teachers, and then 5,000 remarks in art, none of which has dependencies. The first two are the same with `--wait 1h` and `--wait 1s`, and also show with 100 remarks.

**1. An unrelated new remark waits for all the earlier remarks of a group that has just been joined.**
- *Input:* Cat has never read, and sends `FOLLOW cat 1 maths art`. Dan sends `READ dan 0`, gets no lines, and then sends the same list. Ann sends `POST ann maths 1 :Hi`. Both read.
- *Right:* Both get maths/ann/1 on their first page. NOTES.md says that joining without `+` brings the group's earlier remarks, and "New remarks don't wait for them."
- *Seen:* Dan gets it by line 4, and cat as line 5,001 of 5,001. So does eve, who followed maths, last read before the art remarks were posted, and then added art. Thirty readers like cat took 8 s to get it, with no lost packets.
- NOTES.md also says that a reader who's behind gets older remarks first. But neither cat nor eve was owed a line until she joined. If that rule is meant to win, the one on joining fails for every new student who follows before reading.

**2. A new reply to one earlier remark waits for all the others.**
- *Input:* Cat and dan follow maths, and read until there's no news. Cat sends `FOLLOW cat 2 maths art`, and dan `FOLLOW dan 2 maths +art`. Ann posts maths 1, naming only the last art remark. Both read.
- *Right:* Cat gets that question and its reply without waiting for the other 4,999, which are unrelated. The same line of NOTES.md says so.
- *Seen:* Dan gets the reply as line 2, and cat as line 5,001 of 5,001.

**3. Joining cuts off an overdue conversation that's being sent.**
- *Input:* With `--wait 1s`, let the art remarks' waits end. Cat and dan follow maths, and read until there's no news. Ann posts maths 2 to 41 except 36, each naming the number before it. Cat and dan keep reading until they have one page, which is the GAP for 1 and remarks 2 to 32. Cat sends `FOLLOW cat 2 maths art`. Both read on.
- *Right:* Both get maths/ann/41 as line 41. NOTES.md says that a joined group's earlier remarks come "after any overdue conversation that's being sent".
- *Seen:* Dan does. Cat gets up to remark 35, and then all of art. The GAP for 36 is her line 5,036, and maths/ann/41 her line 5,041.

### For the owner to decide
- **Remarks that are held for a teacher can delay a whole class's unrelated markers by half a minute.** Rule 2 says that they don't delay them. README.md admits "under a second for one reader", but the readers' times add up. Here 30 readers follow art, law and an unscreened maths. Maths has a chain, whose first 30 remarks each name a pending one in law. The second row's art reply names a pending remark and a missing one. Tess approves the first law remark, and at once that art one.

  | Length of the maths chain | 30 | 2,000 | 19,000 |
  |-|-|-|-|
  | An art GAP, after a restart with `--wait 1s` | 1.4 s | 4.1 s | 30 s |
  | An overdue art reply, after its question is approved | 0.2 s | 3.3 s | 36 s |

- **Damage to a large data folder may only show during a lesson,** though README.md says that the broker exits with 4. With one bit changed in a 15 MB `.table` file, it printed `ready` and saved a new remark. A laptop that read its feed again got `BUSY` on each try after line 14,324 of 19,000. No wrong text was sent. The log named the file and said to restore it from a backup, but README.md doesn't mention making one.
