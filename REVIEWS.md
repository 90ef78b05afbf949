# Reviews

## 2027-01-08, at 2753c92
There are three bugs, and each is a delay that breaks rule 2. No remark was lost, repeated, sent before its question or shown without approval.

**Tried,** on the built program:
- 800 random lessons of three readers, with `+`, changes of groups, decisions, loops, late FOLLOWs and kills. All 43,890 lines fitted a separate model of the rules, which didn't judge delays or the length of a wait.
- REMOVED markers together with a backlog, ended waits and unfollowed groups. A backlog of 19,500 with 30 joiners, and a kill while it's fetched.
- Odd text, the edges of FOLLOW's limits, huge numbers, wrong tokens, and 16 racing posts or decisions.
- A small data folder with each file cut short (it exits with 4, or still has its last change), one in use reached through a link (3), and one from the build before `+`.

### Bugs
Each starts on fresh data, with `--teachers tess --wait 1h` unless it says otherwise. A name stands for its token.

**1. One conversation's REMOVED markers hold up an unrelated new reply to the backlog.**
- *Input:* Tess posts art 1. Cat sends `FOLLOW cat 1 maths +art`, and bob `FOLLOW bob 1 maths art`. Tess posts maths 1, and ann posts maths 1 to 62. Tess posts maths 2, naming maths/tess/1 and ann's 1 to 31, and maths 3, naming maths/tess/1 and ann's 32 to 62. Cat and bob read until there's no news. Tess rejects all of ann's, and then posts art 2, naming only art/tess/1. Both read on.
- *Right:* Cat gets art/tess/1 and art/tess/2 without waiting for the maths markers. The ticket and rule 2 say: "However many REMOVED markers one conversation needs, they don't hold up an unrelated new remark."
- *Seen:* Cat gets art/tess/2 last, as line 67 of 67, after all 62 markers. Bob gets it as line 3. With 10 such maths replies it's her line 323 of 323. With 300 (and more authors, and two more art remarks) it's 9,605 of 9,605, and still bob's line 3.

**2. Joining another group puts a short conversation behind the whole of an unrelated backlog.**
- *Input:* There are no teachers. Maths has a chain of 19,500 remarks, each naming the one before, and art has a chain of 40. Cat and dan each follow `+maths +art`, and read no lines. Bob posts maths 1, naming the last in maths, and art 1, naming the last in art. Cat and dan each read one page, of 32 lines. Cat sends `FOLLOW cat 2 +maths +art law`, where law is empty. Both read on.
- *Right:* Cat gets art/bob/1 about when dan does. NOTES.md says that conversations which need backlog remarks take turns at finding them, and README.md said that fetching a long backlog doesn't hold up another conversation.
- *Seen:* Dan gets it as line 41, in 0.02 s. Cat gets it as line 19,542, after all of maths. That took 3.7 s with one reader and no lost packets. Thirty readers fetching such a chain at once took 79 s.

**3. For a reader who was away for longer than the wait, a remark with many markers may let nothing overtake it.**
- *Input:* With `--wait 1s`, cat follows maths and art. Ann posts maths 1 to 32, and tess rejects them all. Tess posts maths 1 to 7 with no dependencies, maths 99 naming ann's 32, and art 1 with no dependencies. Cat first reads 2 seconds later.
- *Right:* art/tess/1 is line 8. NOTES.md says that a reader who's behind gets older remarks first, "except that one which needs more than 8 REMOVED markers lets later ones go ahead".
- *Seen:* It's line 41 of 41, after all 32 markers. With `--wait 1h` it's line 8, and with six or eight plain remarks in place of seven it's line 7 or 9.

### For the owner to decide
NOTES.md allows each of these, but a student could notice them.
- **Markers still hold up an unrelated remark for a reader who's behind,** which the ticket's last "must hold" seems to forbid. In each row, cat follows maths and art, and first reads after tess has posted the maths replies and then one art remark.

  | Ahead of the art remark | Its line |
  |-|-|
  | One reply with 32 markers | 1 of 34 |
  | The same, and then 8 remarks in law, which cat doesn't follow | 34 of 34 |
  | 100 replies with 32 markers each | 397 of 3,301 |
  | The same, with 8 remarks in law after each | 3,301 of 3,301 |
  | 100 replies with 8 markers each | 901 of 901 |
  | 100 replies with 32 markers each, when the art remark needs 9 of its own | 3,310 of 3,310 |

- **One reply can undo a `+`.** A reply to the end of a chain brought all 19,500 old remarks. Laptops name what they have seen, as SPEC.md says, so this may be the usual case. Thirty joiners waited up to 79 s for that reply, and a POST took 0.7 s meanwhile.
- **An unrelated GAP waits for that whole backlog.** With `--wait 1s`, an art reply whose question was missing came as line 19,503 of 19,503.
- **Joining, or any change of groups, goes through all the old remarks, even with `+`.** With 19,500 of them, one joiner's first new remark took 0.2 s. When 30 joined at once it took 3.5 s.
