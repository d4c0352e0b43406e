# Reviews

## 2027-01-07, of d0c3431

One bug, in finding a paper. I saw no wrong score, wrong clock, leak, panic or lost data.

### Bug: a candidate is refused a paper that the bank can easily supply

Every question here has the same topic and difficulty, and two or more choices.

1. Add 20 questions with no marks. Add an exam with one section that needs 10.
2. Add 27 more, as nine sets of three variants. Each one's `gives_away` lists the first 20, and the
   earlier variants of its own set.
3. Book 40 candidates, who start and finish. In three runs, 24, 30 and 26 of them had the very same
   ten questions, though 184,756 sets would do.
4. Book them again, withdraw one of those ten questions, and have each of them start.

**Right answer:** every start gets 200. Any 10 of the 19 that are left of the first 20 make a sound
paper, which is 92,378 sets. SPEC.md has each candidate receive a paper, and NOTES.md allows a miss
only "in a very tight bank". This one has nearly twice what the plan needs, with no mark among them.

**What it did:** 28, 34 and 31 of the 40 starts got 409 `no_paper`. A proctor who then books one of
them again, as README.md advises, gets `no_paper` about 7 times in 10, and `already_booked` otherwise.
Before the withdrawal, adding the same plan again was refused about 2 times in 3. A refusal costs no
time, and sending the request again can succeed, but the reply doesn't say so. It takes a bank in
which one set of questions gives away all of another, which few will have.

The smallest case that I saw, though it is tight: add 10 questions with no marks, and 9 that each give
away those 10. `POST /exams` for 10 questions got 409 `no_paper` 39 times in 100.

### For the owner to decide

I tried each of these. All but the last are in README.md or NOTES.md, and each could hurt a user.

- **A giveaway that's noticed late can't be marked.** Once any paper has both questions, even a
  finished one, the mark gets 409. The next candidate was then given both. Should the mark be
  accepted for new papers?
- **A key that's changed and put straight back leaves a pass for good.** A candidate was released as a
  fail, with 1 of 2 against a mark of 100. Once she was an examiner she changed one key and changed it
  back, and now has `passed` true with 1 of 2. The question looks untouched, and only the server's log
  says who did it. A slip by any examiner does the same. Should such a pass be kept?
- **An outage uses up candidates' time.** Two minutes with the server down finished 37 sittings whose
  candidates never saw their last section, and they were released as they stood. Should clocks stop,
  or should there be a way to void a sitting? A hold only keeps it unreleased.
- **Staff can sit.** A proctor booked a second account, gave it 1,440 extra minutes and read the paper.
  An examiner, who can read every key, sat the exam once she was made a candidate again.
- **Look-alike names can join,** such as `ann` with a Cyrillic first letter, and a proctor books by name.
- **A result can give away a key that's still in use.** A lone answer's points tell whether it was
  right. So does the history's entry for a correction, to someone who learns which question it was.
- **Two choices can look the same.** `"a"` with `"a "`, and `é` in its two Unicode forms, pass the check
  for repeated choices. A candidate can't tell which of them is the right one.

### What else I tried

All of it was over HTTP, on the built server, and none of it showed a fault.

- **Input and callers:** odd text, names, numbers and cursors; a stranger and another candidate on each
  of a sitting's routes but extra time and ending a break; and a demoted examiner's repeat.
- **Clocks,** in real time: a kill in mid-section, a pause in a section and in a break, extra time, and
  38 candidates answering across the deadline. No late answer counted, and no timely one was refused.
- **Results:** 3,600 random sittings, keys, withdrawals, pass marks, holds and releases, with kills
  among them, against a model of my own. Also data from before pass marks, with two sittings under way.
- **Repeats:** one grant sent 30 times at once, after 50,000 other writes, and after a kill. One
  candidate's flood of starts or of idempotency keys held up nobody else.
- **The store:** kills while busy lost none of 13,212 acknowledged writes. It refuses a second server,
  and a journal that's cut short, altered or missing. It opens through a link.
- **Size:** 400 started at once in 13 s, on 50,000 questions with 99 marks each. 400 read the largest
  paper at once in 4 s. Releasing 50,000 results took under 0.2 s.

I didn't move the machine's clock, or fill its disk.
