# Reviews

## 2027-01-07, of d0c3431

One bug, in finding a paper. I saw no wrong score, wrong clock, leak, panic or lost data.

### Bug: a candidate is refused a paper that the bank can easily supply

Every question here has the same topic and difficulty, and two or more choices.

1. Add 20 questions with no marks. Add an exam with one section that needs 10.
2. Add 27 more, as nine sets of three variants. Each one's `gives_away` lists the first 20, and the
   earlier variants of its own set.
3. Book 40 candidates, who start and finish. In three runs, 24, 30 and 26 of them had the very same
   ten questions, though 184,756 sets would do.
4. Book them again, withdraw one of those ten questions, and have each of them start.

**Right answer:** every start gets 200. Any 10 of the 19 that are left of the first 20 make a sound
paper, which is 92,378 sets. SPEC.md has each candidate receive a paper, and NOTES.md allows a miss
only "in a very tight bank". This one has nearly twice what the plan needs, with no mark among them.

**What it did:** 28, 34 and 31 of the 40 starts got 409 `no_paper`. A proctor who then books one of
them again, as README.md advises, gets `no_paper` about 7 times in 10, and `already_booked` otherwise.
Before the withdrawal, adding the same plan again was refused about 2 times in 3. A refusal costs no
time, and sending the request again can succeed, but the reply doesn't say so. It takes a bank in
which one set of questions gives away all of another, which few will have.

The smallest case that I saw, though it is tight: add 10 questions with no marks, and 9 that each give
away those 10. `POST /exams` for 10 questions got 409 `no_paper` 39 times in 100.

### For the owner to decide

I tried each of these. All but the last are in README.md or NOTES.md, and each could hurt a user.

- **A giveaway that's noticed late can't be marked.** Once any paper has both questions, even a
  finished one, the mark gets 409. The next candidate was then given both. Should the mark be
  accepted for new papers?
- **A key that's changed and put straight back leaves a pass for good.** A candidate was released as a
  fail, with 1 of 2 against a mark of 100. Once she was an examiner she changed one key and changed it
  back, and now has `passed` true with 1 of 2. The question looks untouched, and only the server's log
  says who did it. A slip by any examiner does the same. Should such a pass be kept?
- **An outage uses up candidates' time.** Two minutes with the server down finished 37 sittings whose
  candidates never saw their last section, and they were released as they stood. Should clocks stop,
  or should there be a way to void a sitting? A hold only keeps it unreleased.
- **Staff can sit.** A proctor booked a second account, gave it 1,440 extra minutes and read the paper.
  An examiner, who can read every key, sat the exam once she was made a candidate again.
- **Look-alike names can join,** such as `ann` with a Cyrillic first letter, and a proctor books by name.
- **A result can give away a key that's still in use.** A lone answer's points tell whether it was
  right. So does the history's entry for a correction, to someone who learns which question it was.
- **Two choices can look the same.** `"a"` with `"a "`, and `é` in its two Unicode forms, pass the check
  for repeated choices. A candidate can't tell which of them is the right one.

### What else I tried

All of it was over HTTP, on the built server, and none of it showed a fault.

- **Input and callers:** odd text, names, numbers and cursors; a stranger and another candidate on each
  of a sitting's routes but extra time and ending a break; and a demoted examiner's repeat.
- **Clocks,** in real time: a kill in mid-section, a pause in a section and in a break, extra time, and
  38 candidates answering across the deadline. No late answer counted, and no timely one was refused.
- **Results:** 3,600 random sittings, keys, withdrawals, pass marks, holds and releases, with kills
  among them, against a model of my own. Also data from before pass marks, with two sittings under way.
- **Repeats:** one grant sent 30 times at once, after 50,000 other writes, and after a kill. One
  candidate's flood of starts or of idempotency keys held up nobody else.
- **The store:** kills while busy lost none of 13,212 acknowledged writes. It refuses a second server,
  and a journal that's cut short, altered or missing. It opens through a link.
- **Size:** 400 started at once in 13 s, on 50,000 questions with 99 marks each. 400 read the largest
  paper at once in 4 s. Releasing 50,000 results took under 0.2 s.

I didn't move the machine's clock, or fill its disk.

## 2027-01-07, second review, of 8f8838b

The code is the same as in the review above, so I looked where that didn't. Two bugs, both in drawing
papers, and both need a large bank to do real harm. I saw no wrong score, leak, panic or lost data.

### Bug 1: one candidate's repeated start holds up everyone's start and every booking

1. Add 50,000 questions of one topic and difficulty, in pairs that give each other away, as
   test/hall.stet does. Add an exam that needs 60, and book Ann and Bob.
2. Ann, who hasn't started, opens 2,000 connections, and then sends her start on all of them at once.
3. A second later, Bob starts, and a proctor books Cy.

**Right answer:** Bob and the proctor are answered within a second or so. Ann's sitting began within
0.1 s, README.md calls a start safe to repeat, and only three requests here have a paper to find.

**What it did:** Bob and the proctor each waited 22 s. On the bank of bug 2, with about 47,000 questions
active, a start that takes 0.3 s alone took **119 s**, and 13 s behind just 200 repeats. Any booked
candidate can do this. Bob's clock didn't run while he waited, and answers weren't delayed.

The review above says that such a flood held up nobody. I saw that too if Ann had already started, or if
the bank had 5,000 questions or fewer and could meet her plan. If it can't, even a tiny bank is affected.
Book her for 2 of 3 questions, and then mark all three pairs. Her 8,000 starts all got `no_paper`, and
Bob's start of another exam waited 10 s. She can send them again as often as she likes.

### Bug 2: the largest bank is refused the largest paper, with 50 times the questions that it needs

Every question here has the same topic and difficulty.

1. Add 25,000 questions with no marks, numbered from 0. Pick 100 different offsets below 25,000 at
   random. Add 25,000 more, where the i-th gives away number (i + offset) mod 25,000 for each offset.
2. Add an exam with one section that needs 500. Send it again if it's refused.
3. Book 60 candidates, who start and finish.
4. Book them again, withdraw a question from the commonest paper, and have each of them start.

**Right answer:** every request succeeds. It's all within the limits, and any 500 of the first 25,000
make a sound paper. NOTES.md allows a miss only "in a very tight bank".

**What it did:** adding the exam got 409 `no_paper` 11 times in 40. In step 3, 10 candidates had the very
same 500 questions. In step 4, 13 of the 60 starts got 409 `no_paper`. A plan for 450 was accepted 40
times in 40, so this is only at the edge of the limits. It looks like the first review's bug, but here
a question gives away at most 0.2% of the bank, so check a cure against both.

### For the owner to decide

I tried each of these, and none is in the list above.

- **The order of two withdrawals decides who passes.** With five questions and a mark of 50, Ann had K1
  and K2 right, and Bob K2 and K5. Both were released as fails. Withdrawing K1 and then K5 left Bob with
  a pass for good, and Ann with a fail, though both have 1 of 3. The other order passed Ann and failed
  Bob. That follows from rule 11, but README.md doesn't warn of it. Should several go in one step?
- **A leaked admin password works for good.** After a restart with a new `ADMIN_PASSWORD`, the old one
  still logged in and the new one got 401. A second admin got 403 on demoting the first, whose token
  still read the bank. No member can change or reset a password. Neither README.md nor NOTES.md says so.
- **A full disk or full memory refuses answers while the clocks run,** and `/healthz` stays 200. Answers
  got 507. With memory full a proctor could pause, but not hold. With every disk write failing, not even
  an admin could pause, and the section closed. Should health fail, or the clocks stop?
- **A clock that's wrong for ten seconds can finish a sitting.** One minute into a sitting of 35, the
  clock was set back an hour, a proctor granted 5 minutes, and the clock was put right. The sitting was
  then finished. And while the clock is behind a section's start, its time left stands still.
- **A release ignores its body.** `{"sittings":[…]}` with one id got 200, and released both finished
  sittings for good. A key's route refuses a field that it doesn't know. Should this one?
- **A retake can give away an earlier paper, and the other way round.** Marks hold only within a paper,
  so one candidate got both questions of a marked pair in successive sittings of one exam.

### What else I tried

None of it showed a fault. The clock was moved only in simulated scenes. Disk faults were simulated there
too, and injected into the built server's writes, so the store's reserve of disk space wasn't tried.

- **Faults:** a full disk, failing syncs and full memory, each followed by recovery and a restart, or by
  a restart alone for memory. The clock was set back and forward, and no closed section reopened.
- **Upgrade:** data from just before corrections, with releases, a hold and a withdrawal. Results were the
  same afterward, and later revisions came in order. The old build then refused the data, and left it whole.
- **Input:** 34 odd names through joining, booking, roles and logging in; topics with NULs or that are
  prefixes of each other; odd JSON for a key; huge section numbers; and README.md's example.
- **A busy hall:** 399 started at once on the bank of bug 2 while 3,000 questions were retired. All got
  200, within 45 s, and the slowest live answer took 1.3 s. 400 logged in at once in 1.2 s. 199 who hung up
  while their starts were waiting were all started, and later draws still worked.
- **The largest results:** 400 papers of 500 longest questions, after 1,500 corrections and 250
  withdrawals. A page of 200 scores took 0.8 s, and all 400 read their results at once in 0.9 s.
