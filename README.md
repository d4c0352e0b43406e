# Timed exams in sections

An HTTP service that draws each candidate's paper from a topic plan, and keeps the section clocks
right through breaks, extra time and pauses. Questions are multiple choice. Examiners set a pass mark,
and release each candidate's result. SPEC.md has the brief, and NOTES.md has the rules.

## Running it

    stet build
    ADMIN_NAME=admin ADMIN_PASSWORD='a long password' tmp/main

It listens on 127.0.0.1:8080 and keeps its data in data/. `HOST`, `PORT` and `DATA` change those.
This sets and sits an exam of one question:

```sh
call() { curl -s -X "$2" "127.0.0.1:8080$3" ${1:+-H "Authorization: Bearer $1"} ${4:+--json "$4"}; echo; }
field() { sed "s/.*\"$1\":\"\([^\"]*\)\".*/\1/"; }

admin=$(call '' POST /login '{"name":"admin","password":"a long password"}' | field token)
ann=$(call '' POST /join '{"name":"ann","password":"another long one"}' | field token)

call $admin POST /questions '{"topic":"knots","difficulty":"easy",
  "prompt":"Which knot makes a fixed loop?","choices":["Bowline","Reef knot"],"correct":0}'
exam=$(call $admin POST /exams '{"title":"Seamanship","sections":[{"title":"Knots","minutes":10,
  "needs":[{"topic":"knots","difficulty":"easy","count":1}]}]}' | field id)
sitting=$(call $admin POST /exams/$exam/sittings '{"candidate":"ann"}' | field id)

call $ann POST /sittings/$sitting/start
call $ann GET /sittings/$sitting/sections/0
call $ann PUT /sittings/$sitting/sections/0/answers/0 '{"choice":1}'
call $ann POST /sittings/$sitting/sections/0/finish
call $admin GET /exams/$exam/scores

call $admin PUT /exams/$exam/pass-mark '{"percent":60}'
call $admin POST /exams/$exam/release
call $ann GET /sittings/$sitting/result
```

### Changing an admin's password

Restart with their name in `ADMIN_NAME` and a new `ADMIN_PASSWORD`. The old password and all of that
admin's tokens then get 401. **Check the log,** since a password that's too weak changes nothing. It
needs at least 8 characters, and can't be a common one. If the new one can't be saved, as on a full
disk, the server exits.

A restart with the same password, or with neither setting, signs nobody out. The exception is the
first that names an admin from an earlier version, who has to log in again. A new name adds another
admin, and the first keeps their password. The name of a member who isn't an admin changes nothing.

### Before you run a real exam

- **Mark giveaways before anyone starts.** A mark is refused once a paper has both questions, and later papers can still get the pair. The author then has to retire one, and add it again with the mark.
- **Marks hold within one paper, and not across retakes.** A candidate can get one of a marked pair in one sitting, and the other in the next.
- **Clocks run while the server is down.** Pause the sittings before you stop it. An outage can close a section or finish a sitting, which is scored as it stands and can't be reopened.
- **A full disk refuses answers and pauses while the clocks run,** and `/healthz` stays 200. Watch the free space yourself.
- **Anyone who can reach the server can join,** even under a look-alike name, so check whose name you book. Staff are trusted not to sit under a second account, which they could book and give extra time.
- **Keep the machine's clock right.** A jump forward closes sections for good, and a clock that's set back gives time. One that's set back and then put right can close sections too.
- **An answer is timed when it's saved, with no grace period.** On a busy server or a slow disk, one that's sent in the last second or so can be refused as late.
- **A result's totals can give an answer away.** A very short section, or a lone answer in a section, can tell a candidate whether that answer was right, and they can pass it on or use it in a retake.
- **A release can't be undone.** Check the pass mark and place any holds first. The mark is then fixed, and a pass is never taken back.
- **Make withdrawals and corrections before you release.** Afterward each is judged alone, and a pass is kept, so their order can decide who passes.
- **Check a corrected key before you send it.** A released result that it turns into a pass stays one, even if the key is put back at once.
- **An examiner sees every score,** including their own if they sat the exam before they were promoted.

## Routes

Everyone joins as a candidate. The staff roles are proctor, examiner, author and admin, and each may
do all that the earlier ones may. Sections, questions on a paper and choices are numbered from 0.

| Who | Route | What it does |
|-|-|-|
| Anyone | `POST /join`, `POST /login` | Takes `name` and `password`, and returns a `token` |
| | `GET /healthz` | Says whether the server is up |
| Member | `POST /logout` | Ends the session |
| Candidate | `GET /sittings`, `GET /sittings/:id` | Their sittings, with `status` and the time left in each section and break |
| | `POST /sittings/:id/start` | Draws the paper and starts the clock, unless another of theirs is under way. It's safe to repeat, though past ten at once it may get 429 |
| | `GET /sittings/:id/sections/:n` | The open section's questions, with their answers so far |
| | `PUT`, `DELETE /sittings/:id/sections/:n/answers/:place` | Sets or clears a `choice` |
| | `POST /sittings/:id/sections/:n/finish`, `…/end-break` | Ends the section, or the break after it, early |
| | `GET /sittings/:id/result` | Their result, once it's released. Examiners get it too, and anyone else gets 404 |
| Proctor | `GET /exams`, `GET /exams/:id` | The plans, each with its `pass_mark` or null |
| | `GET /exams/:id/sittings`, `GET /sittings/:id` | Anyone's clocks |
| | `POST /exams/:id/sittings` | Books a `candidate`, by name |
| | `DELETE /sittings/:id` | Cancels a sitting that hasn't started |
| | `POST /sittings/:id/pause`, `…/resume` | Stops and restarts its clocks |
| | `POST /sittings/:id/sections/:n/extra-time` | Adds `minutes` to a section that hasn't closed |
| | `PUT /sittings/:id/hold` | Keeps a sitting that has started out of any release |
| Examiner | `GET /questions`, `GET /questions/:id` | The bank |
| | `GET /exams/:id/scores` | `points`, `out_of`, `percent`, `passed`, `pass_kept` and `release` for each finished sitting |
| | `GET /sittings/:id/score` | The same by section, and each question's outcome |
| | `PUT /questions/:id/key` | Sets `correct`, by the bank's order, and so marks every paper anew. A withdrawn question gets 409 `withdrawn` |
| | `POST /questions/:id/withdraw` | Takes a question out of every score and off new papers, for good |
| | `PUT /exams/:id/pass-mark` | Sets `percent`, 1 to 100, and optionally `sections`, a minimum of 0 to 100 for each |
| | `POST /exams/:id/release` | Releases every finished sitting that isn't held, and counts the `released`, `held` and `unfinished` |
| | `DELETE /sittings/:id/hold` | Lifts a hold, which releases nothing |
| Author | `POST /questions` | Adds one. `difficulty` is easy, medium or hard, and `gives_away` may list ids |
| | `PUT`, `DELETE /questions/:id/gives-away/:other` | Marks or unmarks a pair |
| | `POST /questions/:id/retire` | Keeps a question off new papers, and leaves scores alone |
| | `POST /exams` | Adds a plan. A section may have `break_minutes` after it |
| Admin | `PUT /members/:name/role` | Sets a `role` |

A list has `items` and `next`, and takes `?limit=` (up to 200) and `?from=` with the last `next`. An
error has a code in `error`, such as `closed`, `paused`, `not_open`, `another_sitting`,
`too_few_questions` or `no_paper`. Send an `idempotency-key` header with a write that you may retry,
such as extra time.

A write that takes no fields gets 400, and changes nothing, unless its body is empty or `{}`. Only
logging out ignores its body. A release or a withdrawal also refuses a query.

A candidate whose start gets `no_paper` isn't told why. To find out, a proctor tries to book them on
that exam again, which gives the detailed refusal.

`no_paper` doesn't prove that there's none. The search is random, and gives up after some tens of
milliseconds. It can miss a paper if the plan needs most of what the marks allow, and hundreds of
questions are tangled together. In a chain where each question gives away the next, it finds the
only 151 of 301 about seven times in ten, and the only 500 of 999 hardly ever. **Trying again can
succeed,** and a refused start costs no time. A candidate whose search fails gets the questions that
were found when the exam was added, if they're still allowed, so on such a bank many may share them.
Adding questions with few marks cures both.

### Results

A `percent` is rounded down, and is null if no question counts. A paper meets the mark if it reaches
the mark's `percent`, and each section reaches its minimum. A section in which no question
counts is excused from its minimum. If no question on the whole paper counts, it doesn't meet the
mark. A score's `passed` is null without a pass mark, and its `release` is `pending`, `held` or
`released`.

Until its release, a result gets 409 `not_released`. Then it has `points`, `out_of`, `percent`,
`passed`, `pass_kept`, `pass_mark`, the totals of its `sections`, and a `history` with an entry for
the release, for each later withdrawal from that paper, and for each later correction of a key that
changed its points. The numbers follow every withdrawal and correction, so a fail can become a pass.
A released pass stays one, and `pass_kept` is true while it doesn't meet the mark.

Earlier data opens, and its keys can be corrected. If it's from before pass marks, it has none, and
nothing is released. An earlier version won't open data that this one has written to, so take a
backup before you upgrade.

## What's proved, and what's tested

What a role may do, the roles above it may do too. These limits apply to all of the proofs:
- They trust the server library, its store, its sign-in and the machine's clock.
- They're about accounts, so they don't stop a member of staff who also joins as a candidate.
- A change is timed when its turn comes to be saved, and not when it's sent or arrives.
- A request that they call accepted can still fail, as when the disk is full, the server is too busy, or a candidate already has ten starts waiting. They say nothing of a request that panics, which saves nothing.
- They take it that data from an earlier version kept the same rules. It isn't checked when it's opened.

**Proved of every route and job,** including any that's added later (src/rules/):
- A new sitting is waiting, with just its plan's times. Only its candidate starts it, and only once.
- A sitting never starts while another of its candidate's is under way. So nobody has two under way, unless they already did in data from an earlier version, or the machine's clock is set back.
- A sitting has a paper exactly when it has started.
- A saved paper, an exam and a question's wording never change, and a withdrawal is never undone.
- Only an examiner changes a question's key, and never once it's withdrawn. Each change is recorded for good, with the old key and the new, though no route shows that record.
- An answer is saved, changed or cleared only by its candidate, while its section is open and not paused. It's always a choice that's on their paper.
- A section that has run out is never given time again.
- Nobody but a proctor adds time, pauses or resumes, and not in their own sitting. Time is added to one section at a time, in whole minutes, up to 1,440.
- Starting, pausing and resuming change no clock.
- Nobody but the candidate gives time up, and then it's just the rest of the section or break that they're in.
- Only an examiner sets a pass mark, and it never changes once one of that exam's results is released.
- Only staff hold a sitting, after its start and before its release, and only an examiner lifts a hold. Nobody does either to their own.
- Only an examiner releases a result, and only of a finished sitting that has a pass mark and isn't held. A release is never undone.
- A released result that's a pass stays a pass. Each release, withdrawal or correction in its history stays there, with the same time and scores (src/pass_for_good.stet).

**Checked as each change is saved,** which is refused if the check fails:
- A new paper matches the plan exactly in every section, uses only active questions, repeats none, has no two that are marked as giving each other away, and offers each of a question's choices once. The check is proved to pass just those papers. That a paper is found at all isn't proved.
- No saved paper has both questions of a new giveaway mark. This check is proved too, and so is what follows from the two: no paper ever has a marked pair. A pair whose mark was refused can still share a paper.
- A giveaway mark is on both of its questions, and the bank is within its size limit. These two checks are only tested.

**Proved of today's routes.** Each proof is of the function that does the route's work. Reading the
request, telling that function the caller and the time, and writing the reply's JSON are only tested.
For clock changes, sections, answers, scores and results, it's also proved that the function gets the
request's own ids, minutes and choice, and that a section, score or result is sent as it was worked out.

Sitting an exam (src/starting.stet, src/candidates.stet, src/answering.stet, src/clocks.stet, src/timer.stet):
- A first start gets 409 `another_sitting` exactly when another of the candidate's is under way. Otherwise it's accepted or gets 409 `no_paper`. It's accepted if the search found a paper that's still allowed, and its clock runs from that moment.
- A refused start changes nothing, and nor does starting again.
- `GET /sittings` and `GET /sittings/:id` show a candidate only their own sittings, with the true time left.
- Sections and breaks run down one after another, and each has all its time until it opens. Saving the clocks doesn't change the time left.
- A section is shown exactly when it's open to the caller, with their paper's questions and choices in their paper's order.
- An answer that's one of the question's choices is accepted while its section is open, and saved as it was given.
- A grant adds exactly the minutes asked for, to the section named. Neither a grant nor ending a section or a break early moves any other clock.
- A grant, an early end, a pause and a resume are each accepted exactly when they're allowed.

Keys, scores and results (src/revisions.stet, src/scoring.stet, src/scores.stet, src/results.stet, src/history.stet):
- A key is accepted exactly when an examiner sends one of the choices of a question that isn't withdrawn. The question then has that key, and is otherwise the same. No other question changes, and nobody's paper, answers or clocks. A refused key, or the one that it already has, changes nothing.
- A sitting has a score exactly when it has finished. An exam's list of scores has only its own sittings.
- An answer earns a point just when it's the choice that the key now names, wherever that stood on the paper. A withdrawn question is left out of both `points` and `out_of`, and every other counts once. Each `percent` is rounded down.
- `passed` is true exactly when the paper meets the pass mark now, or has met it at any time since its release. `pass_kept` is true exactly when it has passed and doesn't meet the mark now. `release` is as it was saved.
- A result is shown exactly when it's released and the caller is its candidate or an examiner. Until its release, they get the same refusal whatever the reason. Its totals and its pass are those of the examiner's score.
- Its history has the release, and each later withdrawal from that paper or correction to or from a choice that was picked on it. It has no others. They're in order, each with the totals and the pass as they then stood.

What a reply gives away (src/privacy.stet):
- A candidate is told the questions and their own answers in their open section, and their own released result. Beyond that, no reply or refusal to a candidate or a proctor tells anything of the bank, the right answers, a paper, an answer, a score, a hold or a release.
- There are two exceptions. A start tells whether a paper was drawn, though its `no_paper` is the same for every bank and plan. A proctor who tries to hold another's sitting learns whether its result is released.
- This is proved only of the routes that are meant for candidates and proctors, and not of booking or the account routes. That they can't use the routes for the bank and for scores is only tested. A new route isn't covered until it's listed in src/privacy.stet.
- It doesn't cover how long a reply takes, or the spare paper that's kept with an exam for when the search fails. Nor does it rule out a reply that tells the order in which the author typed an open question's choices, which matters if the right one is usually first. No reply has that order or the spare paper today.

**Only tested:**
- That booking tells nothing of the right answers, or of the wording of a section that isn't open. Two whole servers that differ in one of those are compared, on every route. A refusal to book does tell the proctor that the bank can't meet the plan, and by how much.
- The wording of `no_paper`, and that it has no `field`.
- That data from an earlier version opens with two sittings under way for one candidate, and that both carry on.
- That the search finds a paper when there is one, and varied ones. That's tested on generated banks of 12 questions, on larger ones where one set of questions gives away all of another, and on 50,000 questions with 100 marks each.
- That questions and choices are shuffled.
- That a new question is refused if two of its choices differ only in outer white space or in Unicode's composition.
- That a question, a mark, a plan, a booking, a withdrawal, a pass mark and a hold are saved as they were asked for, or get the right refusal.
- Which refusal a key gets, and that the reply to one that's accepted shows the question.
- That a release takes every sitting that's due, and counts them rightly, and that a history has no entry twice. Results are compared with a plain model, over generated steps.
- That a released result doesn't tell which questions its points came from, beyond what its totals give away. Two whole servers are compared.
- That data from before pass marks opens, that its withdrawals come before every release, and that its keys can be corrected.
- That releasing 2,000 papers of 60 questions, and then correcting or withdrawing one that they share, delays no live answer by over a second.
- The `status` and `section` that are shown for a sitting that hasn't finished.
- That the pages of a list leave nothing out, and repeat nothing.
- Which roles may book and list an exam's sittings, and use the routes for the bank, exams, scores and members.
- That a read doesn't show a section or break as over while a pause, a grant or an answer from its last moment is still being saved.
- That every write, apart from joining and logging in or out, refuses a field that it doesn't know and changes nothing, and that a release or a withdrawal refuses a query.
- That after any restarts, just each member's latest password and its tokens work, and that the settings change no one but an admin. That's compared with a plain model.
- That a write that's sent again with its `idempotency-key` is accepted, and isn't done twice.
- That a hall of 400 can be booked and can start at the same moment, on the largest bank.
- That one candidate's flood of starts, on up to 8,000 connections, delays another's start or a booking by under two seconds, and that ten at once are all answered.
- Surviving crashes, disk faults, races and a clock that's set back.

The gate doesn't run slow/marked_bank.stet, which takes a few minutes. After a change to drawing
papers, build the server and run it on an empty folder:

    stet build && stet build slow/marked_bank.stet --dev -o tmp/marked_bank
    top=$PWD; cd "$(mktemp -d)"
    PROGRAM=$top/tmp/main PORT=8081 URL=http://127.0.0.1:8081 $top/tmp/marked_bank
