# Timed exams in sections

This is an HTTP service for a training provider that runs multiple-choice exams. Authors write a bank
of questions, and a plan that says how many of each topic and difficulty an exam needs. Each candidate
gets their own shuffled paper, and sits it in timed sections. Proctors can pause a sitting or grant
extra time. Examiners set a pass mark, release the results, and can withdraw a faulty question or
correct its key, which is its right answer.

SPEC.md has the brief, NOTES.md has the finer rules, and AGENTS.md is for programmers.

## Running an exam

Build the server and start it. It listens on 127.0.0.1:8080 and keeps its data in data/, unless you
set `HOST`, `PORT` or `DATA`.

    stet build
    ADMIN_NAME=admin ADMIN_PASSWORD='a long password' tmp/main

Then run this in another terminal, in sh or bash, on a server that has no data yet. It needs curl 7.82 or later.

```sh
call() { curl -s -X "$2" "127.0.0.1:8080$3" ${1:+-H "Authorization: Bearer $1"} ${4:+--json "$4"}; echo; }
field() { sed "s/.*\"$1\":\"\([^\"]*\)\".*/\1/"; }

admin=$(call '' POST /login '{"name":"admin","password":"a long password"}' | field token)
ann=$(call '' POST /join '{"name":"ann","password":"another long one"}' | field token)

# The admin adds a question and an exam, and books Ann.
call $admin POST /questions '{"topic":"knots","difficulty":"easy",
  "prompt":"Which knot makes a fixed loop?","choices":["Bowline","Reef knot"],"correct":0}'
exam=$(call $admin POST /exams '{"title":"Seamanship","sections":[{"title":"Knots","minutes":10,
  "needs":[{"topic":"knots","difficulty":"easy","count":1}]}]}' | field id)
sitting=$(call $admin POST /exams/$exam/sittings '{"candidate":"ann"}' | field id)

# Ann sits it. Her choices are shuffled, so she looks for where Bowline is.
call $ann POST /sittings/$sitting/start | field status
paper=$(call $ann GET /sittings/$sitting/sections/0)
case $paper in *'["Bowline"'*) choice=0 ;; *) choice=1 ;; esac
call $ann PUT /sittings/$sitting/sections/0/answers/0 "{\"choice\":$choice}"
call $ann POST /sittings/$sitting/sections/0/finish | field status

# The admin sets a pass mark and releases her result, and she reads it.
call $admin PUT /exams/$exam/pass-mark '{"percent":60}'
call $admin POST /exams/$exam/release
call $ann GET /sittings/$sitting/result
```

It prints the new question, then `in_section` and `finished`, and then these lines. Ann always passes.

    {"percent":60,"sections":[0]}
    {"released":1,"held":0,"unfinished":0}
    {"points":1,"out_of":1,"percent":100,"passed":true,"pass_kept":false,…}

### Changing an admin's password

Restart with their name in `ADMIN_NAME` and a new `ADMIN_PASSWORD`. The old password and all of that
admin's tokens then get 401. **Check the log,** since a password that's too weak changes nothing. It
needs at least 8 characters, and can't be a common one. If the new one can't be saved, as on a full
disk, the server exits. A new name adds another admin, and the first keeps their password.

## Before you run a real exam

- **Mark giveaways before anyone starts.** A mark is refused once a paper has both questions, and later papers can still get the pair. The author then has to retire one, and add it again with the mark.
- **Marks hold within one paper, and not across retakes.** A candidate can get one of a marked pair in one sitting, and the other in the next.
- **Clocks run while the server is down.** Pause the sittings before you stop it, or make up the time afterward in a section that hasn't closed. An outage can close a section or finish a sitting, which is scored as it stands and can't be reopened.
- **A full disk refuses answers and pauses while the clocks run,** and `/healthz` stays 200. Watch the free space yourself.
- **Anyone who can reach the server can join,** even under a look-alike name, so check whose name you book. Staff are trusted not to sit under a second account, which they could book and give extra time.
- **Keep the machine's clock right.** A jump forward closes sections for good, and a clock that's set back gives time. One that's set back and then put right can close sections too.
- **An answer is timed when it's saved, with no grace period.** On a busy server or a slow disk, one that's sent in the last second or so can be refused as late.
- **A result's totals can give an answer away.** A very short section, or a lone answer in a section, can tell a candidate whether that answer was right, and they can pass it on or use it in a retake.
- **A release can't be undone.** Check the pass mark and place any holds first. The mark is then fixed, and a pass is never taken back.
- **Make withdrawals and corrections before you release.** Afterward each is judged alone, and a pass is kept, so their order can decide who passes.
- **Check a corrected key before you send it.** A released result that it turns into a pass stays one, even if the key is put back at once.
- **An examiner sees every score,** including their own if they sat the exam before they were promoted.
- **Back up before you upgrade.** Earlier data opens, but an earlier version may not open data that this one has written to.

## Routes

Everyone joins as a candidate. The staff roles are proctor, examiner, author and admin, and each may
do all that the earlier ones may. Sections, questions on a paper and choices are numbered from 0.

| Who | Route | What it does |
|-|-|-|
| Anyone | `POST /join`, `POST /login` | Takes `name` and `password`, and returns a `token` |
| | `GET /healthz` | Says whether the server is up |
| Member | `POST /logout` | Ends the session |
| Candidate | `GET /sittings`, `GET /sittings/:id` | Their sittings, with `status` and the time left in each section and break |
| | `POST /sittings/:id/start` | Draws the paper and starts the clock, unless another of theirs is under way. It's safe to repeat, though past ten at once it may get 429 |
| | `GET /sittings/:id/sections/:n` | The open section's questions, with their answers so far |
| | `PUT`, `DELETE /sittings/:id/sections/:n/answers/:place` | Sets or clears a `choice` |
| | `POST /sittings/:id/sections/:n/finish`, `…/end-break` | Ends the section, or the break after it, early |
| | `GET /sittings/:id/result` | Their result, once it's released. Examiners get it too, and anyone else gets 404 |
| Proctor | `GET /exams`, `GET /exams/:id` | The plans, each with its `pass_mark` or null |
| | `GET /exams/:id/sittings`, `GET /sittings/:id` | Anyone's clocks |
| | `POST /exams/:id/sittings` | Books a `candidate`, by name |
| | `DELETE /sittings/:id` | Cancels a sitting that hasn't started |
| | `POST /sittings/:id/pause`, `…/resume` | Stops and restarts its clocks |
| | `POST /sittings/:id/sections/:n/extra-time` | Adds `minutes` to a section that hasn't closed |
| | `PUT /sittings/:id/hold` | Keeps a sitting that has started out of any release |
| Examiner | `GET /questions`, `GET /questions/:id` | The bank |
| | `GET /exams/:id/scores` | `points`, `out_of`, `percent`, `passed`, `pass_kept` and `release` for each finished sitting |
| | `GET /sittings/:id/score` | The same by section, and each question's outcome |
| | `PUT /questions/:id/key` | Sets `correct`, by the bank's order, and so marks every paper anew. A withdrawn question gets 409 `withdrawn` |
| | `POST /questions/:id/withdraw` | Takes a question out of every score and off new papers, for good |
| | `PUT /exams/:id/pass-mark` | Sets `percent`, 1 to 100, and optionally `sections`, a minimum of 0 to 100 for each |
| | `POST /exams/:id/release` | Releases every finished sitting that isn't held, and counts the `released`, `held` and `unfinished` |
| | `DELETE /sittings/:id/hold` | Lifts a hold, which releases nothing |
| Author | `POST /questions` | Adds one. `difficulty` is easy, medium or hard, and `gives_away` may list ids |
| | `PUT`, `DELETE /questions/:id/gives-away/:other` | Marks or unmarks a pair |
| | `POST /questions/:id/retire` | Keeps a question off new papers, and leaves scores alone |
| | `POST /exams` | Adds a plan. A section may have `break_minutes` after it |
| Admin | `PUT /members/:name/role` | Sets a `role` |

A list has `items` and `next`. It takes a `?limit=` of 1 to 200, which is 50 by default, and `?from=`
with the last `next`. An error has a code in `error`, such as `closed`, `paused`, `not_open`,
`another_sitting` or `too_few_questions`. Send an `idempotency-key` header with a write that you may
retry, such as extra time.

A write gets 400, and changes nothing, if it has a field that its route doesn't take. If the route
takes none, its body has to be empty or `{}`. Joining and logging in or out are the exceptions. A
release or a withdrawal also refuses a query.

### Results

A `percent` is rounded down, and is null if no question counts. A paper meets the pass mark if it
reaches the mark's `percent`, and each section reaches its minimum. A section in which no question
counts is excused, but a whole paper like that doesn't meet the mark. In an examiner's score, `passed`
is null without a pass mark, and `release` is `pending`, `held` or `released`.

Until its release, a result gets 409 `not_released`. Then it has `points`, `out_of`, `percent`,
`passed`, `pass_kept`, `pass_mark`, the totals of its `sections`, and a `history`. That has an entry
for the release, for each later withdrawal from the paper, and for each later correction that changed
its points. The numbers follow every withdrawal and correction, so a fail can become a pass. A
released pass stays one, and `pass_kept` is true while it doesn't meet the mark.

### When no paper is found

A candidate whose start gets `no_paper` isn't told why. To find out, a proctor tries to book them on
that exam again, which gives the detailed refusal.

`no_paper` doesn't prove that there's none. The search is random, and gives up after some tens of
milliseconds. It can miss a paper if the plan needs most of what the marks allow, and hundreds of
questions are tangled together. In a chain where each question gives away the next, it finds the
only 151 of 301 about seven times in ten, and the only 500 of 999 hardly ever. **Trying again can
succeed.** A candidate whose search fails gets the questions that were found when the exam was added,
shuffled anew, if they're still allowed. So on such a bank many may share them. Adding questions with
few marks cures both.

## What's proved, and what's only tested

`stet prove --thorough` checks the proofs, and `stet test --thorough --scripts` runs the tests.

**These are proved of every route and job,** including any that's added later:
- Only its candidate starts a sitting, only once, and never while another of theirs is under way. They get their paper then, and it never changes. Nor does an exam, or a question's wording.
- Only its candidate can change an answer, and only while its section is open and not paused. A section that has run out never reopens.
- A sitting begins with its plan's times. Only staff can add time, pause or resume, and not in their own sitting. Pausing costs no time, and only the candidate can give time up.
- A withdrawal is never undone. Only an examiner corrects a key, and each correction is recorded.
- Only an examiner sets a pass mark, lifts a hold or releases a result, and nobody places or lifts a hold on their own sitting. A result isn't released while it's unfinished or held, or has no pass mark.
- A release is for good. So are its pass mark, a released pass, and each entry in a result's history.

**These are checked as each change is saved,** and the change is refused if they fail:
- A new paper matches its plan exactly, repeats no question, has none that's retired or withdrawn, and offers each choice once.
- No paper has two questions that are marked as giving each other away.

Both checks are proved to be right. That a paper is found at all is only tested.

**These are proved of today's routes:**
- A candidate's start of their own sitting is refused only if they have another under way or no paper is found. A refused or repeated start changes nothing.
- Candidates see only their own sittings, with the true time left. They're shown a section exactly when it's open to them, and any of its choices is then accepted and saved as given.
- A grant, a pause, a resume and an early end are accepted exactly when they're allowed. A grant adds just the minutes asked for, to the section named.
- An examiner's valid correction is accepted, and changes no other question and nobody's paper, answers or clocks.
- An answer earns a point just when it's the choice that the key now names. A withdrawn question counts toward neither the points nor the total.
- Passes and histories are as "Results" says. A released result is shown only to its candidate and to examiners, and has the same numbers as the examiner's score.
- A candidate learns the questions and their own answers in their open section, and their own released result. No other reply to a candidate or a proctor tells anything of the bank, a paper, an answer, a score, a hold or a release. There are two exceptions: a start tells whether a paper was found, and a proctor who tries to hold a sitting learns whether it's released.

**The proofs have these limits:**
- They trust the server library, its store, its sign-in and the machine's clock. A clock that's set back can leave a candidate with two sittings under way.
- They take it that data from an earlier version kept the same rules, which isn't checked.
- They're about accounts, so they don't stop a member of staff who also joins as a candidate.
- A change is timed when its turn comes to be saved, and not when it's sent or arrives.
- A request that they call accepted can still fail, as when the disk is full, the server is too busy, or a candidate already has ten starts waiting. They say nothing of a request that panics, which saves nothing.
- Those of today's routes cover the function that does each route's work. Reading the request, passing on its caller and the time, and writing the reply's JSON are only tested.
- The proof of what replies give away covers just the routes listed in src/privacy.stet, and so not booking or accounts. It doesn't cover how long a reply takes. Nor does it rule out showing an exam's spare questions, or the order in which an author typed the choices, though no such reply has them today.

**These are only tested:**
- The search finds a paper when there is one, and papers are varied and shuffled. That's tried on small generated banks, on larger ones with rival sets of questions, and on 50,000 questions with 100 marks each.
- Questions, marks, plans, bookings, withdrawals, pass marks and holds are saved as they were asked for, or get the right refusal. A mark is on both of its questions, and the limits on sizes are kept.
- Each role is kept out of the other routes, and an admin's password follows the settings.
- A booking tells nothing of the right answers or the questions' wording, though its refusal tells the proctor how short the bank is. A result doesn't tell which questions its points came from, beyond what its totals give away.
- A release takes every sitting that's due, and a history has no entry twice. Results are compared with a plain model.
- An unfinished sitting shows the right `status` and `section`, and no section is shown as over while a change from its last moment is still being saved.
- A list's pages miss nothing, a stray field is refused, and a write that's repeated with its key isn't done twice.
- Data from earlier versions opens, and the server survives crashes, disk faults, races and a clock that's set back.
- A hall of 400 can start at once on the largest bank. One candidate's flood of starts delays others by under two seconds, and releasing or revising 2,000 papers delays no answer by over a second.

One more test takes a few minutes, so the commands above leave it out. After a change to how papers
are drawn, run it like this:

    stet build && stet build slow/marked_bank.stet --dev -o tmp/marked_bank
    top=$PWD; cd "$(mktemp -d)"
    PROGRAM=$top/tmp/main PORT=8081 URL=http://127.0.0.1:8081 $top/tmp/marked_bank
