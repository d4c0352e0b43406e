# Timed exams in sections

An HTTP service that draws each candidate's paper from a topic plan, and keeps the section clocks
right through breaks, extra time and pauses. Questions are multiple choice. SPEC.md has the brief,
and NOTES.md has the rules and the open questions.

## Running it

    stet build
    ADMIN_NAME=admin ADMIN_PASSWORD='a long password' tmp/main

It listens on 127.0.0.1:8080 and keeps its data in data/. `HOST`, `PORT` and `DATA` change those.
This sets and sits an exam of one question:

```sh
call() { curl -s -X "$2" "127.0.0.1:8080$3" ${1:+-H "Authorization: Bearer $1"} ${4:+--json "$4"}; echo; }
field() { sed "s/.*\"$1\":\"\([^\"]*\)\".*/\1/"; }

admin=$(call '' POST /login '{"name":"admin","password":"a long password"}' | field token)
ann=$(call '' POST /join '{"name":"ann","password":"another long one"}' | field token)

call $admin POST /questions '{"topic":"knots","difficulty":"easy",
  "prompt":"Which knot makes a fixed loop?","choices":["Bowline","Reef knot"],"correct":0}'
exam=$(call $admin POST /exams '{"title":"Seamanship","sections":[{"title":"Knots","minutes":10,
  "needs":[{"topic":"knots","difficulty":"easy","count":1}]}]}' | field id)
sitting=$(call $admin POST /exams/$exam/sittings '{"candidate":"ann"}' | field id)

call $ann POST /sittings/$sitting/start
call $ann GET /sittings/$sitting/sections/0
call $ann PUT /sittings/$sitting/sections/0/answers/0 '{"choice":1}'
call $ann POST /sittings/$sitting/sections/0/finish
call $admin GET /exams/$exam/scores
```

## Routes

Everyone joins as a candidate. The staff roles are proctor, examiner, author and admin, and each may
do all that the earlier ones may. Sections, questions on a paper and choices are numbered from 0.

| Who | Route | What it does |
|-|-|-|
| Anyone | `POST /join`, `POST /login` | Takes `name` and `password`, and returns a `token` |
| | `GET /healthz` | Says whether the server is up |
| Member | `POST /logout` | Ends the session |
| Candidate | `GET /sittings`, `GET /sittings/:id` | Their sittings, with `status` and the time left in each section and break |
| | `POST /sittings/:id/start` | Draws the paper and starts the clock. It's safe to repeat |
| | `GET /sittings/:id/sections/:n` | The open section's questions, with their answers so far |
| | `PUT`, `DELETE /sittings/:id/sections/:n/answers/:place` | Sets or clears a `choice` |
| | `POST /sittings/:id/sections/:n/finish`, `…/end-break` | Ends the section, or the break after it, early |
| Proctor | `GET /exams`, `GET /exams/:id` | The plans |
| | `GET /exams/:id/sittings`, `GET /sittings/:id` | Anyone's clocks |
| | `POST /exams/:id/sittings` | Books a `candidate`, by name |
| | `DELETE /sittings/:id` | Cancels a sitting that hasn't started |
| | `POST /sittings/:id/pause`, `…/resume` | Stops and restarts its clocks |
| | `POST /sittings/:id/sections/:n/extra-time` | Adds `minutes` to a section that hasn't closed |
| Examiner | `GET /questions`, `GET /questions/:id` | The bank |
| | `GET /exams/:id/scores` | `points` and `out_of` for each finished sitting |
| | `GET /sittings/:id/score` | The same by section, and each question's outcome |
| | `POST /questions/:id/withdraw` | Takes a question out of every score and off new papers, for good |
| Author | `POST /questions` | Adds one. `difficulty` is easy, medium or hard, and `gives_away` may list ids |
| | `PUT`, `DELETE /questions/:id/gives-away/:other` | Marks or unmarks a pair |
| | `POST /questions/:id/retire` | Keeps a question off new papers, and leaves scores alone |
| | `POST /exams` | Adds a plan. A section may have `break_minutes` after it |
| Admin | `PUT /members/:name/role` | Sets a `role` |

A list has `items` and `next`, and takes `?limit=` (up to 200) and `?from=` with the last `next`. An
error has a code in `error`, such as `closed`, `paused`, `not_open`, `too_few_questions` or
`no_paper`. Send an `idempotency-key` header with a write that you may retry, such as extra time.

## What's proved, and what's tested

These are proved of every route and job, trusting the server library, its sign-in and the machine's clock:
- An answer is saved, changed or cleared only by its candidate, while its section is open and not paused.
- A saved paper, an exam and a question's wording never change, and a withdrawal is never undone.
- A section that has run out is never given time again.
- Nobody but a proctor adds time, pauses or resumes, and not in their own sitting. Nobody but the candidate gives time up.

These are proved of the functions that work them out. That the routes give them the right values,
and send what they return, is only tested.
- The time left is the plan's time less what has run, one section or break after another. Saving the clocks doesn't change it.
- Pausing and resuming leave every clock as it was. Extra minutes go to the named section, exactly, and to no other.
- A score counts the right answers to questions that aren't withdrawn, out of all that aren't withdrawn.

**Each paper is checked as it's saved,** and refused if it fails. The check is proved to pass just
those papers that match the plan exactly in every section, use only active questions, repeat none, and
have no marked pair. A new mark is checked against the saved papers too, and that check is only tested.

Only tested: that the search finds a paper when there is one (against trying every subset, on small
banks), the shuffling, who may read what, the other roles' limits, and surviving crashes, disk faults,
races and a clock that's set back.
