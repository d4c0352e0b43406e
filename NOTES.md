# Notes

## Rules that must always hold
1. My paper has exactly the questions of each topic and difficulty that the plan asks for, in each section, and offers each of their choices once.
2. My paper never has two questions that are marked as giving each other away.
3. Reconnecting, or a restart of the server, changes neither my paper nor my time left.
4. An answer that arrives after its section has closed never counts, and a closed section never reopens.
5. A break or a pause costs me no time, and I get exactly the extra minutes that I was granted.
6. My answer earns its point just when it's the choice that the key now names, wherever that choice stood on my paper, unless the question is withdrawn. My score counts nothing else.
7. Nobody else can answer for me, and no candidate sees another's paper, the right answers, or a section that isn't open. Nor can a candidate or a proctor work those out from a reply. The one exception is what the totals in my own released result give away. When my start is refused for want of a paper, I learn nothing more about the bank or the plan.
8. My sitting waits, with its plan's times, until I start it. I have a paper from then on, and not before.
9. I can never start a sitting while another of mine is under way, and a refused start costs me no time. A sitting is under way from its start until it has finished: in a section, on a break or paused.
10. A release is for good, and so are the pass mark that it was judged by and each entry in my result's history. Once my released result is a pass, it stays one, whether or not anyone looked.
11. Until my result is released, no reply tells me anything of my score, or that it's held. Afterward I learn only my own totals. This doesn't bind an examiner, who is trusted with every score.
12. My result's numbers are always those of my examiner's score.
13. My result isn't released while it's held, before I've finished, or without a pass mark. Nobody holds their own sitting, or lifts its hold.
14. Correcting a key changes nobody's paper, saved answers or time left.
15. Another candidate's repeated starts never keep me from starting.
16. A release, withdrawal or early finish whose body has a field that it doesn't know changes nothing.
17. Once the admin's password is changed, neither the old one nor its tokens work. The settings never change the password or role of a member who isn't an admin.

## Other rules that a user would notice

### Accounts
- One server is one provider, with one bank, and all of its staff serve every exam. Accounts can't be renamed or deleted. Logging out ends only that token.
- Staff can't be booked or sit an exam. A candidate who joins the staff can still read their own result. As an examiner they also see whether it's held, and can set that exam's mark, correct its keys and release it.
- An admin comes only from the server's settings, and only an admin's password can be changed. An `ADMIN_PASSWORD` that's missing or has a control character counts as too weak.
- A restart with the same password, or with neither setting, signs nobody out. The exception is the first that names an admin from an earlier version, who has to log in again.

### Questions and plans
- The bank holds 50,000 questions, each with 2 to 10 choices and up to 100 marks. A prompt has up to 10,000 bytes, a choice 1,000, and a topic or a title 200.
- A paper has up to 50 sections and 500 questions. A section, a break or one grant is up to 1,440 minutes, and a section can have at most a week left.
- Two choices that differ only in white space at their ends, or in how Unicode composes a character, get 400 as repeats. Any other difference counts, even a zero-width character or a look-alike letter. Choices are saved as typed, and an older question with such a pair keeps working.
- Choices are shuffled, so one mustn't say "all of the above". To reword a question, retire or withdraw it and add another, with its marks.
- Topics match exactly, including case, and a section's needs of one topic and difficulty add up. A mark holds both ways and across sections, but isn't passed along: A with B and B with C still allows A with C.

### Sittings
- A candidate can be booked on several exams, and can retake one, but has only one unfinished sitting of each at a time.
- While one sitting is under way, starting another gets 409 `another_sitting`, before any refusal about the bank. So one that's left paused holds up the others. Older data may have two under way, and both carry on.
- If no paper is found, adding the exam and booking are refused too, and staff are told why. A candidate's `no_paper` has one fixed message that says to ask a proctor, and no `field`.
- Papers are drawn in turn, and nobody's clock runs while they wait. One candidate's starts are answered one after another, whichever sittings they're for, and past ten they get 429 `too_many`. A request that waits two minutes is refused, and can be sent again.
- Each section and break starts by itself when the last one ends, whether or not the candidate is connected. Unused time isn't carried over.
- In a pause or a break, no questions can be read or answered. A pause lasts until a proctor resumes it.
- A section or break isn't shown as over until any pause, grant or answer from its last moment has been saved. If the disk takes ten seconds over that, a read of that sitting gets 503, and so does a start of another of that candidate's.
- Setting the machine's clock back doesn't reopen a section that was saved as closed or a sitting that was released, and doesn't reorder a history.

### Scores and results
- Every question is worth one point, and a wrong answer costs nothing. The last answer to be saved is the one that counts.
- A candidate learns of a withdrawal or a corrected key only from a result that was released before it.
- A pass mark's `sections` can't be null. Leaving it out is the same mark as all 0, and is shown that way. A pass mark can't be removed.
- A release counts a sitting that has run out of time as finished, and a held one that hasn't finished as `unfinished`. A release of nobody doesn't fix the pass mark.
- A hold stays until it's lifted, even if it was placed during the sitting. It doesn't stop a retake. Lifting one where there's none gets 204, even before the start or after the release.
- Data from before pass marks has none, and nothing in it is released. Its withdrawals come before every release.

### Refusals
- For a write that takes no fields, white space in or around `{}` is allowed. Its 400 comes after a 401, the 403 for a role or the 404 for a malformed path, and before any refusal about the sitting, the exam or the question. An answer's malformed body gets 400 even from staff.
- An early finish ignores a query. A release or a withdrawal allows a bare `?`.
- A key that isn't one of the question's choices gets 400, even if the question is withdrawn.
