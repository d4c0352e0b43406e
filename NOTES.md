# Notes

## Rules that must always hold
1. My paper has exactly the questions of each topic and difficulty that the plan asks for, in each section, and offers each of their choices once.
2. My paper never has two questions that are marked as giving each other away.
3. Reconnecting, or a restart of the server, changes neither my paper nor my time left.
4. An answer that arrives after its section has closed never counts, and a closed section never reopens.
5. A break or a pause costs me no time, and I get exactly the extra minutes that I was granted.
6. My answer earns its point just when it's the choice that the key now names, wherever that choice stood on my paper, unless the question is withdrawn. My score counts nothing else.
7. Nobody else can answer for me, and no candidate sees another's paper, the right answers, or a section that isn't open. Nor can a candidate or a proctor work those out from a reply. The one exception is what the totals in my own released result give away.
8. My sitting waits, with its plan's times, until I start it. I have a paper from then on, and not before.
9. I can never start a sitting while another of mine is under way, and a refused start costs me no time. A sitting is under way from its start until it has finished: in a section, on a break or paused.
10. When my start is refused for want of a paper, I learn nothing more about the bank or the plan.
11. Once my released result is a pass, it's a pass for good, whether or not anyone looked.
12. Until my result is released, no reply tells me anything of my score, or that it's held. Afterward I learn only my own totals. This doesn't bind an examiner, who is trusted with every score.
13. My result's numbers are always those of my examiner's score.
14. A release is for good, and so is each entry in my result's history, and the pass mark that it was judged by.
15. My result isn't released while it's held, before I've finished, or without a pass mark. Nobody holds their own sitting, or lifts its hold.
16. Correcting a key changes nobody's paper, saved answers or time left.
17. Another candidate's repeated starts never keep me from starting.
18. A release, withdrawal or early finish whose body has a field that it doesn't know changes nothing.
19. Once the admin's password is changed, neither the old one nor its tokens work. The settings never change the password or role of a member who isn't an admin.

## Other rules that a user would notice
- One server is one provider, with one bank. All of its staff serve every exam.
- Anyone can join under any free name, even one that looks like another, so the proctor who books a name has to know whose it is. Accounts can't be renamed or deleted.
- Staff can't be booked or sit an exam. The rules go by account, and staff are trusted not to sit under a second one. An admin comes only from the server's settings.
- Only an admin's password can be changed. An `ADMIN_PASSWORD` that's missing or has a control character is treated as too weak.
- A candidate can retake an exam, but has only one unfinished sitting of it at a time.
- A candidate can be booked on several exams. While one is under way, starting another gets 409 `another_sitting`, whatever their topics, and before any refusal about the bank. So a sitting that's left paused holds up their others until a proctor resumes it.
- Older data may have two sittings under way for one candidate. Both carry on, and no other starts until both have finished.
- Exams can't be edited, and nor can a question, except for its key. To reword a question, retire or withdraw it and add another, with its marks.
- A key that isn't one of the question's choices gets 400, even if the question is withdrawn. So does a body with any field but `correct`.
- For a write that takes no fields, white space in or around `{}` is allowed, and so is a bare `?` on a release or a withdrawal. An early finish ignores a query. The 400 comes after a 401 or the 403 for a role, and before any other refusal.
- Two choices that differ only in white space at their ends, or in how Unicode composes a character, get 400 as repeats. Any other difference counts, even a zero-width character or a look-alike letter. Choices are saved as typed, and an older question with such a pair keeps working.
- Topics match exactly, including case. A mark holds both ways and across sections, but isn't passed along: A with B and B with C still allows A with C.
- A mark is refused once a paper has both questions, so later papers can have the pair too. To stop that, the author retires one, and adds it again with the mark.
- A paper is drawn when its candidate starts. Both the questions in a section and each question's choices are shuffled, so a choice mustn't say "all of the above".
- If no paper is found, adding the exam, booking and starting are refused, and no clock starts. Staff are told why. A candidate gets 409 `no_paper`, with one fixed message that says to ask a proctor, and no `field`.
- The search is limited, so it can miss a paper where the marks leave very few, as README.md says. A candidate then gets the questions that were found when the exam was added, shuffled anew, if they're still allowed.
- When many start at once, their papers are drawn in turn, and nobody's clock runs while they wait. A request that waits two minutes is refused, and can be sent again.
- One candidate's starts are answered one after another, whichever sittings they're for. While ten of theirs are waiting, another gets 429 `too_many` and changes nothing.
- Each section and break starts by itself when the last one ends, whether or not the candidate is connected. Unused time isn't carried over.
- Clocks run while the server is down. A proctor can make up for an outage in any section that hasn't closed. A sitting that it finishes is scored as it stands.
- The machine's clock is trusted. If it jumps forward, the sections that it passes are closed for good. If it's set back, a running section gains that time.
- An answer is timed when it's saved, with no grace period. The last answer to be saved for a question is the one that counts.
- A section or break isn't shown as over until any pause, grant or answer from its last moment has been saved. If the disk takes ten seconds over that, a read of that sitting gets 503, and so does a start of another of that candidate's.
- In a pause or a break, no questions can be read or answered. A pause lasts until a proctor resumes it.
- A section that was saved as closed stays closed, even if the machine's clock is set back.
- Every question is worth one point, and a wrong answer costs nothing. A candidate learns of a withdrawal or a corrected key only from a result that was released before it.
- A correction that doesn't change a paper's points gets no entry in its history, since its candidate would learn more than their totals.
- A withdrawn question leaves both the points and the total, for everyone who had it.
- A pass mark's `sections` has one minimum for each of the exam's sections, and can't be null. Leaving it out is the same mark as all 0, and is shown that way. A mark can't be removed.
- A release that releases nobody doesn't fix the pass mark. Its `unfinished` includes a held sitting that hasn't finished.
- A sitting that has run out of time is released as finished, and stays finished if the machine's clock is set back.
- A hold stays until it's lifted, even if it was placed during the sitting. It doesn't stop a retake. Lifting one where there's none gets 204, even before the start or after the release.
- A candidate who has joined the staff can still read their own result. As an examiner, they also see their own score before its release, and whether it's held. They can set that exam's mark, correct its keys and release it.
- A history is in the order in which things happened, even if the machine's clock was set back between them.
- The bank holds 50,000 questions, each with 2 to 10 choices and up to 100 marks. A prompt has up to 10,000 bytes, a choice 1,000, and a topic or a title 200.
- A paper has up to 50 sections and 500 questions. A section, a break or one grant is up to 1,440 minutes, and a section can have at most a week left.
