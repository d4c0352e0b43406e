# Timed exams in sections

An HTTP service that draws each candidate's paper from a topic plan, and keeps the section clocks
through breaks, extra time and pauses. SPEC.md has the brief, and NOTES.md the rules.
