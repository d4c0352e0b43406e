# Notes

## Open questions about the spec
- **What if two questions are marked as giving each other away after a paper has both?** A paper can't change, and may never have such a pair, so the mark is refused. To keep the pair off later papers, an author retires one of them, and can add it again with the mark.
- **How does a withdrawn question count?** It's dropped from both the points and the total, for everyone who had it. It doesn't give everyone a free point.
- **Do the clocks run while the server is down?** They do, since an outage is a disconnection like any other. A proctor can make up for it in any section that hasn't closed, but can't reopen one.

## Rules that must always hold
1. My paper has exactly the questions of each topic and difficulty that the plan asks for, in each section.
2. My paper never has two questions that are marked as giving each other away.
3. Reconnecting, or a restart of the server, changes neither my paper nor my time left.
4. An answer that arrives after its section has closed never counts, and a closed section never reopens.
5. A break or a pause costs me no time, and I get exactly the extra minutes that I was granted.
6. My score counts each question that I got right and that hasn't been withdrawn, and nothing else.
7. Nobody else can answer for me, and no candidate sees another's paper, the right answers, or a section that isn't open.
