# Notes

## Rules that must always hold
1. A size is the exact number of elements in my group, and never comes from an unfinished chain.
2. A permutation is called a member just when my starting permutations can be combined to make it.
3. A complete listing has every element exactly once, and never runs ahead of my credit.
4. Each question gets exactly one final answer.
5. A handle names exactly one group, from the moment I get it until I release it. That's never just
   the part of a subgroup found so far. Its generators make all of that group and nothing more, and
   every answer is about it.
6. `within` and `normal` say true just when it's so, of the groups that I named when I asked.
7. Canceling one question changes no other question's answer, and a question that's canceled or
   refused never costs me a chain that would have fitted without it. But a build that a question
   resumes competes like a new group's, even if that question is canceled later.
8. A paused build takes no time and slows nothing. It keeps all of its work, and once it's resumed, it
   gives the answers that it would have given.
9. A question about orbits is answered at once, however long the chain takes. A running build delays
   each of my easy questions only briefly, and a stream of them never starves a build. My running
   builds share the connection's time about equally.
10. However crowded the server is, a shortage of memory never resets my connection or takes my
    finished chains. What doesn't fit is refused, and I'm told. Where this clashes with rule 7, as
    when a canceled build leaves holes in the process's memory, this comes first.
11. No more chains are abandoned than have to be. Once enough have given way for mine to fit, mine is
    kept, whichever connections they belong to. This goes by what each holds just then.

## Other rules

### Lines
- Blank lines are skipped. Any other line that doesn't begin with a number, `credit` or `cancel`
  closes the connection. So does a minute in the middle of a line.
- Closing the sending side of a connection counts as hanging up, and drops its open questions.
- Question numbers, and a listing's credit in all, go from 0 to 2^63 - 1.
- A point above the group's degree is an error, even in `contains`. So are cycles that overlap.
- A stabilizer's points are limited only by the size of a line. The answer to `generators` may be
  longer than a line that I may send.

### Handles and questions
- A handle has a random part, so one from another connection is refused. A connection never reuses one.
- The generators of a handle from `group` or `subgroup` are those that were sent, in order, with any
  repeats and identities. Any other handle's are the same each time.
- Questions that were asked before a `release` are still answered. The group is freed, and its build
  stops, when the last of them ends. `within A B` holds just A's generators, and not its build.
- Every subgroup is a group of its own, with its parent's degree, and outlives its parent.
  `stabilizer`, `closure` and `derived` each take a build of their own, which counts toward the limits
  and which a cancel drops.
- A stabilizer counts as one of the 1,000 groups from when it's asked for. Any other subgroup counts
  from when it has been found, so that's when it may get `too-many-groups`.
- With 1,000 questions open, any other that needs a chain is refused, even if that chain is ready.
- A listing may start with no credit, which still resumes its build, and its last line needs none.
- A listing's order is the same each time for one handle, and begins with the identity. Its cycles
  start at their smallest points, in order, and leave out fixed points.
- Only a cancel pauses a build, and a question that's refused on arrival resumes none. That includes a
  `normal` whose other chain is abandoned. A stabilizer neither pauses nor resumes its parent's build.

### Time
- A connection's questions take turns. While any has work to do, they get about half of its time.
- While a connection has lines to answer and work to do, each gets about half of its time, and neither
  can save up more than 20 ms. But a question that's left waiting for a chain is followed by about a
  millisecond of work, so that few pile up. So is each line in a long run of blank ones.
- Connections that share a core take turns of about a millisecond. So beside another client's build, a
  question that I send alone may wait that long.

### Memory for groups
- The server's budget is three fifths of its memory, less 1 MiB for each connection. A newcomer gets
  `* closing the server is full` unless its 1 MiB is spare. A connection's groups may have four fifths
  of what the others' groups leave. **No connection is promised any memory for groups,** so even a tiny
  one may be refused.
- When a connection's groups outgrow that, its largest unfinished chain is abandoned, even if it's
  paused, another connection caused the shortage, or its client is silent or isn't reading. But if the
  rest would fit without the builds of released groups, it's the largest of those.
- When several connections are over at once, the one whose groups hold most gives way first, and
  between equals, the newest. Another's builds wait for that if they'd fit once the larger ones had no
  unfinished chains, and otherwise it gives way at once too.
- The process may hold more than its groups count, as after many small ones have been released. At
  five eighths of its memory, less 1 MiB for each connection, it acts as if it were over its budget.
  If that lasts a quarter of a second with no question to refuse, it abandons unfinished chains, in
  the usual order and 20 ms apart, until it holds less.

### Memory for questions
- What open questions hold never counts against a chain, on any connection. That includes a
  stabilizer's build, and a released group that only `closure`, `derived`, `within` or `normal` still
  needs. A released group that any other question needs still counts as its client's.
- Questions may take a connection an eighth over its memory, and then the one that holds most gets
  `out-of-memory`. But if they hold under a 64th of what its groups do, they're refused only while the
  server is over its budget.
- New groups and questions have to fit beside every connection's questions. If those take the server
  over its budget, the ones that hold memory are refused, and builds wait until they have been. That
  can take as long as such a question's client leaves its replies unread, or a skipped line unfinished.
- While any of a connection's chains is unfinished, a stabilizer gets `out-of-memory` unless it fits
  beside them, with room for its parent's chain to grow an eighth larger than its own build did.
  Once it has a handle, it takes room like any other new group.
- A line of over 64 KiB counts as a question that holds four to eight times its size, until it has been
  answered, and the largest request needs about 40 MB to be spare. If there's no room, it's skipped and
  gets `out-of-memory`, whatever it asked. If it doesn't begin with a number, it gets
  `* error bad-request`.
