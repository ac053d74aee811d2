# Notes

## Rules that must always hold
1. A size is the exact number of elements in my group, and never comes from an unfinished chain.
2. A permutation is called a member just when my starting permutations can be combined to make it.
3. A complete listing has every element exactly once.
4. I'm never sent more elements than I've granted credit for.
5. Canceling one question changes no other question's answer.
6. A question about orbits is answered at once, however long the chain takes.
7. Each question gets exactly one final answer.
8. A handle names the same group until I release it, and every answer is about that group.
9. A handle from `closure`, `derived` or `stabilizer` names exactly that subgroup from the moment I
   get it, never just the part found so far.
10. `within` and `normal` say true just when it's so, of the groups that I named when I asked.
11. A handle's generators make all of its group, and nothing more.
12. While a group's status is `paused`, its build takes no time.
13. A pause throws away none of the work, and a resumed build gives the answers that it would have
    given.
14. A question that's canceled or refused never costs me a chain that would have fitted without it.
    But a build that a question resumes competes like a new group's, even if that question is
    canceled later. And a chain that I've released counts as mine while a listing or a `subgroup`
    still needs it.
15. However crowded the server is, a shortage of memory never resets my connection or takes my
    finished chains. What doesn't fit is refused, and I'm told. Where this clashes with rule 14,
    as when a canceled build leaves holes in the process's memory, this comes first.
16. A connection's running builds share its time about equally, and a paused one slows nothing.
17. No more chains are abandoned than have to be. Once enough have given way for mine to fit, mine is
    kept, whichever connections they belong to.
18. A running build delays each of my easy questions only briefly, and a stream of easy questions
    never starves a build.

## Other rules
- A handle has a random part, so one that's kept from an earlier connection is refused, and isn't
  taken for another group. A connection never reuses a handle.
- Questions that were asked before a `release` are still answered. The group is freed, and its build
  stops, when the last of them ends.
- A cancel pauses each unfinished build that its question was waiting for, and no other question is.
  A question that ends in any other way, such as with `out-of-memory`, pauses nothing.
- A build resumes when a question that waits for it is accepted, even a listing with no credit.
  `normal` is refused on arrival if either chain is abandoned, so it doesn't resume the other.
- A paused chain keeps its memory, and is abandoned like any other unfinished one, even if it's
  another connection that has made the server short of memory. A chain gives way even while its client
  is silent, or isn't reading.
- Every subgroup is a group of its own, with a new handle and its parent's degree, and outlives its
  parent. `stabilizer`, `closure` and `derived` each take a build of their own, which counts toward
  the quotas and which a cancel drops.
- A stabilizer counts as one of the 1,000 groups from when it's asked for. Any other subgroup counts
  from when it has been found, so that's when it may get `too-many-groups`.
- `closure` and `derived` need their parent's chain, and `normal` needs both chains, so they get
  `out-of-memory` once one is abandoned. `stabilizer` needs only its own.
- A stabilizer's points are limited only by the size of a line. `closure` takes 1,000 permutations.
- When a connection's groups outgrow its memory, its largest unfinished chain is abandoned. That
  group still answers questions about orbits, and those that need its chain get `out-of-memory`.
  But if the rest would fit without the builds of released groups, it's the largest of those.
- What open questions hold, such as a stabilizer's build, never counts against a chain, on any
  connection. It may take the connection an eighth over its memory, and then the one that holds most
  gets `out-of-memory`. But open questions that hold under a 64th of what the connection's groups do
  are refused only if the server is over its budget.
- While any of a connection's chains is unfinished, a stabilizer gets `out-of-memory` unless it fits
  beside them, with room for its parent's chain to grow an eighth larger than its own build did.
  Once it has a handle, it takes room like any other new group.
- A released group that only `closure`, `derived`, `within` or `normal` still needs counts as held by
  those questions. `within A B` holds just A's generators, so it doesn't keep A's build going.
- The server's budget is three fifths of its memory, less 1 MiB for each connection. A connection's
  groups may have four fifths of what the others' groups leave, so the largest give up their builds
  first. **No connection is promised any memory for groups,** so even a tiny one may be refused.
- When several connections are over their memory at once, the one whose groups hold most gives way
  first, and between equals, the newest. Another's builds wait for that if they'd fit once the larger
  ones had no unfinished chains, and otherwise it gives way at once too.
- A newcomer gets `* closing the server is full` unless its 1 MiB is spare.
- New groups and questions also have to fit beside every connection's questions. If those take the
  server over its budget, the ones that hold memory are refused, and builds wait until they have been.
  That can take as long as such a question's client leaves its replies unread, or a skipped line
  unfinished.
- A line of over 64 KiB counts as a question that holds four to eight times its size, until it has been
  answered. If there's no room, it's skipped and gets `out-of-memory`, whatever it asked. If it
  doesn't begin with a number, it gets `* error bad-request`.
- The process may hold more than its groups count, as after many small ones have been released. At
  five eighths of its memory, less 1 MiB for each connection, it acts as if it were over its budget.
  If that lasts a quarter of a second with no question to refuse, it abandons unfinished chains, in
  the usual order and 20 ms apart, until it holds less.
- With 1,000 questions open, any other that needs a chain is refused, even if that chain is ready.
- A connection's questions take turns. While any has work to do, they get about half of its time.
- While a connection has lines to answer and work to do, each gets about half of its time, and neither
  can save up more than 20 ms. But a question that's left waiting for a chain is followed by about a
  millisecond of work, so that few pile up. So is each line in a long run of blank ones.
- Connections that share a core take turns of about a millisecond. So beside another client's build, a
  question that I send alone may wait that long.
- A listing's order is the same each time for one handle, and begins with the identity. Its cycles
  start at their smallest points, in order, and leave out fixed points.
- Question numbers, and a listing's credit in all, go from 0 to 2^63 - 1. A listing may start with no
  credit, and its last line needs none.
- A point above the group's degree is an error, even in `contains`. So are cycles that overlap.
- Blank lines are skipped. Any other line that doesn't begin with a number, `credit` or `cancel`
  closes the connection.
- A connection is closed after 24 hours with no input, even during a build, or after a minute in the
  middle of a line or without reading what it's sent. So grant only the credit that you'll read soon.
- Closing the sending side of a connection counts as hanging up, and drops its open questions.
