# Notes

## Open questions
- **Should a group be shared between notebooks, or outlive its connection?** The spec doesn't say.
  Today a handle belongs to the connection that made it, and nothing is saved.
- **Should callers sign in?** The spec names no accounts, so anyone who can reach the port may use
  the server, within a quota for each connection. A caller with many connections can fill its memory.
- **Should a client that's waiting for an answer count as idle?** Today it's cut off 24 hours after
  its last input, even during its build or its listing, unless it sends a blank line now and then.
  Counting from the last work instead would let a client that has vanished keep a core busy.

## Rules that must always hold
1. A size is the exact number of elements in my group, and never comes from an unfinished chain.
2. A permutation is called a member just when my starting permutations can be combined to make it.
3. A complete listing has every element exactly once.
4. I'm never sent more elements than I've granted credit for.
5. Canceling one question changes no other question's answer.
6. A question about orbits is answered at once, however long the chain takes.
7. Each question gets exactly one final answer.
8. A handle names the same group until I release it, and every answer is about that group.

## Other rules
- A handle has a random part, so one that's kept from an earlier connection is refused, and isn't
  taken for another group. A connection never reuses a handle.
- Questions that were asked before a `release` are still answered. The group is freed, and its build
  stops, when the last of them ends. That's the way to stop a build that's taking too long.
- A subgroup or a stabilizer is a group of its own, and outlives its parent. A stabilizer takes a
  build of its own, which counts toward the quotas and which a cancel drops.
- When a connection's groups outgrow its memory, its largest unfinished chain is abandoned. That
  group still answers questions about orbits, and those that need its chain get `out-of-memory`.
- What open questions hold, such as a stabilizer's build, never counts against a chain. It may take
  the connection an eighth over its memory, and then the one that holds most gets `out-of-memory`.
- The server gives three fifths of its memory to groups. A connection's memory is at most four times
  what's left of that, so the largest give up their builds first. It's never less than 4 MiB.
- With 1,000 questions open, any other that needs a chain is refused, even if that chain is ready.
- A connection's builds share its time equally, and its questions take turns.
- A listing's order is the same each time for one handle, and begins with the identity. Its cycles
  start at their smallest points, in order, and leave out fixed points.
- Question numbers, and a listing's credit in all, go from 0 to 2^63 - 1. A listing may start with no
  credit, and its last line needs none.
- A point above the group's degree is an error, even in `contains`. So are cycles that overlap.
- Blank lines are skipped. Any other line that doesn't begin with a number, `credit` or `cancel`
  closes the connection.
- A connection is closed after 24 hours with no input, even during a build, or after a minute in the
  middle of a line or without reading what it's sent. So grant only the credit that you'll read soon.
- Closing the sending side of a connection counts as hanging up, and drops its open questions.
