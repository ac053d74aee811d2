# Reviews

## 2027-01-07, of 560a054
I ran the built server over real sockets, and found three bugs. None is a wrong size, verdict or
listing. Below, `(1,…,n)` is the long cycle written out, and `sym n` is `group n (1,2) (1,…,n)`.

**Tried, with nothing wrong:** 500 random groups of up to 14 points against SymPy, for sizes, orbits,
listings, membership, stabilizers, closures, derived subgroups and comparisons. Odd numbers, spaces
and cycles. A 4 MiB line during a build, 150,000 questions sent at once, slow readers, half a line,
and a shutdown while busy. Ten sets of generators on 200 points (2 to 10 seconds). Pausing and
resuming with several questions open: paused builds took no processor time. Memory can be used again
after its clients leave. I didn't wait out the 24 hours.

### Bug 1. On a server that's short of memory, canceling one question destroys another's chain
Start the server with `STET_MEMORY=400M`. On one connection:

1. Make B with `group 9050 (1,…,9050)`, and wait for its size. It's there to use up memory.
2. Make S with `sym 200`, and at once send `2 size S` and `3 stabilizer S 1`.
3. About two seconds later, while `status S` is still `building`, send `cancel 3`.

**Right:** `3 canceled`, and then `2 ok` with 200 factorial, which is the answer when question 3 is
never asked. SPEC.md says that canceling one question never damages the group for the others. NOTES.md
has that as rule 5, and says that what open questions hold never counts against a chain.

**Got:** `3 canceled`, and then `2 error out-of-memory`. S is `abandoned` for good.

The chain is lost in two more ways:
- With no cancel, the replies are `3 error out-of-memory` and then `2 error out-of-memory`. Only
  question 3 should be refused.
- Send just `2 size S`, and cancel it after 1.2 seconds, so that S is `paused`. Then `stabilizer S 1`
  gets `out-of-memory`, and S is `abandoned`. It should still be `paused`, with its work kept.

Each of the three happened in 5 runs of 5, and without the stabilizer the size came in 5 of 5. The
chain has to be near the limit: with no cancel, it was lost for each B that I tried from 8,900 to
9,100 points, and above that S doesn't fit anyway. The cancel's timing depends on the machine. At one
second it did no harm, and at three the stabilizer had already been refused.

### Bug 2. One other build can make a 6-second build take 3 minutes
On one connection, with no memory limit, make a group from two random permutations of 400 points.
Then send `group 2000 (1,2) (3,4) … (1999,2000)`, and ask for its size, which is 2^1000.

**Right:** about 12 seconds. It takes 6 alone, and NOTES.md says that a connection's running builds
share its time equally.

**Got:** the right size after 183 seconds, and 187 in another run. So it had about 3% of the time.
More ordinary groups show it less: beside that same random group, `sym 200` took 6.7 seconds, against
1.8 alone.

### Bug 3. A chain that needs half of a connection's memory is abandoned
On a new connection, with no memory limit and 22 GiB free, send `group 10000 (1,2) (1,…,160)`, and ask
for its size.

**Right:** 160 factorial. README.md gives a connection about 512 MiB, and a chain about 2 × DEGREE
bytes for each point of each level's orbit. That's 12,879 points here, or 246 MiB.

**Got:** `out-of-memory` after 30 seconds, when the whole server had never held more than 249 MiB.
The 159 swaps `(1,2) (2,3) … (159,160)` did the same, at 244 MiB.

### For the owner to decide
README.md or NOTES.md allows each of these. I saw them all, and each could hurt a user.
- **A new group can cost a paused one its work, with no message.** I paused `group 10000 (1,…,10000)`
  late in its build, and then built two cyclic groups on 9,000 points. The paused one was `abandoned`,
  and only `status` said so. Its handle can never be built again.
- **Silent clients can keep the memory for a day.** With `STET_MEMORY=400M`, six connections that held
  finished cyclic groups left a newcomer `out-of-memory` for `sym 200`, which takes about 10 MB.
- **One slip costs a notebook all of its handles.** `size HANDLE` without a number closes the
  connection. So does granting a million credits and then not reading for over a minute, which resets
  it with no `* closing` line.
- **Closing the sending side drops the open questions,** with no reply. A script that sends its lines
  and then closes that side gets nothing for `size`.
