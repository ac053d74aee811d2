# Reviews

## 2027-01-07, of 560a054
I ran the built server over real sockets, and found three bugs. None is a wrong size, verdict or
listing. Below, `(1,…,n)` is the long cycle written out, and `sym n` is `group n (1,2) (1,…,n)`.

**Tried, with nothing wrong:** 500 random groups of up to 14 points against SymPy, for sizes, orbits,
listings, membership, stabilizers, closures, derived subgroups and comparisons. Odd numbers, spaces
and cycles. A 4 MiB line during a build, 150,000 questions sent at once, slow readers, half a line,
and a shutdown while busy. Ten sets of generators on 200 points (2 to 10 seconds). Pausing and
resuming with several questions open: paused builds took no processor time. Memory can be used again
after its clients leave. I didn't wait out the 24 hours.

### Bug 1. On a server that's short of memory, canceling one question destroys another's chain
Start the server with `STET_MEMORY=400M`. On one connection:

1. Make B with `group 9050 (1,…,9050)`, and wait for its size. It's there to use up memory.
2. Make S with `sym 200`, and at once send `2 size S` and `3 stabilizer S 1`.
3. About two seconds later, while `status S` is still `building`, send `cancel 3`.

**Right:** `3 canceled`, and then `2 ok` with 200 factorial, which is the answer when question 3 is
never asked. SPEC.md says that canceling one question never damages the group for the others. NOTES.md
has that as rule 5, and says that what open questions hold never counts against a chain.

**Got:** `3 canceled`, and then `2 error out-of-memory`. S is `abandoned` for good.

The chain is lost in two more ways:
- With no cancel, the replies are `3 error out-of-memory` and then `2 error out-of-memory`. Only
  question 3 should be refused.
- Send just `2 size S`, and cancel it after 1.2 seconds, so that S is `paused`. Then `stabilizer S 1`
  gets `out-of-memory`, and S is `abandoned`. It should still be `paused`, with its work kept.

Each of the three happened in 5 runs of 5, and without the stabilizer the size came in 5 of 5. The
chain has to be near the limit: with no cancel, it was lost for each B that I tried from 8,900 to
9,100 points, and above that S doesn't fit anyway. The cancel's timing depends on the machine. At one
second it did no harm, and at three the stabilizer had already been refused.

### Bug 2. One other build can make a 6-second build take 3 minutes
On one connection, with no memory limit, make a group from two random permutations of 400 points.
Then send `group 2000 (1,2) (3,4) … (1999,2000)`, and ask for its size, which is 2^1000.

**Right:** about 12 seconds. It takes 6 alone, and NOTES.md says that a connection's running builds
share its time equally.

**Got:** the right size after 183 seconds, and 187 in another run. So it had about 3% of the time.
More ordinary groups show it less: beside that same random group, `sym 200` took 6.7 seconds, against
1.8 alone.

### Bug 3. A chain that needs half of a connection's memory is abandoned
On a new connection, with no memory limit and 22 GiB free, send `group 10000 (1,2) (1,…,160)`, and ask
for its size.

**Right:** 160 factorial. README.md gives a connection about 512 MiB, and a chain about 2 × DEGREE
bytes for each point of each level's orbit. That's 12,879 points here, or 246 MiB.

**Got:** `out-of-memory` after 30 seconds, when the whole server had never held more than 249 MiB.
The 159 swaps `(1,2) (2,3) … (159,160)` did the same, at 244 MiB.

### For the owner to decide
README.md or NOTES.md allows each of these. I saw them all, and each could hurt a user.
- **A new group can cost a paused one its work, with no message.** I paused `group 10000 (1,…,10000)`
  late in its build, and then built two cyclic groups on 9,000 points. The paused one was `abandoned`,
  and only `status` said so. Its handle can never be built again.
- **Silent clients can keep the memory for a day.** With `STET_MEMORY=400M`, six connections that held
  finished cyclic groups left a newcomer `out-of-memory` for `sym 200`, which takes about 10 MB.
- **One slip costs a notebook all of its handles.** `size HANDLE` without a number closes the
  connection. So does granting a million credits and then not reading for over a minute, which resets
  it with no `* closing` line.
- **Closing the sending side drops the open questions,** with no reply. A script that sends its lines
  and then closes that side gets nothing for `size`.

## 2027-01-07, a second review, of 7340312
The code is the same as above, so those bugs stand. I looked where that review didn't, and found three
more, numbered on from its own. None is a wrong answer. `cyclic n` is `group n (1,…,n)`, and M is the
group of size 7920 in README.md.

**Tried, with nothing wrong:** Twenty sets of generators with known sizes, among them wreath products,
Sylow subgroups and PSL(2,4999). The times of six stabilizers in a row, and of closures and a derived
series, on 200 points. Up to 200 clients that each start a large build at the same moment, and 80 that
each send a 3.9 MB line. A newcomer beside 200 busy connections (it waited up to 5 seconds). Making
48,000 groups without a leak, and using memory again after a release. Tabs, CRLF, NUL and points that
would wrap. Port 0, a second server on the same port, and a shutdown during an endless listing. In a
copy with the 24 hours cut to 5 seconds, the limit held during a build and during a pause.

### Bug 4. On a crowded server, asking for `orbits` costs a client all of its groups
Start the server with `STET_MEMORY=800M`, which is the 200 MB a core that README.md asks for, on 4
cores. Every client below has its own connection, and stays connected.

1. Five clients in turn make `cyclic` 10000, 8000, 6000, 4000 and 3000, and each waits for its size.
2. Then 45 more in turn make `cyclic 1300`, which takes under 4 MiB, and each waits for its size.
3. The client with `cyclic 8000`, whose chain is finished, asks for its `orbits`.

**Right:** the one orbit, as it gets without step 2. README.md says that `orbits` is refused only for an
unknown handle, and NOTES.md that a connection's memory is never less than 4 MiB. So each client in
step 2 should get its size, or at worst be refused with `out-of-memory` or `* closing the server is full`.

**Got:** the connection in step 3 was reset, with no answer and no `* closing` line, so its handle and
finished chain were lost. In step 2, the first 33 got their sizes, and then 7 to 11 of the other 12
were reset in the same way. Both happened in 5 runs of 5. In 2 of them, an earlier client that held
only M was also reset, when it asked for the size of `sym 100`. The server logs `task stopped: Memory`.

### Bug 5. One paused build can make other questions 50 times slower
On one connection, with no memory limit:

1. Make `sym 50` 900 times, waiting for each size, and then M. The server now holds about 250 MB.
2. Make S with `sym 400`, and send `1 size S` and `cancel 1`. `status S` is `paused`.
3. Send 100,000 lines of `N contains M (1,2)`, reading the answers as they come.

**Right:** about 1.5 seconds, which is what step 3 takes before S is made, and again once it's
released. README.md says "A paused build takes no time, so it doesn't slow what you try next", and
that's what the ticket was for (rule 12).

**Got:** the right answers after 78, 83 and 92 seconds, in three runs. With 100 finished groups in
place of 900, it took 5 seconds against 0.6. With only M, it took 0.7 against 0.5.

### Bug 6. A long line that's refused on arrival can destroy a paused chain
This is a neighbor of bug 1, but no question is ever open. With `STET_MEMORY=400M`, on one connection:

1. In one write, send `cyclic 10000`, `2 size` of the handle that it will get, 92 blank lines and
   `cancel 2`. Each blank line is a slice of the build, so this pauses it just under its allowance.
2. Send `5 group 10000`, with 80 copies of `(1,…,10000)` and then `(0)`, which makes 3.9 MB.

**Right:** `5 error bad-request`, and the group is still `paused`, as it is after `5 group 10000 (0)`.
README.md says that a question that's refused on arrival leaves a build paused, and NOTES.md that a
chain is judged as if its connection's questions held nothing.

**Got:** the error, and the group is `abandoned`, in 5 runs of 5. The window is narrow: with 91 blank
lines the chain survived, and with 93 it didn't fit anyway.

### For the owner to decide
- **A client that never stops reading can be cut off for not reading.** I granted 100,000 credits on
  `sym 10`, and read 50 elements a second. After 76 seconds the connection was reset, and its handles
  lost. So it was at 20 and 30 a second with more credit, but not at 100, or with only 10,000 credits.
  NOTES.md speaks of a minute "without reading", though it does advise small grants.
- **A running build slows a batch of easy questions about 70 times.** 100,000 `orbit M 1` sent together
  took 36 seconds beside one build of a random 400-point group, and 0.5 alone. `contains` took 45
  against 0.6. Rule 6 says that orbits are answered at once, and holds only for one line at a time.
- **When two builds race for the last memory, both can lose.** With `STET_MEMORY=400M`, two clients made
  `cyclic 9000` together, and one fits. Both were abandoned in 1 run of 72.
- **The symmetric group on 200 points can take longer than README.md's 2 to 20 seconds.** From
  `(1,2,3) (1,2,4) … (1,2,200) (1,2)` it took 28, where twelve other sets took 2 to 8.
