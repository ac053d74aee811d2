# Permutation group handles

A TCP server that holds permutation groups for notebooks. Send it a few starting permutations, and
you get a handle at once. It builds a stabilizer chain with the deterministic Schreier-Sims
algorithm, and meanwhile answers questions about orbits. Questions about size and membership wait
for the chain, and elements are listed only as you grant credit.

    stet build
    tmp/main --listen 127.0.0.1:7400

There's no sign-in or encryption, so listen only where you trust the callers. From Python:

```python
import socket

server = socket.create_connection(("127.0.0.1", 7400)).makefile("rw")

def ask(line):
    print(line, file=server, flush=True)
    return server.readline().split()

m11 = ask("1 group 11 (1,2,3,4,5,6,7,8,9,10,11) (3,7,11,8)(4,10,5,6)")[2]
print(ask(f"2 size {m11}"))            # ['2', 'ok', '7920']
print(ask(f"3 contains {m11} (1,2)"))  # ['3', 'ok', 'false']
m10 = ask(f"4 stabilizer {m11} 11")[2]
print(ask(f"5 orbits {m10}"))          # ['5', 'ok', '1,2,3,4,5,6,7,8,9,10', '11']
print(ask(f"6 elements {m10} 1"))      # ['6', 'element', '()']
print(ask("credit 6 1")[:2])           # ['6', 'element']
print(ask("cancel 6"))                 # ['6', 'canceled']
```

## The protocol
Each message is a line of words. A group acts on the points 1 to DEGREE. A permutation is one word
of disjoint cycles, such as `(1,2,3)(4,5)`, and the identity is `()`.

Begin each question with a number N of your choosing. You can ask more before the answers come, and
they may come in any order. A question's last line is `N ok …`, `N error CODE …` or `N canceled`,
and then its number is free again. Keep reading as you ask: the server doesn't read while its replies
are backed up, and hangs up after a minute of that.

| Question | Answer | Waits for a chain |
|-|-|-|
| `N group DEGREE PERM…` | `N ok HANDLE` | no |
| `N orbit HANDLE POINT` | `N ok 1,3,5` | no |
| `N orbits HANDLE` | `N ok 1,3,5 2,6 4` | no |
| `N generators HANDLE` | `N ok PERM…` | no |
| `N status HANDLE` | `N ok building`, `N ok paused`, `N ok ready` or `N ok abandoned` | no |
| `N release HANDLE` | `N ok` | no |
| `N size HANDLE` | `N ok 7920`, with as many digits as it takes | yes |
| `N contains HANDLE PERM` | `N ok true` or `N ok false` | yes |
| `N within A B` | `N ok true` if every element of A is in B, or else `N ok false` | B's |
| `N normal A B` | `N ok true` if A is within B and is normal in it, or else `N ok false` | both |
| `N subgroup HANDLE PERM…` | `N ok HANDLE`, if they're all members | yes |
| `N closure HANDLE PERM…` | `N ok HANDLE`, for the smallest normal subgroup that has them, if they're all members | yes |
| `N derived HANDLE` | `N ok HANDLE`, for the subgroup that all the commutators generate | yes |
| `N stabilizer HANDLE POINT…` | `N ok HANDLE`, for the elements that fix every one of the points | yes |
| `N elements HANDLE CREDIT` | `N element PERM` for each credit, and after the last, `N ok COUNT` | yes |

A and B are any two handles of the same degree, or the same handle twice.

A handle from `group` or `subgroup` has the generators that were sent, in order, with any repeats and
identities. Any other has some list that generates exactly its group, which is the same each time.

Two more messages are about a question that's open. They're ignored if it has already ended.
- `credit N COUNT` lets listing N send that many more elements.
- `cancel N` ends question N with `N canceled`. If it was waiting for a chain, that build is paused,
  unless another open question is waiting for it too.

A paused build takes no time, so it doesn't slow what you try next, and it keeps the work so far. It
resumes when you next ask a question that waits for its chain. A question that needs no chain, or
that's refused on arrival, leaves it paused. `normal A B` pauses or resumes each of the two that's
unfinished, and `within A B` only B. A `stabilizer` has a build of its own, which a cancel drops, so
it neither pauses nor resumes its parent's. A new group always starts building at once.

A paused group keeps its memory and counts toward the quotas until you release it. When memory is
short, its chain may be abandoned, like any other that's unfinished.

The error codes are `bad-request`, `unknown-handle`, `not-a-member`, `too-many-groups`,
`too-many-questions` and `out-of-memory`, and the rest of the line is for people. A line that begins
with `*` answers no question. It's `* error id-in-use N`, `* error bad-request …` for a faulty
`credit` or `cancel`, or `* closing …` just before the server hangs up.

Handles belong to their connection, and last until they're released or it ends. The server closes a
connection 24 hours after the client's last input, even if it's waiting for an answer. A blank line
counts as input, so send one now and then to keep a connection alive. NOTES.md has the finer rules.

## Limits and speed
A group may have 10,000 points. A line that a client sends may have 1,000 permutations and 4 MiB, but
the answer to `generators` may be longer. Each connection may have 1,000 groups, 1,000 open questions
and about 512 MiB of groups. A chain takes about 2 × DEGREE bytes for each point of each level's
orbit, and up to a third more for some degrees.

`STET_MEMORY=8G` limits the whole server, and three fifths of that are for groups and questions. When
they run short, a question that doesn't fit gets `out-of-memory`, and so may any line of over 64 KiB.
A newcomer may get `* closing the server is full`. Nobody loses a connection or a finished chain.
The largest request needs about 40 MB to be spare while it's read. If several clients' builds outgrow
the server at once, the largest gives way first, and the others go on if they then fit.

A connection's running builds share its time about equally, so one other build makes yours take
about twice as long. The same goes for a long question beside a build, and for a stream of easy
ones: 5,000 `contains` that are sent together take about 0.04 seconds alone, and 0.09 beside a build.

On one core, the symmetric group on 100 points takes under a second and the one on 200 points 2 to
20 seconds, depending on the generators. The time grows with the fourth to sixth power of the points.
Listing all 3,628,800 elements on 10 points takes about 1.5 seconds.

`stabilizer`, `closure` and `derived` each take a build. In that group on 200 points, fixing twenty
points takes about 3 seconds, as fixing one does. Its derived subgroup takes 4, and the derived
subgroup of that, whose generators suit the algorithm less well, about 35.

## What's proved, and what's tested
The proofs start at a request that has been parsed, and end at replies that are yet to be written.
They hold for any order of requests, and however the builds are sliced. A *member* is a permutation
that the starting permutations and their inverses can be combined to make.

Proved, of the group that a question's handle named when it was asked:
- A size is the exact number of members, and only a finished chain can give one.
- `contains` says true just for the members.
- An orbit has just the points that the members take its point to, in order, and `orbits` has each
  orbit once. Both are answered at once, and refused only for an unknown handle or a bad point.
- A listing sends only members, none twice, and never more than the credit that was sent for its
  number. If it ends with `ok COUNT`, it has sent every member, and COUNT is how many it sent.
- `subgroup` gives a handle only if its permutations are all members, and says `not-a-member` only
  of the first that isn't. Its handle, like that of `group`, names the group that they generate.
- The handle from `stabilizer` names just the members that fix all of the points.
- The handle from `closure` names the smallest normal subgroup that has its permutations, and it
  refuses non-members as `subgroup` does. The handle from `derived` names the smallest subgroup that
  has the commutator of every pair of members. All of these hold from the moment the handle is sent.
- `within` says true just when every member of A is one of B. `normal` says true just when that's so,
  and A also has the conjugate of each of its members by each member of B.
- `generators` is answered at once, with permutations that make just the members, and the same ones
  each time. After `group` or `subgroup`, they're those that were sent, in order.

Proved, of a connection:
- A handle names the same group until it's released, and is never given twice. While it's held, a
  finished chain stays finished.
- A cancel ends its question with `canceled`. At that moment, every other open question and its
  groups are exactly as they were.
- A cancel pauses each build that only its question was waiting for. It changes no other group that
  the client holds, and nothing else pauses one.
- A paused build resumes just when a question that waits for it is accepted. No open question ever
  waits for a paused build.
- Pausing and resuming leave the work so far exactly as it was. No work is done on a paused build,
  though its chain may be abandoned. With no question open and no build running, a connection has no
  work to do, unless its groups are over its allowance.
- A chain is abandoned only while the client's own groups are over its *allowance* of memory, which a
  new group can bring about, and over any *reprieve* that it has while others give way. `size` and
  `elements` get `out-of-memory` only if their chain was abandoned.
- No question gets two final answers, or is dropped without one while its connection lasts. Work
  stops only when every open question is a listing that has used its credit.
- A question with a free number, a held handle and valid arguments gets no error but `not-a-member`,
  `out-of-memory`, or `too-many-…` when that quota is full.
- Once a chain is finished, its `size`, `contains` and `elements` never get `out-of-memory`. The
  first two are answered in one turn, and a listing that has credit sends something or ends in each.
- `within` never gets `out-of-memory` once B's chain is finished, whatever has become of A's. Nor does
  `normal` while both chains are finished and both handles are held.
- No index, lookup or arithmetic in src/ can panic, apart from counters that would have to pass
  2^56, and run-time checks that counts of memory and effort stay in range. That leaves out the
  libraries, and the process running out of memory.

Proved, of the code around a connection:
- Whatever is sent is flushed to the socket before the next request or slice of work.
- An allowance depends only on the server's limit, the number of connections and what the others have
  recorded for their groups. It's never more than those leave, and no question or line lowers it. That
  leaves out the last resort, when the process really holds too much though no question holds anything.
- A connection that's within its allowance can grow by an eighth without pushing one of half its size
  over.
- A connection's reprieve covers its groups if they'd fit without the unfinished chains of any one
  connection that's larger or is already giving way, except in that last resort. It has a reprieve
  only while one that goes first has a chain to give up, and of any two that aren't yet giving way,
  just one goes first. Recording what each holds, and passing it its allowance and reprieve, are only
  tested.
- Work that has begun is credited with all the time that lines take, and charged for its own, up to
  20 ms either way. An easy line earns it no more than that line took. Timing them, telling which lines
  are easy, and running the slices that are due, are only tested.

Only tested:
- Reading and writing lines, points and cycles. The claims take a permutation or a list of points to
  be whatever notation.stet reads, and assume that it returns, as it must have for there to be a reply.
- That every build, subgroup and comparison ends, that every question gets its turn, that the turns
  are short, that `within` doesn't wait for A, and that a connection with nothing to do rests. That
  builds, long questions and easy ones share the time about equally.
- That the quotas are enforced, that groups are freed, and how memory is counted, including which of
  it is the client's own groups'. The proofs allow `out-of-memory` for any question that makes a
  group, for a `contains`, `within` or `normal` that waits for a chain, and for a `normal` about a
  released group.
- That the built server finishes the largest chain that fits, whatever is asked or canceled meanwhile,
  and that no crowd gets a connection reset. That of clients who outgrow it together, as many as fit
  keep their chains and none is left waiting, and that the last resort takes one chain at a time.
- That a paused build takes no share of a slice and slows no line, and that a resumed one lists its
  elements in the order that it would have. That the largest unfinished chain is the one to be
  abandoned, even if it's paused and its client is silent or isn't reading.
- The order of a listing, that a handle from another connection is refused, the time limits and the
  network. The 24 hours are tested only on a connection that has no build under way.

The tests compare whole conversations with groups that are multiplied out by brute force, check
known sizes such as M24's and Rubik's cube's, and run the built server on its largest requests.

## The code
| In src/ | Has |
|-|-|
| main, talk | the listener, and each connection's loop of reading lines and working slices |
| pace | how a connection's time is shared between those two |
| protocol, notation | requests and replies, and cycle notation |
| ledger, gauge | what the connections and the whole process hold, and so each one's allowance, and who gives way |
| session, job, listing | a connection's handles, open questions and quota, with no I/O |
| memory, effort | counts of bytes and of work |
| group, orbits, chain, normal, perm | the group theory |
| generated, members, pending, promises | for proofs: what a group is, and which replies are true |
| proofs/ | the lemmas |
