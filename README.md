# Permutation group handles

This is a TCP server for group theorists' notebooks. You send it a few permutations, and it gives you
a *handle*, which is a name for the group that they generate. You can then ask for the group's size,
orbits, members and subgroups, or list its elements as fast as you want them.

Most answers come from the group's *chain*, a stabilizer chain that the server builds with the
deterministic Schreier-Sims algorithm. A large one takes a while, and easy questions are answered
meanwhile.

## Running it
Build the server and start it. It has no sign-in or encryption, so listen only where you trust the
callers.

    stet build
    tmp/main --listen 127.0.0.1:7400

Then run this Python program, which asks about the Mathieu group M11.

```python
import socket

server = socket.create_connection(("127.0.0.1", 7400)).makefile("rw")

def ask(line):
    print(line, file=server, flush=True)
    return server.readline().split()

m11 = ask("1 group 11 (1,2,3,4,5,6,7,8,9,10,11) (3,7,11,8)(4,10,5,6)")[2]
print(ask(f"2 size {m11}"))            # ['2', 'ok', '7920']
print(ask(f"3 contains {m11} (1,2)"))  # ['3', 'ok', 'false']
m10 = ask(f"4 stabilizer {m11} 11")[2]
print(ask(f"5 orbits {m10}"))          # ['5', 'ok', '1,2,3,4,5,6,7,8,9,10', '11']
print(ask(f"6 elements {m10} 1"))      # ['6', 'element', '()']
print(ask("credit 6 1")[:2])           # ['6', 'element']
print(ask("cancel 6"))                 # ['6', 'canceled']
```

## Asking questions
Each message is a line of words. A group acts on the points 1 to DEGREE. A permutation is one word
of disjoint cycles, such as `(1,2,3)(4,5)`, and the identity is `()`.

Begin each question with a number N of your choosing. You can ask more before the answers come, and
they may come in any order. A question's last line is `N ok …`, `N error CODE …` or `N canceled`,
and then its number is free again.

| Question | Answer | Waits for a chain |
|-|-|-|
| `N group DEGREE PERM…` | `N ok HANDLE`, and the chain's build starts | no |
| `N orbit HANDLE POINT` | `N ok 1,3,5` | no |
| `N orbits HANDLE` | `N ok 1,3,5 2,6 4` | no |
| `N generators HANDLE` | `N ok PERM…`, which generate the group | no |
| `N status HANDLE` | `N ok` and `building`, `paused`, `ready` or `abandoned` | no |
| `N release HANDLE` | `N ok` | no |
| `N size HANDLE` | `N ok 7920`, with as many digits as it takes | yes |
| `N contains HANDLE PERM` | `N ok true` or `N ok false` | yes |
| `N within A B` | whether group A is a subgroup of B, which has the same degree | B's |
| `N normal A B` | whether A is a normal subgroup of B | both |
| `N subgroup HANDLE PERM…` | `N ok HANDLE`, for the subgroup that these members generate | yes |
| `N closure HANDLE PERM…` | `N ok HANDLE`, for the smallest normal subgroup with these members | yes |
| `N derived HANDLE` | `N ok HANDLE`, for the subgroup that the commutators generate | yes |
| `N stabilizer HANDLE POINT…` | `N ok HANDLE`, for the elements that fix all of the points | its own |
| `N elements HANDLE CREDIT` | `N element PERM` for each credit, and after the last, `N ok COUNT` | yes |

Two more messages are about an open question, and are ignored if it has ended.
- `credit N COUNT` lets listing N send that many more elements.
- `cancel N` ends question N. If it was waiting for your group's chain, that build is paused, unless
  another question is waiting for it too. A paused build keeps its work and its memory, and resumes
  when the server next accepts a question that waits for it.

The error codes are `bad-request`, `unknown-handle`, `not-a-member`, `too-many-groups`,
`too-many-questions` and `out-of-memory`, and the rest of the line is for people. A line that begins
with `*` answers no question. It's `* error id-in-use N`, `* error bad-request …` for a faulty
`credit` or `cancel`, or `* closing …` just before the server hangs up. NOTES.md has the finer rules.

## Keeping your connection
Handles last until you release them or the connection ends. The server closes it 24 hours after your
last line, even if you're waiting for an answer, so send a blank line now and then.

It also resets a connection whose replies have been backed up for a minute, and stops reading your
questions meanwhile. That can happen even though you're reading. A client that granted 100,000
credits and read 50 elements a second was reset, so grant only the credit that you'll use soon.

## Limits and speed
A group may have 10,000 points, and a line that you send may have 1,000 permutations and 4 MiB. Each
connection may have 1,000 groups, 1,000 open questions and about 512 MiB of groups. A chain takes
about 2 × DEGREE bytes for each point of each level's orbit, and up to a third more.

Setting `STET_MEMORY=8G` limits the whole server. When memory runs short, new questions may get
`out-of-memory`, a newcomer may be turned away, and the largest unfinished chain is *abandoned*.
Questions that need that chain get `out-of-memory` from then on, and the others still work. Nobody
loses a connection or a finished chain.

The largest chain is the one that holds most just then. So among clients that race, one can be
abandoned that would have fitted in the end. And a `contains` that's waiting can get `out-of-memory`
though its chain is kept, in which case you can ask again.

The symmetric group on 100 points usually takes under a second. On 200 points it takes from 2 seconds
to about half a minute, depending on the generators: `(1,2,3) (1,2,4) … (1,2,200) (1,2)` took 26. The
time grows with the fourth to sixth power of the points. `stabilizer`, `closure` and `derived` each
take another build, and a connection's builds and questions share its time about equally.

## What is proved
The proofs cover any order of requests, from when a line has been parsed until its reply is written.
- Every size, orbit, list of generators and `true` or `false` is right for the group that you asked
  about. A size comes only from a finished chain, and orbits and generators are answered at once.
- A new handle names exactly the group that you asked for, and goes on naming it until you release it.
- A listing sends only members, none twice and no more than your credit. If it ends with `ok`, it has
  sent them all.
- No question gets two final answers, or is dropped without one while its connection lasts.
- A cancel leaves every other question as it was. Builds pause and resume just as described above,
  and lose none of their work by it.
- A valid question is refused only with `not-a-member` when that's true, with `too-many-…` at that
  limit, or with `out-of-memory`.
- A finished chain is kept while you hold its handle, and its `size`, `contains` and `elements` never
  get `out-of-memory`. An unfinished one is abandoned only if your own groups are counted as holding
  more than your connection may.
- The server's own code can't panic, unless a count of memory, work or events goes out of range. That
  leaves out its libraries, and the process running out of memory.

## What is only tested
- Lines, points and cycles are read and written correctly.
- Every build and question comes to an end, and they share the time fairly.
- The limits are enforced, memory is counted correctly, and released groups are freed.
- A chain that fits is finished whatever else is asked, the largest is the one to be abandoned, and no
  crowd of clients gets a connection reset.
- Listings keep their order, and the network and the time limits behave as described. The 24 hours are
  tested only with no build under way.

The tests compare whole conversations with groups that are multiplied out by brute force, check known
sizes such as that of Rubik's cube, and run the built server on its largest requests. Run
`stet prove` and `stet test --scripts` to check it all.

## Finding your way in the code
| In src/ | You'll find |
|-|-|
| main, talk | the listener, and each connection's loop |
| protocol, notation | requests and replies, and cycle notation |
| session, job, listing | a connection's handles and open questions, with no I/O |
| session/work, session/pausing | builds and turns, and what a cancel pauses |
| session/room, memory | one connection's memory policy, and counts of bytes |
| ledger, gauge, quota, account | how the server's memory is divided among connections |
| pace, effort | how a connection's time is shared, and counts of work |
| group, orbits, chain, normal, perm | the group theory |
| generated, members, pending, promises, proofs/ | the terms that the claims use, and the lemmas |

Each module's tests are beside it, and test/ has the scripts that run the built server.
