# Permutation group handles

A TCP server that holds permutation groups for notebooks. Send it a few starting permutations, and
you get a handle at once. It builds a stabilizer chain with the deterministic Schreier-Sims
algorithm, and meanwhile answers questions about orbits. Questions about size and membership wait
for the chain, and elements are listed only as you grant credit.

    stet build
    tmp/main --listen 127.0.0.1:7400

There's no sign-in or encryption, so listen only where you trust the callers. From Python:

```python
import socket

server = socket.create_connection(("127.0.0.1", 7400)).makefile("rw")

def ask(line):
    print(line, file=server, flush=True)
    return server.readline().split()

m11 = ask("1 group 11 (1,2,3,4,5,6,7,8,9,10,11) (3,7,11,8)(4,10,5,6)")[2]
print(ask(f"2 size {m11}"))            # ['2', 'ok', '7920']
print(ask(f"3 contains {m11} (1,2)"))  # ['3', 'ok', 'false']
m10 = ask(f"4 stabilizer {m11} 11")[2]
print(ask(f"5 orbits {m10}"))          # ['5', 'ok', '1,2,3,4,5,6,7,8,9,10', '11']
print(ask(f"6 elements {m10} 1"))      # ['6', 'element', '()']
print(ask("credit 6 1")[:2])           # ['6', 'element']
print(ask("cancel 6"))                 # ['6', 'canceled']
```

## The protocol
Each message is a line of words. A group acts on the points 1 to DEGREE. A permutation is one word
of disjoint cycles, such as `(1,2,3)(4,5)`, and the identity is `()`.

Begin each question with a number N of your choosing. You can ask more before the answers come, and
they may come in any order. A question's last line is `N ok …`, `N error CODE …` or `N canceled`,
and then its number is free again.

| Question | Answer | Waits for a chain |
|-|-|-|
| `N group DEGREE PERM…` | `N ok HANDLE` | no |
| `N orbit HANDLE POINT` | `N ok 1,3,5` | no |
| `N orbits HANDLE` | `N ok 1,3,5 2,6 4` | no |
| `N status HANDLE` | `N ok building`, `N ok ready` or `N ok abandoned` | no |
| `N release HANDLE` | `N ok` | no |
| `N size HANDLE` | `N ok 7920`, with as many digits as it takes | yes |
| `N contains HANDLE PERM` | `N ok true` or `N ok false` | yes |
| `N subgroup HANDLE PERM…` | `N ok HANDLE`, if they're all members | yes |
| `N stabilizer HANDLE POINT` | `N ok HANDLE`, for the elements that fix the point | yes |
| `N elements HANDLE CREDIT` | `N element PERM` for each credit, and after the last, `N ok COUNT` | yes |

Two more messages are about a question that's open. They're ignored if it has already ended.
- `credit N COUNT` lets listing N send that many more elements.
- `cancel N` ends question N with `N canceled`. The group's chain goes on being built.

The error codes are `bad-request`, `unknown-handle`, `not-a-member`, `too-many-groups`,
`too-many-questions` and `out-of-memory`, and the rest of the line is for people. A line that begins
with `*` answers no question. It's `* error id-in-use N`, `* error bad-request …` for a faulty
`credit` or `cancel`, or `* closing …` just before the server hangs up.

Handles last until they're released or their connection ends. NOTES.md has the finer rules.

## Limits and speed
A group may have 10,000 points and 1,000 starting permutations, and a line may have 4 MiB. Each
connection may have 1,000 groups, 1,000 open questions and about 512 MiB of groups. A chain takes
about 2 × DEGREE bytes for each point of each level's orbit. `STET_MEMORY=8G` limits the whole server.

On one core, the symmetric group on 100 points takes under a second and the one on 200 points 2 to
10 seconds, depending on the generators. The time grows with the fourth to sixth power of the points.
Listing all 3,628,800 elements on 10 points takes about 1.5 seconds.

## What's proved, and what's tested
Proved, for every group and however its build is sliced:
- A finished chain calls a permutation a member just when the starting permutations and their
  inverses can be combined to make it.
- A size is the exact number of those members, and only a finished chain can give one.
- The numbers below the size name each member exactly once. A listing goes through those numbers in
  order, ends just when it has sent the last, and never gets ahead of its credit.
- Narrowing a chain to a stabilizer keeps just the members that fix the point.
- A cancel leaves every other open question, those questions' groups and every group that the client
  holds exactly as they were.
- No question gets two final answers, or is dropped without one while its connection lasts. A
  question about orbits gets its answer at once.

Only tested: the orbits themselves; reading and writing lines; that each question and each grant of
credit reaches the right group or listing, and that the results are passed on unchanged; that
`subgroup` refuses non-members; that every build ends and every question gets its turn; the quotas;
and the network. The tests compare whole conversations with groups that are multiplied out by brute
force, check known sizes such as M24's and Rubik's cube's, and run the built server on its largest
requests.

Indexes and arithmetic that aren't proved safe are checked at run time. A failed check would end only
its own connection.

## The code
| In src/ | Has |
|-|-|
| main, talk | the listener, and each connection's loop of reading a line and working a slice |
| protocol, notation | requests and replies, and cycle notation |
| session, job, listing | a connection's handles, open questions and quota, with no I/O |
| group, orbits, chain, perm | the group theory |
| generated, proofs/ | the definition of a generated group, and the proof that chains meet it |
