# Notes

## Open questions
- **Should a group be shared between notebooks, or outlive its connection?** The spec doesn't say.
  Today a handle belongs to the connection that made it, and nothing is saved.
- **Should callers sign in?** The spec names no accounts, so anyone who can reach the port may use
  the server, within a quota for each connection.

## Rules that must always hold
1. A size is the exact number of elements in my group, and never comes from an unfinished chain.
2. A permutation is called a member just when my starting permutations can be combined to make it.
3. A complete listing has every element exactly once.
4. I'm never sent more elements than I've granted credit for.
5. Canceling one question changes no other question's answer.
6. A question about orbits is answered at once, however long the chain takes.
7. Each question gets exactly one final answer.
