# Permutation group handles

A TCP server that holds permutation groups for its clients. SPEC.md says what it will do.
