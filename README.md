# frameseq
A file system for film frames, on a simulated disk. SPEC.md describes it.
