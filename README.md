# arraylets
A garbage-collected heap that splits arrays into equal pieces, so that fragmentation can never block
a large allocation. SPEC.md describes it, and NOTES.md lists its rules.
