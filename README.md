# freegroup

A Stet package for words of reversible moves, in which a move followed by its undoing disappears. SPEC.md says what it will do.
