# arrangements

A Stet package that converts permutations, selections and groupings to and from their exact
positions in order. NOTES.md has the rules that it's being built to keep.
