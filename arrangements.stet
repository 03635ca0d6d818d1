// Converts permutations, selections and groupings to and from their exact positions in order.

pub module
