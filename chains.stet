// Finds the best subsequence of a list that's already in order.

pub module
