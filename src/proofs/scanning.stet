part of scanning

// Sorting each group leaves the groups, taken together, with the same members.
proof fn reordering_keeps_members(a: [List<Int>], b: [List<Int>]) {
  require a.size == b.size, every at in 0..a.size { is_permutation(a[at], b[at]) }

  claim is_permutation(a.flat_map(group => group), b.flat_map(group => group))

  if not a.is_empty() { reordering_keeps_members(a[..a.size - 1], b[..b.size - 1]) }
}
