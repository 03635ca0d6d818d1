// Converts between the ways to write down a division into groups.

// Returns the items that share each name, with the groups in the order of their first items.
pub fn by_name(names: [Int]) -> List<List<Int>> {
  var groups = Map<Int, List<Int>>()
  for item, name in names { groups.get_or_insert(name, []).push(item) }
  groups.values()
}

// Returns the position of each item's group. Between them, the groups have each item once.
pub fn numbered(groups: [List<Int>]) -> List<Int> {
  var numbers = List.filled(groups.sum(group => group.size), 0)
  for number, group in groups {
    for item in group { numbers[item] = number }
  }

  numbers
}
