// Converts between the ways to write down a division into groups.

// Returns the items that share each name, with the groups in the order of their first items.
pub fn by_name(names: [Int]) -> List<List<Int>> {
  var groups = Map<Int, List<Int>>()
  for item, name in names { groups.get_or_insert(name, []).push(item) }
  groups.values()
}

// Returns the items of each group from 0 to the largest number, with group g at place g.
pub fn by_number(numbers: [Int]) -> List<List<Int>> {
  proved require numbers.all(number => number >= 0)

  var groups = List.filled((numbers.max() else -1) + 1, List<Int>())
  for item, number in numbers { groups[number].push(item) }
  groups
}

// Returns the position of each item's group. Between them, the groups have each item once.
pub fn numbered(groups: [List<Int>]) -> List<Int> {
  var numbers = List.filled(groups.sum(group => group.size), 0)
  for number, group in groups {
    for item in group { numbers[item] = number }
  }

  numbers
}
