// Why taking or passing over an item keeps its share of the selections.
part of by_item

proof fn decides(before: Selector, after: Selector, old_list: [Int], list: [Int], is_taken: Bool) {
  spec taken = before.chosen - before.wanted

  require before.progress(old_list) is not none, before.left > 0
  require after
    == Selector { ..before, left: before.left - 1, wanted: before.wanted - Int(is_taken) }
  require list.size == old_list.size, list[..taken] == old_list[..taken]
  require if is_taken {
    before.wanted > 0 and list[taken] == before.size - before.left
  } else {
    before.wanted < before.left
  }

  claim before.progress(old_list) is some(from)
    and after.progress(list) is some(to)
    and to.left == from.left - 1
    and if is_taken {
      from.narrows_to(to, 0, before.wanted, from.left)
    } else {
      from.narrows_to(to, before.wanted, before.left - before.wanted, from.left)
    }

  numbers.binomial_shares(before.left, before.wanted)
}
