// Lemmas about the pivot, and what follows it.
part of successors

proof fn may_take_if_free(groupings: Groupings, grouping: [Int], item: Int) {
  require groupings.is_at(grouping), 0 <= item <= grouping.size
  claim every group in 0..groupings.sizes.size {
    (group == 0
        or groupings.first_items[group - 1] < item
        or not is_later_twin(groupings.sizes, group))
      == is_free(:groupings(groupings.sizes), grouping[..item], group)
  }
}

// True if the pivot can be raised to the group at `higher`, and to no lower one before `end`.
spec fn is_lowest_on_offer(
  shape: Shape,
  grouping: [Int],
  pivot: Int,
  higher: Int,
  end: Int,
) -> Bool {
  0 <= pivot < higher < end <= grouping.size
    and grouping[pivot] < grouping[higher]
    and is_free(shape, grouping[..pivot], grouping[higher])
    and every item in pivot..end {
      not (grouping[pivot] < grouping[item] < grouping[higher]
        and is_free(shape, grouping[..pivot], grouping[item]))
    }
}

proof fn regrouped_is_next(sizes: [Int], a: [Int], b: [Int], pivot: Int, higher: Int) {
  spec shape = Shape.groupings(sizes)

  require shape.has(a),
    is_lowest_on_offer(shape, a, pivot, higher, a.size),
    ends_highest(shape, a, pivot + 1)
  require a.size == b.size,
    is_permutation(a, b),
    a[..pivot] == b[..pivot],
    b[pivot] == a[higher],
    rises_from(b, pivot + 1)

  claim shape.is_next(a, b)

  reordering.keeps_counts(shape, a, b)
  prove every at, group in b {
    if is_later_twin(sizes, group) { b[..at].has(group - 1) }
  }

  reordering.rising_is_lowest(shape, b, pivot + 1)
  starts.raising_the_pivot(shape, a, b, pivot)
}

// True if the items that are left can finish this as one of the shape's partitions.
spec fn starts_partition(shape: Shape, start: [Int]) -> Bool {
  shape is :partitions(size, fewest, most)
    and shapes.are_below(start, size)
    and shapes.groups_begin_in_order(start)
    and groups_in(start) <= min(most, start.size)
    and groups_in(start) + size - start.size >= fewest
    and fewest <= most
}

proof fn partition_starts(shape: Shape, partition: [Int], end: Int) {
  require shape is :partitions(_, _, _), shape.has(partition), 0 <= end <= partition.size
  claim starts_partition(shape, partition[..end])

  lists.groups_grow(partition, 0, end)
  lists.groups_grow(partition, end, partition.size)
}

// A Stepper is still up to date after a burst's step.
pub proof fn outlasts_burst(stepper: Stepper, shape: Shape, before: [Int], after: [Int]) {
  require stepper.is_at(shape, before),
    shape.has(after),
    bursts.is_minor_change(shape, before, after)
  claim stepper.is_at(shape, after)

  match stepper {
    :groupings(groupings) => {
      prove every group, item in groupings.first_items {
        if is_later_twin(groupings.sizes, group + 1) { item < before.size - bursts.tail_size }
      }
    }
    :partitions(_) => prove every item in 0..before.size { before[..item] == after[..item] }
    else => {}
  }
}
