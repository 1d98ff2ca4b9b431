// Gathers nodes into groups.

// Each node is in exactly one group, and a group is in ascending order.
pub spec fn are_groups(groups: [List<Int>], node_count: Int) -> Bool {
  (every node in 0..node_count { group_of(groups, node) >= 0 }) and every number, group in groups {
    group.size > 0
      and group.strictly_sorted((a, b) => a < b)
      and every node in group { 0 <= node < node_count and group_of(groups, node) == number }
  }
}

pub spec fn group_of(groups: [List<Int>], node: Int) -> Int {
  groups.find_where(group => group.has(node)) else -1
}

pub spec fn follow_classes(groups: [List<Int>], classes: [Int]) -> Bool {
  every a in 0..classes.size {
    every b in 0..classes.size {
      (group_of(groups, a) == group_of(groups, b)) == (classes[a] == classes[b])
    }
  }
}

pub fn nodes_by_class(classes: [Int]) -> List<List<Int>> {
  claim are_groups(result, classes.size) and follow_classes(result, classes)

  List.filled_by(classes.size, node => node).group_by(node => classes[node]).values()
}
