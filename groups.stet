// Keeps a queue of comments in groups. Two are in the same group if a chain of close comments leads
// from one to the other.
//
// Union-find can't do this, because a group has to fall apart when the comment that held it
// together expires. So each group is a tree that obeys one rule:
//
//     A comment's subtree is the group that it will be in once all older comments are gone.
//
// The oldest member is then the root, and when it's dropped, its subtrees are the groups that
// remain, with their sizes already counted. Positions count from the oldest comment, which is at 0.

import bitset { BitSet }

type Node {
  // How many positions back the parent is. It's 0 if there never was one.
  parent_gap: u32 = 0,
  subtree_size: u32 = 1,

  // During a push, this is how much of the subtree has been counted already. It's otherwise 0.
  counted: u32 = 0,
}

// `pending` is scratch space for a push. It holds ages, where the newest comment's age is 0.
pub type Groups { nodes: Deque<Node>, pending: BitSet }

// The size of a new comment's group, and of the largest group that was merged into it.
pub data Merge { size: Size, largest_before: Size }

pub fn Groups.new() -> Groups { Groups { nodes: Deque(), pending: BitSet.new() } }

pub fn Groups.drop_oldest(edit self, count: Size) {
  for _ in 0..count {
    _ = @nodes.pop_front() else panic("only comments that are held are dropped")
  }
}

// Adds a comment that's close to those at `neighbors`.
//
// It joins the future group of each neighbor, and of each neighbor's ancestors. So all of those are
// relinked into one path, from the newest to the oldest, and keep their other subtrees.
pub fn Groups.push(edit self, neighbors: [Size]) -> Merge {
  newest = @nodes.size
  @nodes.push_back(Node {})
  for neighbor in neighbors { @pending.add(newest - neighbor) }

  var size: Size = 1, largest_before: Size = 0, previous_age: Size = 0
  while @pending.first_from(previous_age) is some(age) {
    @pending.remove(age)
    position = newest - age
    node = @nodes[position]
    if node.parent(position, 0) is some(parent) {
      @pending.add(newest - parent)
      @nodes[parent].counted += node.subtree_size
    } else {
      largest_before = max(largest_before, node.subtree_size)
    }

    size += node.subtree_size - node.counted
    @nodes[position] = Node { subtree_size: u32(size) }
    @nodes[newest - previous_age].parent_gap = u32(age - previous_age)
    previous_age = age
  }

  Merge { size, largest_before }
}

// Returns none if the node is a root, when the comments before `first` are ignored.
inline fn Node.parent(self, position: Size, first: Size) -> Size? {
  if 0 < @parent_gap <= position - first { position - @parent_gap } else { none }
}

// Returns the positions in each group of at least `min_size`, as if the comments before `first` had
// been dropped. The groups and their members are both in order of age, oldest first.
pub fn Groups.list(self, first: Size, min_size: Size) -> List<List<Size>> {
  var groups = List<List<Size>>(), group_of = List<u32?>()
  for position in first..@nodes.size {
    node = @nodes[position]
    var group: u32? = none
    if node.parent(position, first) is some(parent) {
      group = group_of[parent - first]
    } else if node.subtree_size >= min_size {
      group = u32(groups.size)
      groups.push([])
    }

    if group is some(number) { groups[number].push(position) }
    group_of.push(group)
  }

  groups
}
