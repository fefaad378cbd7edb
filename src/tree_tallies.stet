// Counting the entries under a node, and how many of them a deletion reaches.

part of tree

fn Node.tally(self) -> Tally {
  match self {
    :leaf(leaf) => Tally { stored: leaf.size() }
    :branch(branch) => branch.tally
  }
}

// Returns the number of entries in the leaves.
pub fn Branch.entry_count(self) -> Size {
  claim result == @stored() by { tally_is_exact(self) }

  @tally.stored
}

fn total_tally<K: Ordered + Copy + Owned, U: Update>(children: [Child<K, U>]) -> Tally {
  Tally {
    stored: children.sum(child => child.node.tally().stored),
    reached: children.sum(child => child.node.tally().reached + child.batch.reach),
  }
}

// Returns how many of the entries under a node are in a range, which can't be empty. It only
// searches the paths to the range's two ends.
fn Node.reach_of(self, range: Range<K>, edit stats: Stats) -> Size {
  if range.start is none and range.end is none { return @tally().stored }
  stats.count_search()
  match self {
    :leaf(leaf) => {
      (first, after) = leaf.span(range)
      after - first
    }
    :branch(branch) => {
      (first, last) = (branch.route_start(range), branch.route_end(range))
      if first == last {
        return branch.children[first].node.reach_of(range, edit stats)
      }

      branch.children[first].node.reach_of(Range { start: range.start, end: none }, edit stats)
        + total_tally(branch.children[first + 1..last]).stored
        + branch.children[last].node.reach_of(Range { start: none, end: range.end }, edit stats)
    }
  }
}
