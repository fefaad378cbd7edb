// What a part of the tree stores, and how much of that is waiting to be deleted.
pub data Tally {
  // The entries in its leaves.
  stored: Size = 0,

  // The entries that its waiting range deletions reach, counted again for each deletion.
  reached: Size = 0,
}

pub fn Tally.add(edit self, part: Tally) {
  @stored += part.stored
  @reached += part.reached
}

pub fn Tally.subtract(edit self, part: Tally) {
  @stored -= part.stored
  @reached -= part.reached
}
