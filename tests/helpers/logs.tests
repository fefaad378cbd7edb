// A map of logs, for tests in which the order of writes matters.

import deferred { DeferredMap, Update }

// A value lists what was appended to it, so a lost, repeated or reordered update always shows.
pub type LogEdit = append(Int) | drop_last

pub LogEdit is Update {
  Value = List<Int>

  fn apply(self, take value: List<Int>?) -> List<Int>? {
    var log = value else List<Int>()
    match self {
      :append(line) => log.push(line)
      :drop_last => log.pop()
    }

    if log.is_empty() { none } else { log }
  }
}

pub type Logs = DeferredMap<Int, LogEdit>
