// What one key's value depends on. A read gathers this from the leaf up, and only then works the
// value out, so it never looks at what a put, a removal or a range deletion has overwritten.
//
// That spares it from copying a value that's gone. It also means that a read which skips the leaves
// under a deletion skips the older updates too, which would otherwise be given the wrong value.

import ./batch { Batch, KeyedUpdate, apply_updates, replay_updates }
import ./change { Update }
import ./leaf { Leaf }
import ./message { Message, apply_messages, overwrite_hides, replay }

pub type History<K: Ordered + Copy + Owned, U: Update> =
  // The leaf's value, after the updates in its batch that took a shortcut.
  | stored(read Leaf<K, U>, read Batch<K, U>)
  // Messages, of which the first overwrites the key.
  | overwritten([Message<K, U>])
  // An older history, followed by writes that don't overwrite the key.
  | updated(read History<K, U>, [KeyedUpdate<K, U>], [Message<K, U>])

// Returns the key's history once a newer batch has been added to this one.
pub inline fn History.followed_by(self, batch: Batch<K, U>, key: K) -> History<K, U> {
  from self, batch
  claim identical(result.value(key), batch.effect(key, @value(key)))

  messages = batch.messages_for(key)
  if messages.first() is some(first) and first.overwrites(key) {
    proof overwrite_hides(messages, 0, key, replay_updates(batch.updates, key, @value(key)))
    return :overwritten(messages)
  }

  :updated(self, batch.updates, messages)
}

// Works out the key's value.
pub fn History.get(self, key: K) -> U.Value? {
  claim identical(result, @value(key))

  match self {
    :stored(leaf, batch) => leaf.get(key, batch)
    :overwritten(messages) => apply_messages(messages, key, none)
    :updated(older, updates, messages) => {
      apply_messages(messages, key, apply_updates(updates, key, older.get(key)))
    }
  }
}

// What `get` should return, for claims to use.
pub spec fn History.value(self, key: K) -> U.Value? {
  match self {
    :stored(leaf, batch) => leaf.value_under(key, batch)
    :overwritten(messages) => replay(messages, key, none)
    :updated(older, updates, messages) => {
      replay(messages, key, replay_updates(updates, key, older.value(key)))
    }
  }
}
