// What a write does to one key's value.

// The user's kind of update, such as "add 5" or "append this line".
pub trait Update: Owned {
  type Value: Copy + Owned

  // Returns the value after this update. In both the argument and the result, none means that the
  // key is missing. It's called late, and again by each read that finds the update still waiting.
  apply(self, take value: Self.Value?) -> Self.Value? uses nothing
}

pub type Change<U: Update> = update(U) | put(U.Value) | remove

pub fn Change.apply(self, take value: U.Value?) -> U.Value? {
  match self {
    :update(update) => update.apply(value)
    :put(replacement) => replacement
    :remove => none
  }
}
