// What a write does to one key's value.

// The user's kind of update, such as "add 5" or "append this line".
pub trait Update: Owned {
  type Value: Copy + Owned

  // Returns the value after this update. In both the argument and the result, none means that the
  // key is missing. It's called late, and again by each read that finds the update still waiting.
  apply(self, take value: Self.Value?) -> Self.Value? uses nothing
}

pub type Change<U: Update> = update(U) | put(U.Value) | remove

pub fn Change.apply(self, take value: U.Value?) -> U.Value? {
  claim identical(result, @effect(old value))

  match self {
    :update(update) => update.apply(value)
    :put(replacement) => replacement
    :remove => none
  }
}

// Whether it makes no difference what value the key had.
pub fn Change.is_overwrite(self) -> Bool { self is :put(_) | :remove }

// What `apply` should return, for claims to use.
pub spec fn Change.effect(self, value: U.Value?) -> U.Value? {
  match self {
    :update(update) => outcome(update, value)
    :put(replacement) => some(replacement)
    :remove => none
  }
}

// What an update makes of a value. Giving a panic some answer here lets the proofs hold for an
// `apply` that may overflow. No call returns that answer, since it would panic in working it out.
pub spec fn outcome<U: Update>(update: U, value: U.Value?) -> U.Value? {
  if update.apply(value) returns updated { return updated }
  none
}
