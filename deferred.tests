import random
import ./src/samples { LogEdit }

type Logs = DeferredMap<Int, LogEdit>

data Add { amount: Int }

Add is Update {
  Value = Int

  fn apply(self, take value: Int?) -> Int? { (value else 0) + @amount }
}

test "a counter starts from a missing value" {
  var visits = DeferredMap<Text, Add>.new()
  visits.update("/home", Add { amount: 2 })
  visits.update("/home", Add { amount: 3 })
  expect visits.get("/home") == 5 and visits.get("/about") is none
}

test "updates, puts and removals apply in the order they were made" {
  var logs = Logs.new(Limits { buffer: each(0..8) })
  logs.update(1, :append(1))
  logs.remove(1)
  logs.update(1, :append(2))
  logs.update(1, :append(3))
  expect logs.get(1) == [2, 3]

  logs.put(1, [4])
  logs.update(1, :append(5))
  expect logs.get(1) == [4, 5]

  logs.update(1, :drop_last)
  logs.update(1, :drop_last)
  expect logs.get(1) is none
}

// The model has a slot for each key, and applies each step at once.
const key_count = 48

type SmallKey = Int where 0 <= it < key_count
type Step = append(SmallKey) | drop_last(SmallKey) | put(SmallKey) | remove(SmallKey)

// Takes the steps in a map and in the model, and compares all that they hold after each.
fn check_against_model(limits: Limits, steps: [Step]) {
  var logs = Logs.new(limits), model = List.filled(key_count, List<Int>())
  for time, step in steps {
    match step {
      :append(key) => {
        logs.update(key, :append(time))
        model[key].push(time)
      }
      :drop_last(key) => {
        logs.update(key, :drop_last)
        model[key].pop()
      }
      :put(key) => {
        logs.put(key, [time])
        model[key] = [time]
      }
      :remove(key) => {
        logs.remove(key)
        model[key].clear()
      }
    }

    for key, log in model {
      expect logs.get(key) == if log.is_empty() { none } else { some(log) }
    }
  }
}

fn small_limits(edit rng: random.Rng) -> Limits {
  Limits { buffer: rng.below(12), fanout: 3 + rng.below(3), leaf: 1 + rng.below(4) }
}

test "it agrees with a map that applies each write at once" (seed: u64, steps: List<Step>) {
  var rng = random.new(seed)
  check_against_model(small_limits(edit rng), steps)
}

// Generated lists are too short to grow a tall tree.
test "it agrees over a long run" (seed: u64) {
  var rng = random.new(seed), steps = List<Step>()
  for _ in 0..300 {
    key = rng.below(key_count)
    steps.push(match rng.below(10) {
      0 => :drop_last(key)
      1 => :put(key)
      2 => :remove(key)
      else => :append(key)
    })
  }

  check_against_model(small_limits(edit rng), steps)
}
