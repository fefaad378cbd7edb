// A read mustn't pay for a value that a put, a removal or a range deletion has done away with. It
// would pay by copying that value, so these count the bytes that it allocates.

import deferred { DeferredMap, Entry, Limits, Update }
import random { Rng }
import sim
import ./helpers/limit_choices { large_and_small_buffer, narrow_limits }

data Append { line: Text }

Append is Update {
  Value = List<Text>

  fn apply(self, take log: List<Text>?) -> List<Text>? {
    var lines = log else List<Text>()
    lines.push(@line)
    lines
  }
}

test "no read copies a log of a million lines once it's gone" {
  set_time_limit(120s)
  var logs = DeferredMap<Int, Append>.new(each(large_and_small_buffer))
  for key in -100..=1 { logs.update(key, Append { line: "one" }) }
  for n in 0..1_000_000 { logs.update(2, Append { line: "line {n}" }) }
  logs.flush()

  var expected: List<Entry<Int, List<Text>>> = [Entry { key: 1, value: ["one"] }]
  match each(0..3) {
    0 => logs.remove(2)
    1 => logs.delete_range(2, 3)
    else => {
      logs.put(2, ["new"])
      expected.push(Entry { key: 2, value: ["new"] })
    }
  }

  expect sim.bytes_allocated(() => { expect logs.get(2) == expected.get(1)?.value }) < 100_000
  expect sim.bytes_allocated(() => { expect logs.last() == expected.last() }) < 100_000
  expect sim.bytes_allocated(() => { expect logs.scan(1).list() == expected }) < 100_000
}

type TextEdit = append(Text) | clear

TextEdit is Update {
  Value = Text

  fn apply(self, take text: Text?) -> Text? {
    if self is :append(more) { (text else "") + more } else { none }
  }
}

type Texts = DeferredMap<Int, TextEdit>

test "a read copies only the last of 500 large values that were put at a key" {
  set_time_limit(120s)
  var texts = Texts.new(each(large_and_small_buffer))
  for n in 0..500 { texts.put(1, "{n}".pad_start(1_000_000, '0')) }

  expected = Entry { key: 1, value: "499".pad_start(1_000_000, '0') }
  expect sim.bytes_allocated(() => { expect texts.get(1) == expected.value }) < 3_000_000
  expect sim.bytes_allocated(() => { expect texts.last() == expected }) < 3_000_000
  expect sim.bytes_allocated(() => { expect texts.scan().list() == [expected] }) < 3_000_000
}

type Kind = append | clear | put | remove | delete_range | append_to_range | flush

// Each step writes to a run of keys, so that reads have many removed ones to pass.
data TextStep { kind: Kind, start: Int, end: Int }

const key_count = 40

fn any_step(edit rng: Rng) -> TextStep {
  start = rng.below(key_count)
  end = min(start + 1 + rng.below(key_count >> rng.below(3)), key_count)
  TextStep { kind: Kind.all[rng.below(Kind.all.size)], start, end }
}

fn TextStep.does_away_with(self, key: Int) -> Bool {
  @kind is :put | :remove | :delete_range and @start <= key < @end
}

// Takes the steps, and writes `doomed` in place of each text that a later one does away with.
fn texts_after(limits: Limits, steps: [TextStep], doomed: Str) -> Texts {
  var texts = Texts.new(limits)
  for at, step in steps {
    for key in step.start..step.end {
      text = if steps[at + 1..].any(later => later.does_away_with(key)) { doomed } else { "kept" }
      match step.kind {
        :append => texts.update(key, :append(text))
        :clear => texts.update(key, :clear)
        :put => texts.put(key, text)
        :remove => texts.remove(key)
        else => {}
      }
    }

    match step.kind {
      :delete_range => texts.delete_range(step.start, step.end)
      :append_to_range => texts.update_range(step.start, step.end, :append("all"))
      :flush => texts.flush()
      else => {}
    }
  }

  texts
}

fn read_costs(texts: Texts, key: Int) -> (Int, Int, Int) {
  (
    sim.bytes_allocated(() => { _ = texts.get(key) }),
    sim.bytes_allocated(() => { _ = texts.last(none, key + 1) }),
    sim.bytes_allocated(() => { _ = texts.scan(key).list() }),
  )
}

test "each read costs the same, however large the values that are gone were" (seed: u64) {
  set_time_limit(120s)
  var rng = random.new(seed)
  limits = narrow_limits(edit rng)
  steps = List.filled_by(rng.below(40), _ => any_step(edit rng))
  small = texts_after(limits, steps, "-")
  large = texts_after(limits, steps, "-".repeat(1000))
  for key in 0..key_count { expect read_costs(small, key) == read_costs(large, key) }
}
