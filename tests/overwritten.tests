// A read mustn't pay for a value that a put, a removal or a range deletion has done away with. It
// would pay by copying that value, so these count the bytes that it allocates.

import deferred { DeferredMap, Entry, Limits, Update }
import sim

data Append { line: Text }

Append is Update {
  Value = List<Text>

  fn apply(self, take log: List<Text>?) -> List<Text>? {
    var lines = log else List<Text>()
    lines.push(@line)
    lines
  }
}

test "no read copies a log of a million lines once it's gone" {
  set_time_limit(120s)
  var logs = DeferredMap<Int, Append>.new(each(Limits {}, Limits { buffer: 256 }))
  for key in -100..=1 { logs.update(key, Append { line: "one" }) }
  for n in 0..1_000_000 { logs.update(2, Append { line: "line {n}" }) }
  logs.flush()

  var expected: List<Entry<Int, List<Text>>> = [Entry { key: 1, value: ["one"] }]
  match each(0..3) {
    0 => logs.remove(2)
    1 => logs.delete_range(2, 3)
    else => {
      logs.put(2, ["new"])
      expected.push(Entry { key: 2, value: ["new"] })
    }
  }

  expect sim.bytes_allocated(() => { expect logs.get(2) == expected.get(1)?.value }) < 100_000
  expect sim.bytes_allocated(() => { expect logs.last() == expected.last() }) < 100_000
  expect sim.bytes_allocated(() => { expect logs.scan(1).list() == expected }) < 100_000
}

type TextEdit = append(Text) | clear

TextEdit is Update {
  Value = Text

  fn apply(self, take text: Text?) -> Text? {
    if self is :append(more) { (text else "") + more } else { none }
  }
}

type Texts = DeferredMap<Int, TextEdit>

test "a read copies only the last of 500 large values that were put at a key" {
  set_time_limit(120s)
  var texts = Texts.new(each(Limits {}, Limits { buffer: 256 }))
  for n in 0..500 { texts.put(1, "{n}".pad_start(1_000_000, '0')) }

  expected = Entry { key: 1, value: "499".pad_start(1_000_000, '0') }
  expect sim.bytes_allocated(() => { expect texts.get(1) == expected.value }) < 3_000_000
  expect sim.bytes_allocated(() => { expect texts.last() == expected }) < 3_000_000
  expect sim.bytes_allocated(() => { expect texts.scan().list() == [expected] }) < 3_000_000
}
