#!/bin/sh
# Adds the package to a new program, whose own claims rely on the map's. That proves the tree again
# for key and update types that nothing else here uses. Run it from the project's top.
set -e
package=$PWD
program=$(mktemp -d)
trap 'rm -rf "$program"' EXIT
cd "$program"
cp "$package/package.stet" .
mkdir src
cat > src/main.stet <<'END'
import trees/deferred { DeferredMap, Limits, Update }

data Note { line: Text }

Note is Update {
  Value = Text

  fn apply(self, take text: Text?) -> Text? { text else @line }
}

fn rewrite(key: (Text, u32)) -> (Text?, Int) {
  claim result.0 == "new" and result.1 == 0

  var notes = DeferredMap<(Text, u32), Note>.new(Limits { buffer: 9 })
  notes.put(key, "old")
  notes.delete_range(key, none)
  notes.update_range(none, none, Note { line: "makes no key" })
  notes.update(key, Note { line: "new" })
  notes.flush()
  (notes.get(key), notes.shape().waiting)
}

fn first_key(notes: DeferredMap<List<u8>, Note>) -> List<u8>? {
  claim if result is some(key) { notes.value(key) is not none }

  var scan = notes.scan()
  scan.next()?.key
}

fn key_before(notes: DeferredMap<List<u8>, Note>, end: List<u8>) -> List<u8>? {
  claim if result is some(key) { key < end and notes.value(key) is not none }

  notes.last(none, end)?.key
}

// This can't be copied, so its map has no range updates.
unique type Ticket { id: Int }

Ticket is Update {
  Value = Int

  fn apply(self, take _id: Int?) -> Int? { @id }
}

fn hand_in(id: Int) -> Int? {
  claim result == id

  var tickets = DeferredMap<Int, Ticket>.new()
  tickets.update(0, Ticket { id })
  tickets.get(0)
}

fn last_handed_in(id: Int) -> Int? {
  claim result == id

  var tickets = DeferredMap<Int, Ticket>.new()
  tickets.update(0, Ticket { id })
  tickets.last()?.value
}

fn main() {
  Console.print("{hand_in(1) else 0} {last_handed_in(1) else 0}")
  var notes = DeferredMap<List<u8>, Note>.new()
  notes.update([1], Note { line: "one" })
  Console.print("{rewrite(("a", 1)).1} {first_key(notes) is none} {key_before(notes, [2]) is none}")
}
END
stet add "$package" trees/deferred
stet prove --thorough

# A program with no range update leaves the stored function in src/range_update.stet unused, and its
# proofs have to hold all the same.
grep -v update_range src/main.stet > without_range_updates
mv without_range_updates src/main.stet
rm -rf proofs
stet prove --thorough
