// A web site keeps a counter of visits for each page, and a log of activity for each day.

import deferred { DeferredMap, Update }

data Add { amount: Int }

Add is Update {
  Value = Int

  fn apply(self, take count: Int?) -> Int? { (count else 0) + @amount }
}

data Append { line: Text }

Append is Update {
  Value = List<Text>

  fn apply(self, take log: List<Text>?) -> List<Text>? {
    var lines = log else List<Text>()
    lines.push(@line)
    lines
  }
}

fn count_visits() {
  var visits = DeferredMap<Text, Add>.new()
  for visit in 0..100_000 {
    visits.update("/page/{visit * 37 % 5000}", Add { amount: 1 })
  }

  stats = visits.stats
  Console.print("{stats.writes} writes touched {stats.nodes_touched} nodes")
  Console.print("{visits.shape().waiting} are still waiting in buffers")

  found = visits.lookup("/page/42")
  Console.print("/page/42 had {found.value else 0} visits, found in {found.nodes_touched} nodes")
}

fn log_activity() {
  var days = DeferredMap<Text, Append>.new()
  days.update("2026-12-30", Append { line: "Ann signed up" })
  days.update("2026-12-31", Append { line: "Ann posted" })
  days.update("2027-01-01", Append { line: "Bob signed up" })
  days.update("2027-01-01", Append { line: "Bob posted" })

  // Last year is forgotten, but a line that arrives afterward is kept.
  days.delete_range(none, "2027")
  days.update("2026-12-31", Append { line: "Cy posted" })

  // One write adds a line to each day that this year has so far.
  days.update_range("2027", "2028", Append { line: "backed up" })
  days.update("2027-01-02", Append { line: "Ann posted" })

  for day in days.scan() { Console.print("{day.key}: {day.value.join(", ")}") }
}

fn main() {
  count_visits()
  log_activity()
}
