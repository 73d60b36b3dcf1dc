// A slow, plain model of the plan, written from the rules in NOTES.md. It tries every possibility,
// and shares no code with the planner.

// Returns the most links that can be made among islands with these numbers of open holes, by making
// them in every order.
pub fn most_links(open: [Int]) -> Int {
  var states = Set.of([open.sorted()]), count = 0
  loop {
    var next = Set<List<Int>>()
    for state in states {
      for j, second in state {
        for i, first in state[..j] {
          if first == 0 or second == 0 { continue }
          next.add((state[..i] + state[i + 1..j] + state[j + 1..] + [first + second - 2]).sorted())
        }
      }
    }

    if next.is_empty() { return count }
    (states, count) = (next, count + 1)
  }
}
