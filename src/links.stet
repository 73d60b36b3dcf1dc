// Chooses the jumpers that link each net's islands. NOTES.md has the rules.
import ./board { Board }
import ./circuit { Circuit }
import ./hole { Hole }
import ./survey { Jumper, Survey }

// In order of preference.
type Kind = clear | pair | any_angle

data Link { net: Size, kind: Kind, jumpers: List<Jumper> }

// Grows with the length. A single jumper's is squared, to keep it whole.
fn Link.cost(self) -> Int {
  match @kind {
    :clear | :any_angle => @jumpers[0].squared_length()
    :pair => @jumpers[0].height() + @jumpers[1].height()
  }
}

// Of two links, the one with the lower rank is taken.
fn Link.rank(self) -> (Int, Int, List<(Int, Int)>) {
  ends = @jumpers.flat_map(jumper => [jumper.from.reading_order(), jumper.to.reading_order()])
  (Int(@kind), @cost(), ends.sorted())
}

fn is_better(a: Link, b: Link) -> Bool { a.rank() < b.rank() }

// Orders single jumpers as `Link.rank` does, without making a list.
fn beats(jumper: Jumper, best: Jumper?) -> Bool {
  other = best else return true
  (jumper.squared_length(), jumper.from.reading_order(), jumper.to.reading_order())
    < (other.squared_length(), other.from.reading_order(), other.to.reading_order())
}

// Returns the jumpers in the order that they're chosen.
pub fn jumpers(circuit: Circuit, board: Board) -> List<Jumper> {
  var survey = Survey.new(circuit, board), chosen = List<Jumper>()

  // Each net waits with its best link. Another net's link can get in the way of that one, but can't
  // allow a better one, so the first in the queue is the best of all if it's still possible.
  var waiting =
    Heap.of(survey.open_holes.keys().filter_map(net => best_link(survey, net)), is_better)
  while waiting.pop(is_better) is some(link) {
    if link.is_still_possible(survey) {
      survey.link(link.jumpers)
      chosen.extend(link.jumpers)
    }

    if best_link(survey, link.net) is some(next) { waiting.push(next, is_better) }
  }

  chosen
}

fn Link.is_still_possible(self, survey: Survey) -> Bool {
  match @kind {
    :clear => survey.is_clear(@jumpers[0])
    :pair => @jumpers.all(jumper => survey.is_clear(jumper) and survey.spare_at(jumper) is not none)
    :any_angle => true
  }
}

fn best_link(survey: Survey, net: Size) -> Link? {
  if survey.islands.reach(net) == 0 { return none }
  holes = survey.open_holes[net]
  if best_clear(survey, holes) is some(jumper) {
    return Link { net, kind: :clear, jumpers: [jumper] }
  }

  if best_pair(survey, net) is some(link) { return link }
  Link { net, kind: :any_angle, jumpers: [try best_at_any_angle(survey, holes)] }
}

// A jumper that passes another of the net's open holes is never the best, since one from that hole
// to one of its ends would do as well and be shorter. So each hole is only tried with the one
// above.
fn best_clear(survey: Survey, holes: [Hole]) -> Jumper? {
  var best: Jumper? = none, above = Map<Int, Hole>()
  for to in holes {
    if above.get(to.column) is some(from) {
      jumper = Jumper { from, to }
      if beats(jumper, best) and survey.may_link(from, to, 0) and survey.is_clear(jumper) {
        best = jumper
      }
    }

    above[to.column] = to
  }

  best
}

// A clear jumper from an island's hole, `start`, to a spare stretch.
data Half { start: Hole, jumper: Jumper }

fn best_pair(survey: Survey, net: Size) -> Link? {
  var best: Link? = none
  for spare, by_island in best_halves(survey, net) {
    halves = by_island.values()
    for i, a in halves {
      for b in halves[i + 1..] {
        is_longer = best is some(other) and a.jumper.height() + b.jumper.height() > other.cost()
        if is_longer or a.start.column == b.start.column { continue }
        if not survey.may_link(a.start, b.start, survey.spares[spare].size - 2) { continue }
        link = Link { net, kind: :pair, jumpers: [a.jumper, b.jumper] }
        if best is some(other) and not is_better(link, other) { continue }
        best = link
      }
    }
  }

  best
}

// Returns the best half to each spare stretch from each island. That's enough for a net that has no
// single clear link: if two of its islands can reach one hole, the jumper between them would use up
// both, so neither has a second half to offer.
fn best_halves(survey: Survey, net: Size) -> Map<Size, Map<Size, Half>> {
  var best = Map<Size, Map<Size, Half>>()
  for start in survey.open_holes[net] {
    island = survey.island_at(start)
    for step in [-1, 1] {
      each_landing(survey, net, start, step, (spare, end) => {
        jumper = if step < 0 {
          Jumper { from: end, to: start }
        } else {
          Jumper { from: start, to: end }
        }

        edit by_island = best.get_or_insert(spare, Map())
        if beats(jumper, by_island.get(island)?.jumper) {
          by_island[island] = Half { start, jumper }
        }
      })
    }
  }

  best
}

// Visits each hole of a spare stretch that a clear jumper can reach, up or down a column. It stops
// at the net's next open hole, which is a better start for all that lie beyond it.
fn each_landing(survey: Survey, net: Size, start: Hole, step: Int, visit: fn(Size, Hole)) {
  if not survey.site(start).is_clear { return }
  var at = Hole { ..start, row: start.row + step }
  while 0 <= at.row < survey.rows() and survey.site(at).is_clear {
    match survey.site(at).owner {
      :island(number) => if survey.islands.all[number].net == net { return }
      :spare(number) => visit(number, at)
      :nobody => {}
    }

    at.row += step
  }
}

// Open holes that are side by side on a strip, and so in one island.
data Run { first: Hole, last: Hole }

fn runs_of(holes: [Hole]) -> List<Run> {
  var runs = List<Run>()
  for at in holes {
    if runs.last() is some(run) and run.last.is_beside(at) {
      runs[runs.size - 1].last = at
    } else {
      runs.push(Run { first: at, last: at })
    }
  }

  runs
}

fn Run.nearest(self, to: Hole) -> Hole {
  Hole { ..@first, column: to.column.clamp(@first.column, @last.column) }
}

fn best_at_any_angle(survey: Survey, holes: [Hole]) -> Jumper? {
  runs = runs_of(holes)
  var best: Jumper? = none
  for i, run in runs {
    for later in runs[i + 1..] {
      rows = later.first.row - run.first.row
      if best is some(shortest) and rows * rows > shortest.squared_length() { break }

      // If the runs have columns in common, this is in the leftmost.
      from = run.nearest(later.first)
      jumper = Jumper { from, to: later.nearest(from) }
      if beats(jumper, best) and survey.may_link(jumper.from, jumper.to, 0) { best = jumper }
    }
  }

  best
}
