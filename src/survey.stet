// Surveys a board for wiring: its islands, its spare stretches of copper, and the holes that a
// jumper can use. NOTES.md defines these terms.
import ./board { Board }
import ./circuit { Circuit }
import ./copper
import ./hole { Hole }
import ./reach { Islands }
import ./verdict

// `from` comes before `to` in reading order.
pub data Jumper { from: Hole, to: Hole }

pub fn Jumper.height(self) -> Int { @to.row - @from.row }

pub fn Jumper.squared_length(self) -> Int {
  span = @to.minus(@from)
  span.column * span.column + span.row * span.row
}

// Whose copper a hole is on. A cut is nobody's, and so is a group with an accidental join, or with
// only jumpers' ends.
pub type Owner = island(Size) | spare(Size) | nobody

// A bare hole has no leg or end and is under no part, so it's open unless it's cut. A clear one is
// bare, and under no jumper either.
pub data Site { owner: Owner = :nobody, is_bare: Bool = true, is_clear: Bool = true }

// Each list of holes is in reading order.
pub type Survey {
  sites: List<List<Site>>,
  pub readonly islands: Islands,
  // The open holes of each net's islands.
  pub readonly open_holes: Map<Size, List<Hole>> = Map(),
  // The open holes of each spare stretch.
  pub readonly spares: List<List<Hole>> = [],
}

pub fn Survey.new(circuit: Circuit, board: Board) -> Survey {
  var survey = Survey {
    sites: List.filled(board.rows, List.filled(board.columns, Site {})),
    islands: Islands.new(),
  }

  for piece, holes in board.pieces {
    :part(number) = piece else {
      survey.lay_jumper(holes[0], holes[1])
      continue
    }

    is_chip = circuit.parts[number].shape is :dip(_, _)
    for at in if is_chip { rectangle(holes) } else { line(holes) } { survey.cover(at) }
  }

  survey.share_out_copper(circuit, board)
  survey
}

pub fn Survey.rows(self) -> Size { @sites.size }

pub fn Survey.site(self, at: Hole) -> Site { @sites[at.row][at.column] }

pub fn Survey.island_at(self, at: Hole) -> Size {
  :island(number) = @site(at).owner else panic("the hole is in an island")
  number
}

pub fn Survey.is_clear(self, jumper: Jumper) -> Bool {
  jumper.from.column == jumper.to.column
    and every row in jumper.from.row..=jumper.to.row { @site(Hole { ..jumper.from, row }).is_clear }
}

// Asks `Islands.may_link` about two open holes of one net.
pub fn Survey.may_link(self, a: Hole, b: Hole, spare_holes: Size) -> Bool {
  @islands.may_link(@island_at(a), @island_at(b), spare_holes)
}

// Returns the spare stretch that a jumper would end on, if any.
pub fn Survey.spare_at(self, jumper: Jumper) -> Size? {
  for at in [jumper.from, jumper.to] {
    if @site(at).owner is :spare(number) { return number }
  }

  none
}

// Counts a link's jumpers as being on the board. After this, only an open hole's owner is known.
pub fn Survey.link(edit self, jumpers: [Jumper]) {
  ends = jumpers.flat_map(jumper => [jumper.from, jumper.to])
  [kept, merged] = ends.filter(at => @site(at).owner is :island(_)).map(at => @island_at(at))
    else panic("a link joins two islands")

  var gained = List<Hole>()
  if @spare_at(jumpers[0]) is some(spare) { gained = @spares[spare].filter(at => not ends.has(at)) }
  for jumper in jumpers { @lay_jumper(jumper.from, jumper.to) }
  @islands.link(kept, merged, gained.size)

  net = @islands.all[kept].net
  var open = @open_holes[net].filter(at => @site(at).is_bare)
  @give(gained + open.filter(at => @site(at).owner == :island(merged)), :island(kept))
  if not gained.is_empty() { open = (open + gained).sorted_by(at => at.reading_order()) }
  @open_holes[net] = open
}

fn Survey.cover(edit self, at: Hole) {
  @sites[at.row][at.column] = Site { ..@site(at), is_bare: false, is_clear: false }
}

fn Survey.lay_jumper(edit self, from: Hole, to: Hole) {
  for at in line([from, to]) { @sites[at.row][at.column].is_clear = false }
  @cover(from)
  @cover(to)
}

// Returns the holes within a chip's legs. Its first leg is opposite the first of its other side.
fn rectangle(legs: [Hole]) -> List<Hole> {
  (a, b) = (legs[0], legs[legs.size / 2])
  var holes = List<Hole>()
  for row in min(a.row, b.row)..=max(a.row, b.row) {
    for column in min(a.column, b.column)..=max(a.column, b.column) {
      holes.push(Hole { column, row })
    }
  }

  holes
}

// Returns these holes, and those that are exactly on the straight line from each to the next.
fn line(stops: [Hole]) -> List<Hole> {
  var holes: List<Hole> = [stops[0]]
  for i in 1..stops.size {
    span = stops[i].minus(stops[i - 1])
    count = span.column.abs().gcd(span.row.abs())
    step = Hole { column: span.column / count, row: span.row / count }
    for _ in 0..count { holes.push(holes[holes.size - 1].plus(step)) }
  }

  holes
}

// Returns the holes of each unbroken stretch of one strip.
fn stretches(board: Board, row: Int) -> List<List<Hole>> {
  var found = List<List<Hole>>(), is_broken = true
  for column in 0..board.columns {
    at = Hole { column, row }
    is_cut = board.cuts.has(at)
    if is_broken and not is_cut { found.push([]) }
    if not is_cut { found[found.size - 1].push(at) }
    is_broken = is_cut
  }

  found
}

fn Survey.share_out_copper(edit self, circuit: Circuit, board: Board) {
  placed = verdict.spots(circuit, board)
  groups = copper.groups(board, placed.map(spot => spot.at))
  var islands = Map<Hole, Size>()
  for group, legs in placed.group_by(spot => groups[spot.at]) {
    net = legs[0].pin.net
    if legs.all(leg => leg.pin.net == net) { islands[group] = @islands.add(net) }
  }

  for row in 0..board.rows {
    for stretch in stretches(board, row) {
      open = stretch.filter(at => @site(at).is_bare)
      if groups.get(stretch[0]) is some(group) and islands.get(group) is some(island) {
        @give(stretch, :island(island))
        @islands.grow(island, open.size)
        @open_holes.get_or_insert(@islands.all[island].net, []).append(open)
      } else if not stretch.any(at => board.occupants.has(at)) {
        @give(stretch, :spare(@spares.size))
        @spares.push(open)
      }
    }
  }
}

fn Survey.give(edit self, holes: [Hole], owner: Owner) {
  for at in holes { @sites[at.row][at.column].owner = owner }
}
