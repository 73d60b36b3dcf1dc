// Works out a board's reach: the most missing connections that single jumpers could make together.
// It depends only on how many open holes each island has. NOTES.md defines these terms.

// Counts one net's open holes, and its islands that have any.
data Tally { islands: Int = 0, holes: Int = 0 }

// Returns the tally after the number of one island's open holes has changed.
fn Tally.changed(self, from: Int, to: Int) -> Tally {
  Tally { islands: @islands + to.sign() - from.sign(), holes: @holes + to - from }
}

// Each connection uses up an island and two holes. Linking the roomiest islands first goes on until
// one or the other runs out.
fn Tally.reach(self) -> Int {
  if @islands == 0 { 0 } else { min(@islands - 1, @holes / 2) }
}

pub data Island { net: Size, open: Size = 0 }

// An island is known by its position in `all`.
pub type Islands { pub readonly all: List<Island> = [], tallies: Map<Size, Tally> = Map() }

pub fn Islands.new() -> Islands { Islands {} }

// Adds an island with no open holes yet, and returns its number.
pub fn Islands.add(edit self, net: Size) -> Size {
  _ = @tallies.get_or_insert(net, Tally {})
  @all.push(Island { net })
  @all.size - 1
}

pub fn Islands.reach(self, net: Size) -> Int { @tallies[net].reach() }

fn Islands.tally_with(self, number: Size, more_holes: Int) -> Tally {
  island = @all[number]
  @tallies[island.net].changed(island.open, island.open + more_holes)
}

// Returns how much the reach would grow if an island had more open holes, or fewer.
pub fn Islands.gain(self, number: Size, more_holes: Int) -> Int {
  @tally_with(number, more_holes).reach() - @reach(@all[number].net)
}

pub fn Islands.grow(edit self, number: Size, more_holes: Int) {
  @tallies[@all[number].net] = @tally_with(number, more_holes)
  @all[number].open += more_holes
}

// Returns whether a link between two islands of one net would lower the reach by one at most. It
// uses up a hole of each, and brings the open holes that it leaves on a spare stretch.
pub fn Islands.may_link(self, a: Size, b: Size, spare_holes: Size) -> Bool {
  if a == b { return false }
  other = @all[b]
  after = @tally_with(a, other.open - 2 + spare_holes).changed(other.open, 0)
  after.reach() >= @reach(other.net) - 1
}

// Makes that link, after which `a` stands for both islands.
pub fn Islands.link(edit self, a: Size, b: Size, spare_holes: Size) {
  moved = @all[b].open
  @grow(b, -moved)
  @grow(a, moved - 2 + spare_holes)
}
