// Helpers that several modules' tests share.
import ./hole { Hole }

pub fn at(name: Str) -> Hole { hole.parse(name) else panic("not a hole") }

pub fn holes(names: Str) -> List<Hole> { names.words().map(name => at(name)) }
