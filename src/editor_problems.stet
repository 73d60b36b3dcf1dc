// Visits the accidental joins and then the missing connections, one at a time.
part of editor

fn Editor.visit_next_problem(edit self) {
  // The join that's picked out is the one that the words describe, and the cursor is on it.
  claim if succeeds and @traced_join() is some(number) {
    @notice == wording.join(@circuit.value, @report.joins[number])
      and @report.joins[number].path.has(@cursor)
  }

  @check_hand_is_empty()
  (joins, gaps) = (@report.joins, @report.gaps)
  count = joins.size + gaps.size
  if count == 0 { fail Objection.no_problems }
  number = if @problem is some(last) { (last + 1) % count } else { 0 }
  (@cursor, @notice) = if joins.get(number) is some(join) {
    (join.path[join.path.size / 2], wording.join(@circuit.value, join))
  } else {
    gap = gaps[number - joins.size]
    (gap.from.at, wording.gap(@circuit.value, gap))
  }

  @problem = number
}

pub fn Editor.traced_join(self) -> Size? {
  if @problem is some(number) and number < @report.joins.size { number } else { none }
}
