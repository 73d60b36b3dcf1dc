// Keeps each comment with what it's about as the board changes. That of a jumper or a cut goes by
// its holes, so a push has to move it.
import ./board { Board }
import ./hole { Hole }
import ./push { Push, go_to, goes_to, is_pushed }

// What a line is about. A jumper's number isn't saved, so it goes by its holes, in reading order.
pub type Subject = part(Size) | jumper(List<Hole>) | cut(Hole)

pub fn jumper_between(ends: [Hole]) -> Subject { :jumper(ends.sorted_by(at => at.reading_order())) }

// One that had a line of its own has no subject. One is held off when some other jumper or cut has
// been pushed into its subject's holes.
pub type Comment { pub readonly text: Text, subject: Subject?, is_held_off: Bool = false }

pub fn Comment.new(take text: Text, take subject: Subject?) -> Comment { Comment { text, subject } }

// The comment ends the line of something on this board, and isn't waiting at the top.
spec fn is_beside(comment: Comment, board: Board) -> Bool {
  comment.subject is some(subject) and not comment.is_held_off and has_subject(board, subject)
}

spec fn follows(push: Push, from: Subject?, to: Subject?) -> Bool {
  match from {
    some(:jumper(ends)) => to is some(:jumper(new_ends)) and go_to(push, ends, new_ends)
    some(:cut(at)) => to is some(:cut(new_at)) and goes_to(push, at, new_at)
    else => to == from
  }
}

// Each comment that was beside something is beside it where it was pushed to. The rest still wait.
pub spec fn are_kept(
  now: [Comment],
  had: [Comment],
  push: Push,
  before: Board,
  after: Board,
) -> Bool {
  now.size == had.size and every i, comment in had {
    now[i].text == comment.text
      and is_beside(now[i], after) == is_beside(comment, before)
      and if is_beside(comment, before) {
        follows(push, comment.subject, now[i].subject)
      } else {
        now[i].subject == comment.subject
      }
  }
}

// Returns what the comment is beside on this board, or none if it belongs at the top of the file.
pub fn Comment.subject_on(self, board: Board) -> read Subject? {
  claim result == if is_beside(self, board) { @subject } else { none }

  subject = try @subject
  if @is_held_off or not has_subject(board, subject) { none } else { subject }
}

fn has_subject(board: Board, subject: Subject) -> Bool {
  match subject {
    :part(number) => board.pieces.has(:part(number))
    :jumper(ends) => ends is [from, to]
      and board.occupants.get(from)?.piece is some(:jumper(number))
      and board.occupants.get(to)?.piece == :jumper(number)
    :cut(at) => board.cuts.has(at)
  }
}

// A push keeps a jumper's ends in reading order.
fn moved(subject: Subject, push: Push) -> Subject {
  match subject {
    :part(_) => subject
    :jumper(ends) => :jumper(ends.map(at => push.target(at)))
    :cut(at) => :cut(push.target(at))
  }
}

// A comment that's waiting at the top keeps its holes, and is held off whatever is pushed into
// them.
pub fn pushed(comments: [Comment], push: Push, before: Board, after: Board) -> List<Comment> {
  proved require is_pushed(after, before, push)
  claim are_kept(result, comments, push, before, after)

  comments.map(comment => {
    subject = comment.subject else return comment
    if comment.is_held_off { return comment }
    if has_subject(before, subject) { return Comment { ..comment, subject: moved(subject, push) } }
    Comment { ..comment, is_held_off: has_subject(after, subject) }
  })
}

// Once its holes are clear, a comment that was held off waits for what's put there by hand. But a
// jumper can only be listed once, so its holes are never left to two comments.
pub fn released(take comments: Frozen<List<Comment>>, board: Board) -> Frozen<List<Comment>> {
  claim result.value.size == comments.value.size and every i, comment in comments.value {
    result.value[i].text == comment.text
      and result.value[i].subject == comment.subject
      and is_beside(result.value[i], board) == is_beside(comment, board)
  }

  if not comments.value.any(comment => comment.is_held_off) { return comments }
  var next = copy comments.value
  var taken =
    Set.of(next.filter_map(comment => if comment.is_held_off { none } else { comment.subject }))

  // The order decides which comment a jumper gets. One that isn't held off has it already, and
  // otherwise it goes to the first in this list, which is the order loaded.
  for edit comment in next {
    subject = comment.subject else continue
    if has_subject(board, subject) or (subject is :jumper(_) and taken.has(subject)) { continue }
    taken.add(subject)
    comment.is_held_off = false
  }

  Frozen.of(next)
}
