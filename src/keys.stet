// Which key gives which command.
import extra/tui { Key }
import ./editor { Command }

pub table command(key: Key) -> Command? {
  :left or :char('h')                 => :step(:left)
  :right or :char('l')                => :step(:right)
  :up or :char('k')                   => :step(:up)
  :down or :char('j')                 => :step(:down)
  :char('H')                          => :leap(:left)
  :char('L')                          => :leap(:right)
  :char('K')                          => :leap(:up)
  :char('J')                          => :leap(:down)
  :char('n') or :tab                  => :next_part
  :enter or :char(' ')                => :grab
  :char('r')                          => :rotate
  :char('e')                          => :stretch
  :char('w')                          => :jumper
  :escape                             => :cancel
  :char('d') or :delete or :backspace => :delete
  :char('x')                          => :cut
  :char('>')                          => :push(:right)
  :char('<')                          => :push(:left)
  :char('s')                          => :suggest_cuts
  :char('c')                          => :plan_wiring
  :char('a')                          => :accept
  :char('t')                          => :next_problem
  :char('u')                          => :undo
  :char('U')                          => :redo
  :char('f')                          => :flip
  :char('z')                          => :zoom
  else                                => none
}

pub const help: List<(Text, Text)> = [
  ("arrows, hjkl", "move one hole, or five with HJKL"),
  ("n, Tab", "take the next part from the list"),
  ("Enter, Space", "pick up or put down a part or a jumper"),
  ("r", "rotate what's in hand"),
  ("e", "stretch the leg under the cursor"),
  ("Esc", "cancel the move"),
  ("d, Delete", "take a part or a jumper off the board"),
  ("w", "start a jumper, or finish it"),
  ("x", "cut the strip here, or mend the cut"),
  (">, <", "push right or left, from this column on"),
  ("s, a", "suggest cuts, accept them all"),
  ("c, a", "plan cuts and jumpers, accept them all"),
  ("t", "trace the next join or missing connection"),
  ("u, U", "undo, redo"),
  ("f, z", "flip the board, zoom"),
  ("p", "print both sides to a file"),
  ("q", "quit. Every change is saved as it's made"),
]
