// Which key gives which command.
import extra/tui { Key }
import ./editor { Command }

pub table command(key: Key) -> Command? {
  :left or :char('h')                 => :step(:left)
  :right or :char('l')                => :step(:right)
  :up or :char('k')                   => :step(:up)
  :down or :char('j')                 => :step(:down)
  :char('H')                          => :leap(:left)
  :char('L')                          => :leap(:right)
  :char('K')                          => :leap(:up)
  :char('J')                          => :leap(:down)
  :char('n') or :tab                  => :next_part
  :enter or :char(' ')                => :grab
  :char('r')                          => :rotate
  :char('e')                          => :stretch
  :char('w')                          => :jumper
  :escape                             => :cancel
  :char('d') or :delete or :backspace => :delete
  :char('x')                          => :cut
  :char('s')                          => :suggest_cuts
  :char('a')                          => :accept_cuts
  :char('t')                          => :next_problem
  :char('u')                          => :undo
  :char('U')                          => :redo
  :char('f')                          => :flip
  :char('z')                          => :zoom
  else                                => none
}
