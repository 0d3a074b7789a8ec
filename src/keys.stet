// Which key makes which edit.
import extra/tui { Key }
import ./sketch { Edit }

// The digits are laid out as on a number pad, which sends Home, End, Page Up and Page Down for its
// corners when Num Lock is off.
pub table edit_for(key: Key) -> Edit? {
  :right or :char('6')                => :stroke(:right)
  :page_down or :char('3')            => :stroke(:down_right)
  :down or :char('2')                 => :stroke(:down)
  :end or :char('1')                  => :stroke(:down_left)
  :left or :char('4')                 => :stroke(:left)
  :home or :char('7')                 => :stroke(:up_left)
  :up or :char('8')                   => :stroke(:up)
  :page_up or :char('9')              => :stroke(:up_right)
  :char('c')                          => :set_element(:carbon)
  :char('n')                          => :set_element(:nitrogen)
  :char('o')                          => :set_element(:oxygen)
  :char('f')                          => :set_element(:fluorine)
  :char('l')                          => :set_element(:chlorine)
  :char('b')                          => :set_element(:bromine)
  :char('i')                          => :set_element(:iodine)
  :char('=') or :char('+')            => :raise_order
  :char('-')                          => :lower_order
  :char('x') or :backspace or :delete => :erase
  :char('w')                          => :wipe
  :tab                                => :next_atom
  :char(' ')                          => :next_bond
  else                                => none
}
