// Which letter each player presses.
import ./rules/show { Key, Player }

// These letters are in the same places on QWERTY, QWERTZ and AZERTY keyboards.
pub table letter(player: Player, key: Key) -> Str {
  :lola  | :first  => "D"
  :lola  | :second => "F"
  :lola  | :arm    => "E"
  :mateo | :first  => "J"
  :mateo | :second => "K"
  :mateo | :arm    => "I"
}
