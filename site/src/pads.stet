// Each player's three keys, on the keyboard and on the screen.
import ./game
import ./keys { letter }
import ./rules/show { Key, Player }

table meaning(is_dancer: Bool, key: Key) -> Str {
  _     | :arm    => "Arm"
  true  | :first  => "Heel"
  true  | :second => "Toe"
  false | :first  => "Down"
  false | :second => "Up"
}

pub fn hear_key(event: KeyEvent) {
  claim before game.hear_press(_, _, time_stamp) { identical(time_stamp, event.time_stamp) }

  if event.repeat or event.ctrl or event.alt or event.meta { return }
  for player in Player.all {
    for key in Key.all {
      if event.code == "Key{letter(player, key)}" { game.hear_press(player, key, event.time_stamp) }
    }
  }
}

pub fn hear_pad(player: Player, key: Key, event: PointerEvent) {
  claim before game.hear_press(_, _, time_stamp) { identical(time_stamp, event.time_stamp) }

  game.hear_press(player, key, event.time_stamp)
}

pub view Pads(player: Player) {
  live is_dancer = game.session.show.dancer() == player
  live is_taken = game.screen != :title and game.session.house.has(player)

  <div class="pads {player.name}" role="group" aria-label="{player.title}'s keys">
    for key in Key.all {
      <button
        class="pad plain {key.name}"
        class.struck={game.session.time_since(player, key) is some(age) and age < 110}
        tabindex="-1"
        disabled={@is_taken or (key == :arm and not @is_dancer)}
        on.pointerdown={hear_pad(player, key, event)}
      >
        <b>{letter(player, key)}</b>
        <span>{meaning(@is_dancer, key)}</span>
      </button>
    }
  </div>
}
