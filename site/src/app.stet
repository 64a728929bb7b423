import icons { Icon }
import ./caption
import ./game
import ./help { Help }
import ./keepsake
import ./pads { Pads }
import ./rules/session { Session }
import ./rules/show { Player, dances_in_a_show }
import ./sound/speaker
import ./stage { Stage }

// Every press comes by one of these two, which pass on its event's own time.
claim never uses game.hear_press except [pads.hear_key, pads.hear_pad]
claim never uses Session.report except [game.hear_press]
claim never uses Session.admit except [Session.report]

var shows_help = false

fn open_help() {
  game.pause()
  @shows_help = true
}

// A key that's pressed while nothing has the focus is passed on with a later time than its own.
task hold_focus {
  run while game.is_under_way

  Window.focus("tablao")
}

view Page() {
  <main
    id="tablao"
    class="tablao dark"
    tabindex="-1"
    on.keydown={if event.key == "Escape" { game.pause() } else { pads.hear_key(event) }}
  >
    <header>
      <Score player={:lola}/>
      <div class="marquee">
        <h1>"Catch My Heels"</h1>
        if game.screen != :title {
          <p>"Dance {game.session.show.past_dances.size + 1} of {dances_in_a_show}"</p>
        }
        <Tools/>
      </div>
      <Score player={:mateo}/>
    </header>
    <Stage/>
    <footer>
      <Pads player={:lola}/>
      <div class="prompt">
        match game.screen {
          :title => <Welcome/>
          :playing => <Commentary/>
          :paused => <Interval/>
          :resuming(_) => <h2>"Ready in {game.beats_left}"</h2>
        }
      </div>
      <Pads player={:mateo}/>
    </footer>
    if @shows_help { <Help on.close={@shows_help = false}/> }
  </main>
}

view Tools() {
  <div class="tools">
    <button class="ghost icon" aria-label="Help" on.click={open_help()}>
      <Icon name={icons.circle_question_mark}/>
    </button>
    <button
      class="ghost icon"
      aria-label="Pause"
      disabled={not game.is_under_way}
      on.click={game.pause()}
    >
      <Icon name={icons.pause}/>
    </button>
    <button
      class="ghost icon"
      aria-label="Mute"
      aria-pressed={speaker.is_muted}
      on.click={speaker.toggle_mute()}
    >
      <Icon name={if speaker.is_muted { icons.volume_x } else { icons.volume_2 }}/>
    </button>
  </div>
}

view Score(player: Player) {
  <div class="score {player.name}">
    <strong>"{game.session.show.score(player)}"</strong>
    <div>
      <b>
        {player.title} if game.screen != :title and game.session.house.has(player) { " (CPU)" }
      </b>
      <small>
        if game.session.show.dancer() == player { "dancing" } else { "on guitar" }
      </small>
    </div>
  </div>
}

view Welcome() {
  <p>"One of you stamps out a quickening rhythm. The other chases it on guitar."</p>
  <div class="choices">
    <button class="primary" autofocus on.click={game.start([])}>"Two players"</button>
    <button on.click={game.start([:mateo])}>"Solo as Lola"</button>
    <button on.click={game.start([:lola])}>"Solo as Mateo"</button>
    <button class="wide-only" on.click={open_help()}>"How to play"</button>
  </div>
}

view Interval() {
  <h2>"Paused"</h2>
  <div class="choices">
    <button class="primary" autofocus on.click={game.resume(event.time_stamp)}>"Carry on"</button>
    <button on.click={game.leave()}>"Leave the show"</button>
  </div>
}

view Commentary() {
  live words = caption.describe(game.session)

  <div role="status">
    <h2>{@words.headline}</h2>
    <p class.flourish={game.session.show.dance.is_flourish_paid()}>{@words.detail}</p>
  </div>
  if game.session.show.is_over() {
    <div class="choices">
      <button disabled={game.has_just_ended} on.click={game.start(game.session.house)}>
        "Play again"
      </button>
      // The other two discard the shawl, and by now Space is pressed out of habit.
      <button class="primary" autofocus on.click={keepsake.save()}>"Save the shawl"</button>
      <button disabled={game.has_just_ended} on.click={game.leave()}>"Menu"</button>
    </div>
  } else if game.session.show.dance.phase is :over(_, _) {
    <button class="primary" autofocus on.click={game.swap_roles()}>"Swap roles"</button>
  }
}
