import ./board/board { Board }
import ./ending { Ending }
import ./input/button_presses
import ./input/double_click
import ./input/focus
import ./input/keys
import ./panel/controls { Controls }
import ./panel/history { History }
import ./panel/scoreboard { Scoreboard }
import ./panel/toolbar { Toolbar }
import ./rules/puck { Team }
import ./saves
import ./session
import ./sound

// Apart from the sounds' pitches, chance is only drawn as the game is saved, so a reload can't draw
// it again.
claim never uses Random except [saves.keep, sound.play]

view Page() {
  <main
    class="dark"
    class.over={session.round.is_over()}
    data-team={leading_team().name}
    on.keydown={keys.press(event, keys.page_commands)}
    on.pointerdown={
      button_presses.judge(event)
      focus.note_press(event)
    }
    on.pointerup={double_click.note_release(event)}
    on.mousedown={focus.keep_on_floor(event)}
  >
    <header><h1>"The Hole " <span>"Keeps Growing"</span></h1></header>
    <Scoreboard/>
    <div class="stage"><Board/></div>
    <div class="stack">
      if session.round.is_over() { <Ending/> }
      <Controls/>
    </div>
    <History/>
    <Toolbar/>
  </main>
}

// The page takes the color of whoever is to shoot, and at the end, of whoever won.
fn leading_team() -> Team {
  if session.game.outcome() is :won(team) { return team }
  if session.round.setup is :trick(_) { :red } else { session.game.turn }
}
