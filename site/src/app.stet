import ./board/board { Board }
import ./ending { Ending }
import ./panel/controls { Controls }
import ./panel/history { History }
import ./panel/scoreboard { Scoreboard }
import ./panel/toolbar { Toolbar }
import ./session

view Page() {
  <main class="dark" data-team={session.game.turn.name}>
    <header><h1>"The Hole " <span>"Keeps Growing"</span></h1></header>
    <Scoreboard/>
    <div class="stage">
      <Board/>
      if session.round.is_over() { <Ending/> }
    </div>
    <Controls/>
    <History/>
    <Toolbar/>
  </main>
}
