import ./board/board { Board }
import ./panel/controls { Controls }
import ./session

view Page() {
  <main class="dark" data-team={session.game.turn.name}>
    <header><h1>"The Hole " <span>"Keeps Growing"</span></h1></header>
    <div class="stage"><Board/></div>
    <Controls/>
  </main>
}
