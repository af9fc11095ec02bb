import ./board/board { Board }

view Page() {
  <main class="dark">
    <header><h1>"The Hole " <span>"Keeps Growing"</span></h1></header>
    <div class="stage"><Board/></div>
  </main>
}
