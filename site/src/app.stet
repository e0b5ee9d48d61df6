import ./board { Board }

view Page() {
  <main class="game">
    <header><h1>"The Ever Roomier Paddies"</h1></header>
    <div class="stage"><Board/></div>
  </main>
}
