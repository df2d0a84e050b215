import ./ballroom { Ballroom }

view Page() {
  <main class="game dark">
    <div class="stage"><Ballroom/></div>
  </main>
}
