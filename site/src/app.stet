// Soap Words in Milk: drop words into a dish, and herd the letters that flee from them.
import ./views/board { Board }
import ./views/panel { Panel }

view Page() {
  <main>
    <div class="table">
      <header>
        <h1>"Soap Words " <em>"in"</em> " Milk"</h1>
        <p>
          "Drop a word in the dish. Only the letters it contains will flee, once for each time they appear."
        </p>
      </header>
      <Board/>
      <Panel/>
    </div>
  </main>
}
