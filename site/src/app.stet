// Soap Words in Milk: drop words into a dish, and herd the letters that flee from them.
import ./session
import ./views/board { Board }

view Page() {
  <main>
    <Board/>
    <section class="panel">
      <h1>"Soap Words in Milk"</h1>
      <label>"Soap word" <input value={session.typed} on.input={session.set_typed(value)}/></label>
    </section>
  </main>
}
