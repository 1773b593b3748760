import ./drawing/scene { Scene }
import ./game { Game }
import ./lunches { menu }

var current = Game(menu[0])

view Page() {
  <main class="dark">
    <h1>"Unwinding the Lunch Line"</h1>
    <svg viewBox="-6720 -1080 13440 9300" role="img" aria-label="The dining room">
      <Scene shown={@current}/>
    </svg>
  </main>
}
