import ./days { deal }
import ./views/street { LineRow }

var game = deal(1)

view Page() {
  <div class="page light">
    <h1>"Five Lines at Once"</h1>
    <main class="street">
      for line in @game.lines key line.counter { <LineRow line={line}/> }
    </main>
  </div>
}
