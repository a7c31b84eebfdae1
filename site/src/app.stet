import ./levels { Level }
import ./play { Play }

view Page() {
  live recipe = Level.duck.recipe()

  <div class="app light">
    <header class="top"><h1>"Pleat the Shower Curtain"</h1></header>
    if @recipe.puzzle() is some(puzzle) { <Play recipe={@recipe} puzzle={puzzle}/> }
  </div>
}
