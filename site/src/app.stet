// Chooses a screen by the address's fragment, which works on any host and in any folder.
import icons { Icon }
import router
import ./header { Header }
import ./levels { Level }
import ./play { Play }
import ./progress

// This is chosen once, or solving the curtain would whisk it away.
var home = progress.next_unsolved() else Level.duck

live level = Level.all.first_where(level => "{level.number()}" == router.fragment()) else @home

view Page() {
  <Header current={@level}/>
  <LevelScreen key={@level} level={@level}/>
}

view LevelScreen(level: Level) {
  live recipe = level.recipe()
  live puzzle = @recipe.puzzle() else panic("each level's picture makes a puzzle")

  <Play
    recipe={@recipe}
    puzzle={@puzzle}
    begins_with_hint={level == :duck and not progress.is_solved(level)}
    on.solve={progress.record(level)}
  >
    if progress.next_unsolved(start: level.number()) is some(next) {
      <a class="button primary" href="#{next.number()}">
        "Next curtain"<Icon name={icons.arrow_right}/>
      </a>
    }
  </Play>
}
