import icons { Icon }
import router
import widgets/toasts
import widgets/tooltips
import ./header { Layout }
import ./levels { Level }
import ./play { Play }
import ./progress
import ./screen { Screen }
import ./secret { Secret }
import ./studio { Studio }

// This is chosen once, or solving the curtain would whisk it away.
var home = progress.next_unsolved() else Level.duck

live screen = Screen.from_fragment(router.fragment()) else :level(@home)

view Page() {
  match @screen {
    :level(level) => <LevelScreen key={level} level={level}/>
    :studio => <Studio/>
    :shared(code) => <SharedScreen key={code} code={code}/>
  }
  <toasts.ToastList/>
  <tooltips.Tooltips/>
}

view LevelScreen(level: Level) {
  live recipe = level.recipe()
  live puzzle = @recipe.puzzle() else panic("each level's picture makes a puzzle")

  <Play
    curtain={:level(level)}
    recipe={@recipe}
    puzzle={@puzzle}
    begins_with_hint={level == :duck and not progress.is_solved(level)}
    on.solve={progress.record(level, value)}
  >
    if progress.next_unsolved(start: level.number()) is some(next) {
      <a class="button primary" href="#{next.number()}">
        "Next curtain"<Icon name={icons.arrow_right}/>
      </a>
    } else {
      <a class="button primary" href="#draw"><Icon name={icons.pencil}/>"Hide your own"</a>
    }
  </Play>
}

view SharedScreen(code: Str) {
  live recipe = Secret.from_code(code)?.recipe()
  live puzzle = @recipe?.puzzle()

  if @recipe is some(recipe) and @puzzle is some(puzzle) {
    <Play curtain={:link(code)} recipe={recipe} puzzle={puzzle}>
      <a class="button primary" href="#draw"><Icon name={icons.pencil}/>"Hide your own"</a>
    </Play>
  } else {
    <Layout screen={:shared(code)}>
      <main class="torn">
        <h2>"This curtain is torn"</h2>
        <p>
          "Part of its link may have been lost on the way. Ask for it again, and copy all of it."
        </p>
        <a class="button primary" href="#1">"Play another curtain"</a>
      </main>
    </Layout>
  }
}
