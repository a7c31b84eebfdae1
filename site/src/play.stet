// The screen on which a curtain is pleated.
import icons { Icon }
import widgets/shortcuts { Command }
import ./game { Game }
import ./header { Layout }
import ./kept { Curtain }
import ./puzzle { Puzzle }
import ./recipe { Recipe }
import ./stage { Stage }
import ./words

pub type Action = undo | hint

pub const game_keys: List<Command<Action>> = [
  Command { id: :undo, label: "Undo", keys: "mod+z" },
  Command { id: :hint, label: "Hint", keys: "h" },
]

// Give this a new key for each puzzle, since it keeps the one that it began with.
// `children` say where to go next, and show once it's solved.
pub view Play(
  curtain: Curtain,
  recipe: Recipe,
  puzzle: Puzzle,
  begins_with_hint: Bool = false,
  on.solve: Game,
  children: view(),
) {
  var game = Game(puzzle, kept: kept.pleats_of(curtain), begins_with_hint: begins_with_hint)
  var last_kept = @game.pleating
  var listener = shortcuts.Listener()
  live is_solved = @game.is_won()
  live width = @game.attempt().pleating.width()

  // Opening a curtain isn't a change, so it can't write over a move that another tab has made.
  task keep_pleats {
    restart on @game.pleating

    if @game.pleating == @last_kept { return }
    @last_kept = @game.pleating
    kept.keep(curtain, @game.pleating.pleats)
  }

  task report_win {
    run while @is_solved

    on.solve(@game)
  }

  fn press_key(event: KeyEvent) {
    match @listener.press(event, game_keys) {
      some(:undo) => @game.undo()
      some(:hint) => @game.ask_for_hint()
      none => {}
    }
  }

  <Layout screen={curtain.screen()} on.keydown={press_key(event)}>
    <main class="play">
      <Stage game={edit @game} picture={recipe.picture}/>
      <p class="turn-tip">"Turn your phone sideways for a closer look."</p>
      <footer class="bar">
        <dl class="widths" class.fits={@width == puzzle.rail_width()}>
          <div><dt>"Curtain"</dt><dd>"{@width}"</dd></div>
          <div><dt>"Rail"</dt><dd>"{puzzle.rail_width()}"</dd></div>
        </dl>
        <p role="status" class.solved={@is_solved}>{words.status(@game, recipe.title)}</p>
        <div class="buttons">
          if not @is_solved {
            <button on.click={@game.ask_for_hint()}><Icon name={icons.lightbulb}/>"Hint"</button>
          }
          <button disabled={not @game.can_undo()} on.click={@game.undo()}>
            <Icon name={icons.undo_2}/>"Undo"
          </button>
          <button disabled={@game.pleating.pleats.is_empty()} on.click={@game.let_all_out()}>
            <Icon name={icons.unfold_horizontal}/>"Shake out"
          </button>
          if @is_solved { children() }
        </div>
      </footer>
    </main>
  </Layout>
}
