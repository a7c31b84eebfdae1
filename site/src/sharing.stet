// The half of the studio that shows a secret in disguise, and hands it on.
import browser
import icons { Icon }
import router
import widgets/toasts
import ./paint/frame { paint_preview }
import ./puzzle { Puzzle }
import ./secret { Secret, Title, most_title_bytes, seed_count }
import ./surface { Surface }

action copy_link(code: Text) {
  skip if running

  (page, _) = window.location.href.cut('#')
  if await Clipboard.write("{page}#secret={code}") {
    toasts.show("Link copied. Send it to a friend.", kind: :success)
  } else {
    toasts.show("The link couldn't be copied. Press Try it, and copy the address.", kind: :error)
  }
}

// `secret` is only read. Changes to it are sent by `on.revise`.
pub view Sharing(secret: Secret, on.revise: Secret) {
  var shows_strips = false

  // Typing a title mustn't remake the puzzle at each key.
  live design = Secret { ..secret, title: "" }
  live puzzle = @design.recipe().puzzle()

  <section>
    <header>
      <h2>"In disguise"</h2>
      <button
        class="ghost"
        disabled={@puzzle is none}
        on.click={on.revise(Secret { ..secret, seed: (secret.seed + 1) % seed_count })}
      >
        <Icon name={icons.shuffle}/>"New doodles"
      </button>
    </header>
    <div class="preview">
      if @puzzle is some(puzzle) { <Preview puzzle={puzzle} shows_strips={@shows_strips}/> }
    </div>
    <p class="summary" role="status">{summary(secret, @puzzle)}</p>
    <div class="settings">
      <label>
        "Pleats"
        <input
          type="range"
          min="1"
          max="6"
          value={secret.pleat_count}
          on.input={on.revise(Secret { ..secret, pleat_count: value })}
        />
      </label>
      <label>
        <input type="checkbox" role="switch" checked={edit @shows_strips}/>"Mark the hidden strips"
      </label>
    </div>
    <label>
      "What is it?"
      <input
        maxlength="40"
        placeholder="Shown once it's solved"
        value={Text(secret.title)}
        on.input={on.revise(Secret { ..secret, title: value.first_bytes(most_title_bytes) })}
      />
    </label>
    <div class="buttons">
      <button
        class="primary"
        disabled={@puzzle is none}
        on.click={router.push("#secret={secret.code()}")}
      >
        <Icon name={icons.play}/>"Try it"
      </button>
      <button disabled={@puzzle is none} on.click={copy_link(secret.code())}>
        <Icon name={icons.link}/>"Copy a link"
      </button>
    </div>
  </section>
}

fn summary(secret: Secret, puzzle: Puzzle?) -> Text {
  if secret.drawing.marks.is_empty() { return "Your curtain will appear here as you draw." }
  solution = puzzle?.solution else return "Draw something wider, so that there are lines to match."
  count = solution.pleats.size
  hidden = solution.cloth_width - solution.width()
  shortfall = if count < secret.pleat_count {
    " A wider drawing would have room for more."
  } else {
    ""
  }

  "{count.with_noun("pleat hides", "pleats hide")} {hidden} of its {solution.cloth_width} columns.{shortfall}"
}

view Preview(puzzle: Puzzle, shows_strips: Bool) {
  fn paint(canvas: HTMLCanvasElement) {
    var surface = Surface<(Puzzle, Bool)>()
    loop {
      _ = await Window.next_frame()
      if surface.is_stale(canvas, (puzzle, shows_strips)) {
        paint_preview(canvas, puzzle, shows_strips)
      }
    }
  }

  <canvas role="img" aria-label="Your curtain" on.mount={await paint(element)}></canvas>
}
