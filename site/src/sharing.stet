// The half of the studio that shows a secret in disguise, and hands it on.
import browser
import icons { Icon }
import router
import worker
import widgets/toasts
import ./cloth { Column, rail_width }
import ./cuts { most_cuts }
import ./fairness { Fairness, Report }
import ./paint/frame { paint_preview }
import ./pleating { Pleat }
import ./puzzle { Puzzle }
import ./secret { Secret, most_title_bytes, seed_count }
import ./surface { Surface }

// A longer link gets a warning. An address is all ASCII, so its bytes are its characters.
const longest_safe_link = 2000

action copy_link(link: Text) {
  skip if running

  if await Clipboard.write(link) {
    toasts.show("Link copied. Send it to a friend.", kind: :success)
  } else {
    toasts.show("The link couldn't be copied. Press Try it, and copy the address.", kind: :error)
  }
}

// `secret` is only read. Changes to it are sent by `on.revise`. `design` is the same with no title.
pub view Sharing(secret: Secret, design: Secret, on.revise: Secret) {
  var shows_strips = false
  var shows_false_fit = false
  var report: Report? = none
  var page = Text(window.location.href.cut('#').0)
  live link = "{@page}#secret={secret.code()}"
  live puzzle = design.recipe().puzzle()
  live fairness = @report?.fairness_of(design) else Fairness.unknown
  live false_strips: List<Pleat> = if @shows_false_fit and @fairness is :unfair(wrong) {
    wrong.pleats
  } else {
    []
  }

  // The worker makes the puzzle again, since a busy one is too large to send without a pause.
  task check_fairness {
    restart on design

    @shows_false_fit = false
    asked = design
    @report = await worker.run(() => Report.on(asked)) else Report.on(asked)
  }

  <section>
    <header>
      <h2>"In disguise"</h2>
      <button
        class="ghost"
        disabled={@puzzle is none}
        on.click={on.revise(Secret { ..secret, seed: (secret.seed + 1) % seed_count })}
      >
        <Icon name={icons.shuffle}/>"New doodles"
      </button>
    </header>
    <Preview puzzle={@puzzle} shows_strips={@shows_strips} false_strips={@false_strips}/>
    <p class="summary" role="status">{summary(secret, @puzzle)}</p>
    <div class="fairness">
      <p role="status">
        if @puzzle is not none { {describe(@fairness)} }
      </p>
      if @fairness is :unfair(_) {
        <button aria-pressed={@shows_false_fit} on.click={@shows_false_fit = not @shows_false_fit}>
          <Icon name={icons.eye}/>"Show me"
        </button>
      }
    </div>
    <div class="settings">
      <label>
        "Pleats"
        <input
          type="range"
          min="1"
          max={most_cuts}
          disabled={not secret.hand_cuts.is_empty()}
          value={secret.pleat_count}
          on.input={on.revise(Secret { ..secret, pleat_count: value })}
        />
      </label>
      <label>
        <input type="checkbox" role="switch" checked={edit @shows_strips}/>"Mark the hidden strips"
      </label>
    </div>
    <label>
      "What is it?"
      <input
        maxlength="40"
        placeholder="Shown once it's solved"
        value={Text(secret.title)}
        on.input={on.revise(Secret { ..secret, title: value.first_bytes(most_title_bytes) })}
      />
    </label>
    <div class="buttons">
      <button
        class="primary"
        disabled={@puzzle is none}
        on.click={router.push("#secret={secret.code()}")}
      >
        <Icon name={icons.play}/>"Try it"
      </button>
      <button disabled={@puzzle is none} on.click={copy_link(@link)}>
        <Icon name={icons.link}/>"Copy a link"
      </button>
    </div>
    <p class="long-link" role="status">
      if @link.size > longest_safe_link {
        "This link is {@link.size} characters long. Some chat apps will cut it short, so send it by "
        "email."
      }
    </p>
  </section>
}

fn summary(secret: Secret, puzzle: Puzzle?) -> Text {
  if secret.drawing.marks.is_empty() { return "Your curtain will appear here as you draw." }
  solution = puzzle?.solution else return "Draw something wider, so that there are lines to match."
  count = solution.pleats.size
  hidden = solution.cloth_width - solution.width()
  shortfall = if secret.hand_cuts.is_empty() and count < secret.pleat_count {
    " A wider drawing would have room for more."
  } else {
    ""
  }

  "{count.with_noun("pleat hides", "pleats hide")} {hidden} of its {solution.cloth_width} columns.{shortfall}"
}

table describe(fairness: Fairness) -> Str {
  :unknown   => "Checking whether it's fair…"
  :fair      => "Fair: only the picture fits."
  :unfair(_) => "A wrong pleating fits too. Try Add cover, or other cuts."
}

// Until there's a puzzle, this shows plain cloth.
view Preview(puzzle: Puzzle?, shows_strips: Bool, false_strips: List<Pleat>) {
  live cloth = puzzle?.cloth else List.filled(rail_width, Column {})
  live strips: List<Pleat> = if shows_strips { puzzle?.solution.pleats else [] } else { [] }

  fn paint(canvas: HTMLCanvasElement) {
    var surface = Surface<(List<Column>, List<Pleat>, List<Pleat>)>()
    loop {
      _ = await Window.next_frame()
      if surface.is_stale(canvas, (@cloth, @strips, false_strips)) {
        paint_preview(canvas, @cloth, @strips, false_strips)
      }
    }
  }

  <div class="preview">
    <canvas role="img" aria-label="Your curtain" on.mount={await paint(element)}></canvas>
  </div>
}
