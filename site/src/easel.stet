// The canvas that a secret is drawn on, and its tools.
import browser
import icons { Icon }
import widgets/shortcuts { Command }
import ./cloth { Ink, Stroke, column_width, rail_width }
import ./cuts { Change, Cut }
import ./drawing { Shape }
import ./gesture { Tool }
import ./paint/pen { fresh_pen }
import ./paint/picture { paint_wet_picture, picture_frame }
import ./sketch { Sketch }
import ./surface { Surface }
import ./tailoring { CutLines }
import ./vector { Vector }

// Choosing a stamp also picks the ink that suits it.
table Brush | label: Str | icon: icons.Drawing | shape: Shape?  | ink: Ink? {
  pen       | "Pen"      | icons.pencil        | some(:line)    | none
  bubble    | "Bubble"   | icons.bubbles       | some(:bubble)  | some(:sky)
  seaweed   | "Seaweed"  | icons.sprout        | some(:seaweed) | some(:kelp)
  fish      | "Fish"     | icons.fish          | some(:fish)    | some(:gold)
  eraser    | "Eraser"   | icons.eraser        | none           | none
  scissors  | "Scissors" | icons.scissors      | none           | none
}

// An arrow key moves the cursor this many threads.
const key_step = 50.0

pub type EaselKey = step(Vector) | press | cancel

pub const easel_keys: List<Command<EaselKey>> = [
  Command { id: :step(Vector { x: -key_step }), label: "Move left", keys: "left" },
  Command { id: :step(Vector { x: key_step }), label: "Move right", keys: "right" },
  Command { id: :step(Vector { y: -key_step }), label: "Move up", keys: "up" },
  Command { id: :step(Vector { y: key_step }), label: "Move down", keys: "down" },
  Command { id: :press, label: "Put the tool down, or lift it", keys: "space" },
  Command { id: :cancel, label: "Drop an unfinished mark", keys: "escape" },
]

pub type ScissorsKey = step(Int) | snip | deepen(Int) | cancel

pub const scissors_keys: List<Command<ScissorsKey>> = [
  Command { id: :step(-1), label: "Go to the crease on the left", keys: "left" },
  Command { id: :step(1), label: "Go to the crease on the right", keys: "right" },
  Command { id: :snip, label: "Add a cut, or remove it", keys: "space" },
  Command { id: :deepen(1), label: "Make the cut deeper", keys: "up" },
  Command { id: :deepen(-1), label: "Make the cut shallower", keys: "down" },
  Command { id: :cancel, label: "Drop an unfinished cut", keys: "escape" },
]

// The cloth's two edges aren't creases that can be cut.
fn nearest_crease(x: F64) -> Int {
  (x / F64(column_width)).round().to_int_clamped(1, rail_width - 1)
}

// `cuts` are the curtain's, whether the page or the maker made them.
pub view Easel(edit sketch: Sketch, cuts: [Cut], on.recut: Change) {
  var brush = Brush.pen
  var ink = Ink.navy
  var pointer: Int? = none
  var cursor = picture_frame.center
  var aim = rail_width / 2
  var listener = shortcuts.Listener()
  live tool: Tool = if @brush.shape is some(shape) { :draw(shape, @ink) } else { :erase }
  live is_cutting = @brush == :scissors
  live picture = @sketch.shown().picture()

  fn choose_brush(choice: Brush) {
    // One finger can choose a brush while another is still down, and that mustn't make a cut.
    if @is_cutting != (choice == :scissors) {
      @sketch.finish()
      @pointer = none
    }

    @brush = choice
    @ink = choice.ink else @ink
  }

  fn choose_ink(choice: Ink) {
    @ink = choice
    if @brush.shape is none { @brush = :pen }
  }

  fn press(event: PointerEvent) {
    if event.button != 0 or @pointer is not none { return }
    finish_keyed_mark()
    @pointer = event.id
    if @is_cutting { move(event) } else { @sketch.begin(@tool, picture_frame.point_under(event)) }
  }

  // The scissors only cut when they're lifted, so that a finger can slide to the right crease.
  fn move(event: PointerEvent) {
    point = picture_frame.point_under(event)
    if @pointer == event.id { @sketch.move_to(point) }
    if @is_cutting and (@pointer else event.id) == event.id { @aim = nearest_crease(point.x) }
  }

  fn lift(event: PointerEvent, is_finished: Bool) {
    if @pointer != event.id { return }
    @pointer = none
    if not is_finished { return @sketch.cancel() }
    if @is_cutting { snip() } else { @sketch.finish() }
  }

  fn snip() {
    on.recut(if cuts.any(cut => cut.crease == @aim) { :remove(@aim) } else { :add(@aim) })
  }

  fn press_scissors_key(event: KeyEvent) {
    match @listener.press(event, scissors_keys) else return {
      :step(way) => @aim = (@aim + way).clamp(1, rail_width - 1)
      :cancel => @pointer = none
      :snip | :deepen(_) if event.repeat => {}
      :snip => snip()
      :deepen(more) => if cuts.first_where(cut => cut.crease == @aim) is some(cut) {
        on.recut(:set_depth(cut.crease, cut.depth + more))
      }
    }
  }

  fn press_key(event: KeyEvent) {
    key = @listener.press(event, easel_keys) else return
    if @pointer is not none and key != :cancel { return }
    match key {
      :step(way) => {
        (to, size) = (@cursor + way, picture_frame.size)
        @cursor = Vector { x: to.x.clamp(0.0, size.x), y: to.y.clamp(0.0, size.y) }
        @sketch.move_to(@cursor)
      }
      :press if event.repeat => {}
      :press if @sketch.is_dragging() => @sketch.finish()
      :press => @sketch.begin(@tool, @cursor)
      :cancel => @sketch.cancel()
    }
  }

  // A line takes many keys to draw, so it's kept if someone moves on without lifting the pen.
  fn finish_keyed_mark() {
    if @pointer is none { @sketch.finish() }
  }

  fn paint(canvas: HTMLCanvasElement) {
    var surface = Surface<List<Stroke>>()
    loop {
      _ = await Window.next_frame()
      if not surface.is_stale(canvas, @picture) { continue }
      paint_wet_picture(fresh_pen(canvas, picture_frame) else continue, @picture)
    }
  }

  <div class="tools">
    <div class="segmented" role="group" aria-label="Tool">
      for choice in Brush.all {
        <button
          aria-label={choice.label}
          data-tip={choice.label}
          aria-pressed={@brush == choice}
          on.click={choose_brush(choice)}
        >
          <Icon name={choice.icon}/>
        </button>
      }
    </div>
    <div class="inks" role="group" aria-label="Ink">
      for choice in Ink.all {
        <button
          class="plain ink"
          style.background-color={choice.color}
          aria-label={choice.label}
          aria-pressed={@ink == choice}
          on.click={choose_ink(choice)}
        ></button>
      }
    </div>
  </div>
  <div class="cloth" class.cutting={@is_cutting}>
    <canvas
      class="easel"
      role="application"
      tabindex="0"
      aria-label="Your drawing, with {@sketch.drawing().marks.size.with_noun("mark", "marks")}"
      on.pointerdown={press(event)}
      on.pointermove={move(event)}
      on.pointerup={lift(event, true)}
      on.pointercancel={lift(event, false)}
      on.keydown={if @is_cutting { press_scissors_key(event) } else { press_key(event) }}
      on.blur={finish_keyed_mark()}
      on.mount={await paint(element)}
    ></canvas>
    <div
      class="cursor"
      style.left="{100.0 * @cursor.x / picture_frame.size.x}%"
      style.top="{100.0 * @cursor.y / picture_frame.size.y}%"
    ></div>
    <CutLines cuts={cuts} aim={if @is_cutting { @aim } else { none }}/>
    if @picture.is_empty() { <p>"Draw something big and bold here"</p> }
  </div>
  if @is_cutting {
    <p class="muted">
      <span class="aimed" role="status">"At crease {@aim}."</span>
      " Press a crease to cut it, or a cut to remove it."
    </p>
  }
}
