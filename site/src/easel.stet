// The canvas that a secret is drawn on, and its tools.
import browser
import icons { Icon }
import ./cloth { Ink, Stroke }
import ./drawing { Shape }
import ./paint/pen { fresh_pen }
import ./paint/picture { paint_wet_picture, picture_frame }
import ./sketch { Sketch, Tool }
import ./surface { Surface }

// Choosing a stamp also picks the ink that suits it.
table Brush | label: Str | icon: icons.Drawing | shape: Shape?  | ink: Ink? {
  pen       | "Pen"      | icons.pencil        | some(:line)    | none
  bubble    | "Bubble"   | icons.bubbles       | some(:bubble)  | some(:sky)
  seaweed   | "Seaweed"  | icons.sprout        | some(:seaweed) | some(:kelp)
  fish      | "Fish"     | icons.fish          | some(:fish)    | some(:gold)
  eraser    | "Eraser"   | icons.eraser        | none           | none
}

pub view Easel(edit sketch: Sketch) {
  var brush = Brush.pen
  var ink = Ink.navy
  var pointer: Int? = none
  live picture = @sketch.shown().picture()

  fn choose_brush(choice: Brush) {
    @brush = choice
    @ink = choice.ink else @ink
  }

  fn choose_ink(choice: Ink) {
    @ink = choice
    if @brush == :eraser { @brush = :pen }
  }

  fn press(event: PointerEvent) {
    if event.button != 0 or @pointer is not none { return }
    @pointer = event.id
    tool: Tool = if @brush.shape is some(shape) { :draw(shape, @ink) } else { :erase }
    @sketch.begin(tool, picture_frame.point_under(event))
  }

  fn lift(event: PointerEvent, is_finished: Bool) {
    if @pointer != event.id { return }
    @pointer = none
    if is_finished { @sketch.finish() } else { @sketch.cancel() }
  }

  fn paint(canvas: HTMLCanvasElement) {
    var surface = Surface<List<Stroke>>()
    loop {
      _ = await Window.next_frame()
      if not surface.is_stale(canvas, @picture) { continue }
      paint_wet_picture(fresh_pen(canvas, picture_frame) else continue, @picture)
    }
  }

  <div class="tools">
    <div class="segmented" role="group" aria-label="Tool">
      for choice in Brush.all {
        <button
          aria-label={choice.label}
          data-tip={choice.label}
          aria-pressed={@brush == choice}
          on.click={choose_brush(choice)}
        >
          <Icon name={choice.icon}/>
        </button>
      }
    </div>
    <div class="inks" role="group" aria-label="Ink">
      for choice in Ink.all {
        <button
          class="plain ink"
          style.background-color={choice.color}
          aria-label={choice.label}
          aria-pressed={@ink == choice}
          on.click={choose_ink(choice)}
        ></button>
      }
    </div>
  </div>
  <div class="cloth">
    <canvas
      class="easel"
      role="img"
      aria-label="Your drawing, with {@sketch.drawing.marks.size.with_noun("mark", "marks")}"
      on.pointerdown={press(event)}
      on.pointermove={if @pointer == event.id { @sketch.move_to(picture_frame.point_under(event)) }}
      on.pointerup={lift(event, true)}
      on.pointercancel={lift(event, false)}
      on.mount={await paint(element)}
    ></canvas>
    if @picture.is_empty() { <p>"Draw something big and bold here"</p> }
  </div>
}
