import ./cloth { Point }
import ./sketch { Pattern, Settings }

type Step = draw | erase | drop | cut | let_page_cut | flip | clear | undo | redo | reload

fn Sketch.take_step(edit self, step: Step, y: Int) {
  match step {
    :draw | :erase | :drop => {
      @begin(if step == :erase { :erase } else { :draw(:line, :navy) }, Point { x: 50, y }.vector())
      @move_to(Point { x: 900, y: 500 }.vector())
      if step == :drop { @cancel() } else { @finish() }
    }
    :cut => _ = @recut(:add(y % 10), Settings { pleat_count: 1, seed: 0 })
    :let_page_cut => @let_page_cut()
    :flip => _ = @flip()
    :clear => @clear()
    :undo => @undo()
    :redo => @redo()
    :reload => self = reloaded(self)
  }
}

fn reloaded(sketch: Sketch) -> Sketch {
  saved = Draft.of(Secret { title: "Kept" }, sketch).text()
  draft = Draft.from_text(saved) else panic("what was saved can't be read")
  expect draft.shown()
    == Secret { title: "Kept", drawing: sketch.drawing(), hand_cuts: sketch.hand_cuts() }
  draft.sketch()
}

test "until something is drawn, Undo brings back what was cleared, even after a reload" (
  steps: List<Step>,
) {
  var sketch = Sketch(Drawing.blank()), cleared: Pattern? = none
  for y, step in steps {
    before = copy sketch.pattern()
    sketch.take_step(step, y)
    if step == :clear and not before.drawing.marks.is_empty() { cleared = before }
    if step == :draw or (step is :undo | :redo and sketch.pattern() != before) { cleared = none }

    var after_reload = reloaded(sketch), here = copy sketch
    expect after_reload.pattern() == sketch.pattern()
    if cleared is not none { expect after_reload.can_undo() }

    // Whatever Undo brings back after a reload, it would have brought back before.
    if after_reload.can_undo() {
      after_reload.undo()
      here.undo()
      expect after_reload.pattern() == here.pattern() and not after_reload.can_undo()
      if cleared is some(pattern) { expect here.pattern() == pattern }
    }
  }
}

test "a Clear that's redone, or come back to by Undo, outlasts a reload too" {
  steps: List<Step> = each([:undo, :redo], [:draw, :undo], [:reload, :undo, :redo], [:clear])
  var sketch = Sketch(Drawing.blank())
  for y, step in [Step.draw, :draw, :clear][..] + steps + [:reload, :undo] {
    sketch.take_step(step, y)
  }

  expect sketch.drawing().marks.size == 2
}

// If this changes, the drawings that people have saved won't open.
test "a draft keeps its form" {
  (prefix, is_cleared) = each(("", false), ("cleared:", true))
  text = "{prefix}ABAEAAAAAAABAAAEAAACEsJYlMJY"
  draft = Draft.from_text(text) else panic("it can't be read")
  expect draft.is_cleared == is_cleared and draft.secret.drawing.marks.size == 1
  expect draft.text() == text
}
