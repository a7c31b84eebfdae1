// The canvas that the game is played on.
import browser
import widgets/shortcuts
import ./aim
import ./cloth { Stroke }
import ./game { Game }
import ./grip { Hold }
import ./keys
import ./paint/frame { paint_frame }
import ./paint/room
import ./scene { Scene }
import ./surface { Surface }
import ./vector { Vector }

// A press that strays fewer pixels than this is a click.
const click_slop = 5.0

data Drag { pointer: Int, from: Vector, from_pixel: F64, has_moved: Bool = false }

pub view Stage(edit game: Game, picture: [Stroke]) {
  var drag: Drag? = none
  var hovered: Hold? = none
  var listener = shortcuts.Listener()

  // The keyboard's cursor is the crease that's hovered. An undo may have narrowed the curtain.
  live place = if @hovered is some(:crease(place)) {
    min(place, @game.pleating.width())
  } else {
    none
  }

  live target = Scene.of(@game, @place)

  fn point_under(event: PointerEvent) -> Vector {
    room.frame(F64(@game.pleating.width())).point_under(event)
  }

  fn press(event: PointerEvent) {
    if event.button != 0 or @drag is not none { return }
    point = point_under(event)
    @hovered = aim.grab_at(edit @game, point, event.touch)
    if @hovered is none { return }
    @drag = Drag { pointer: event.id, from: point, from_pixel: event.x }
  }

  fn move(event: PointerEvent) {
    begun = @drag else {
      @hovered = aim.hold_at(point_under(event), @game.pleating, event.touch)
      return
    }

    if begun.pointer != event.id { return }
    if not begun.has_moved and event.x.is_near(begun.from_pixel, click_slop) { return }
    @drag = Drag { ..begun, has_moved: true }
    hold = @game.grip?.hold else return
    @game.pull(aim.steps_for(point_under(event).x - begun.from.x, hold))
  }

  fn lift(event: PointerEvent) {
    ended = @drag else return
    if ended.pointer != event.id { return }
    if not ended.has_moved and @game.grip?.hold is some(:peg(pleat)) { @game.let_out(pleat) }
    @game.release()
    let_go()
  }

  fn press_key(event: KeyEvent) {
    key = @listener.press(event, keys.cloth_keys) else return
    if @drag is not none and key != :cancel { return }
    if event.repeat and key == :pinch { return }
    from = @place else @game.pleating.width() / 2
    @hovered = :crease(keys.press_key(edit @game, key, from))
  }

  fn let_go() {
    @game.cancel()
    @drag = none
    @hovered = none
  }

  fn animate(canvas: HTMLCanvasElement) {
    var scene = copy @target, surface = Surface<Scene>(), last_frame = await Window.next_frame()
    loop {
      now = await Window.next_frame()
      if Window.matches_media("(prefers-reduced-motion: reduce)") {
        scene = copy @target
      } else {
        scene.advance(@target, (now - last_frame) / 1000.0)
      }

      if surface.is_stale(canvas, scene) { paint_frame(canvas, @game.puzzle, picture, scene) }
      last_frame = now
    }
  }

  <canvas
    class="stage"
    class.on-crease={@hovered is some(:crease(_))}
    class.on-peg={@hovered is some(:peg(_))}
    role="application"
    tabindex="0"
    autofocus
    aria-label="The curtain"
    on.pointerdown={press(event)}
    on.pointermove={move(event)}
    on.pointerup={lift(event)}
    on.pointercancel={if @drag?.pointer == event.id { let_go() }}
    on.pointerleave={if @drag is none { @hovered = none }}
    on.keydown={press_key(event)}
    on.keyup.tab={@hovered = :crease(@game.pleating.width() / 2)}
    on.blur={let_go()}
    on.mount={await animate(element)}
  ></canvas>
}
