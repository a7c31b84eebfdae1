import browser
import ./drape { Drape }
import ./levels { Level }
import ./paint/curtain
import ./paint/pen { fresh_pen }
import ./paint/room
import ./pleating { Pleating }

fn paint(canvas: HTMLCanvasElement) {
  puzzle = Level.duck.recipe().puzzle() else return
  drape = Drape.of(Pleating.flat(puzzle.cloth.size))
  pen = fresh_pen(canvas, room.frame(puzzle.cloth.size)) else return
  room.paint_room(pen)
  curtain.paint_cloth(pen, drape)
  curtain.paint_print(pen, puzzle.cloth, drape)
  room.paint_rail(pen)
  curtain.paint_rings(pen, drape)
}

view Page() {
  <main>
    <canvas class="stage" role="img" aria-label="The curtain" on.mount={paint(element)}></canvas>
  </main>
}
