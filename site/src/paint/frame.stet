// Paints a whole frame of the game, from the back to the front.
import browser
import ../drape { column_width }
import ../puzzle { Puzzle }
import ../scene { Scene }
import ../seam { Seam }
import ./curtain
import ./folds
import ./pen { Pen, fresh_pen }
import ./room

pub fn paint_frame(canvas: HTMLCanvasElement, puzzle: Puzzle, scene: Scene) {
  pen = fresh_pen(canvas, room.frame(scene.span)) else return
  room.paint_room(pen)
  curtain.paint_cloth(pen, scene.drape)
  curtain.paint_print(pen, puzzle.cloth, scene.drape)
  folds.shade_closing_columns(pen, scene.drape)
  room.paint_rail(pen)
  curtain.paint_rings(pen, scene.drape)
  if scene.place is some(place) {
    folds.paint_cursor(pen, scene.drape.left + F64(place) * column_width)
  }

  paint_pleats(pen, puzzle, scene)
}

fn paint_pleats(pen: Pen, puzzle: Puzzle, scene: Scene) {
  drape = scene.drape
  for pleat in scene.pleats {
    seam = Seam.across(pleat, puzzle.cloth)
    folds.paint_fold(pen, drape.crease_x(pleat.end()), drape)
    if scene.held == pleat or not seam.is_whole() {
      folds.mark_seam(pen, seam, drape.crease_x(pleat.start), drape.crease_x(pleat.end()))
    }

    folds.paint_peg(pen, pleat, drape.fold_x(pleat), seam.is_whole())
  }
}
