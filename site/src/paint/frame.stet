// Paints a whole frame of the game, from the back to the front.
import browser
import ../cloth { Column, Stroke, column_width }
import ../drape { Drape }
import ../pleating { Pleat, Pleating }
import ../puzzle { Puzzle }
import ../scene { Scene }
import ../seam { Seam }
import ./chalk
import ./curtain
import ./folds
import ./pen { Pen, fresh_pen }
import ./room
import ./shower

pub fn paint_frame(canvas: HTMLCanvasElement, puzzle: Puzzle, picture: [Stroke], scene: Scene) {
  pen = fresh_pen(canvas, room.frame(scene.span)) else return
  paint_dry_curtain(pen, puzzle.cloth, scene.drape)
  if scene.shower > 0.0 { shower.soak(pen, picture, scene.drape, scene.shower) }
  folds.shade_closing_columns(pen, scene.drape)
  room.paint_rail(pen)
  curtain.paint_rings(pen, scene.drape)
  if scene.place is some(place) {
    folds.paint_cursor(pen, scene.drape.left + F64(place * column_width))
  }

  if scene.hint is some(hint) { chalk.paint_hint(pen, hint, scene.drape) }
  paint_pleats(pen, puzzle, scene)
  if 0.0 < scene.shower < 1.0 { shower.paint_spray(pen, scene.shower) }
}

// A flat curtain, as the studio shows it, with the hidden strips or a false fit's marked.
pub fn paint_preview(
  canvas: HTMLCanvasElement,
  cloth: [Column],
  strips: [Pleat],
  false_strips: [Pleat],
) {
  pen = fresh_pen(canvas, room.frame(F64(cloth.size))) else return
  drape = Drape.of(Pleating.flat(cloth.size))
  paint_dry_curtain(pen, cloth, drape)
  room.paint_rail(pen)
  curtain.paint_rings(pen, drape)
  for pleat in strips { chalk.mark_strip(pen, pleat, drape) }
  for pleat in false_strips { chalk.mark_false_strip(pen, pleat, drape) }
}

fn paint_dry_curtain(pen: Pen, cloth: [Column], drape: Drape) {
  room.paint_room(pen)
  curtain.paint_cloth(pen, drape)
  curtain.paint_print(pen, cloth, drape)
}

fn paint_pleats(pen: Pen, puzzle: Puzzle, scene: Scene) {
  drape = scene.drape
  for pleat in scene.pleats {
    seam = Seam.across(pleat, puzzle.cloth)

    // The folds fade as the water presses them flat.
    pen.global_alpha = 1.0 - 0.7 * scene.shower
    folds.paint_fold(pen, drape.crease_x(pleat.end()), drape)
    pen.global_alpha = 1.0
    if scene.held == pleat or not seam.is_whole() {
      folds.mark_seam(pen, seam, drape.crease_x(pleat.start), drape.crease_x(pleat.end()))
    }

    folds.paint_peg(pen, pleat, drape.fold_x(pleat), seam.is_whole())
  }
}
