// What the page says about a game.
import ./game { Game }
import ./grip { Attempt, Grip }
import ./puzzle { Puzzle }
import ./seam { Seam }

pub fn status(game: Game, title: Str) -> Text {
  if game.grip is not none { return describe_attempt(game.attempt(), game.puzzle) }
  match game.hint {
    some(:pinch(_)) if game.pleating.pleats.is_empty() => return "A picture is hiding here. Drag from one dashed crease to the other, and watch the lines meet."
    some(:pinch(_)) => return "Drag from one dashed crease to the other, and watch the lines meet."
    some(:let_out(_)) =>
      return "The ringed pleat isn't right. Slide it, or click its peg to let it out."
    none => {}
  }

  match game.verdict() {
    :too_wide(_) if game.pleating.pleats.is_empty() => "{game.puzzle.solution.pleats.size.with_noun("pleat", "pleats")} will show the picture. Drag sideways from one crease to another to pinch one."
    :too_wide(extra) =>
      "{extra} columns too wide. Drag a peg to slide its pleat, or click it to let the pleat out."
    :too_narrow(gap) =>
      "{gap} columns too narrow, so the floor will get wet. Click a peg to let its pleat out."
    :wrong_picture =>
      "It fits the rail, but that isn't the picture. Look for lines that don't meet."
    :solved => "{title}!"
  }
}

fn describe_attempt(attempt: Attempt, puzzle: Puzzle) -> Text {
  warning = match attempt.obstacle {
    some(:edge) => " That's the edge of the cloth."
    some(:another_pleat) => " Another pleat has the cloth beyond."
    none => ""
  }

  pleat = attempt.pleat else return "Pull left or right.{warning}"
  seam = Seam.across(pleat, puzzle.cloth)
  "{pleat.depth} deep, hiding {pleat.width()} columns: {seam.summary()}.{warning}"
}
