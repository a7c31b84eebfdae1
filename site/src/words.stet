// What the page says about a game.
import ./fairness { is_false_fit }
import ./game { Game }
import ./grip { Attempt }
import ./puzzle { Puzzle, showing }
import ./seam { Seam }

const follow_the_chalk = "Drag from one dashed crease to the other, and watch the lines meet."

pub fn status(game: Game, title: Str) -> Text {
  if game.grip is not none { return describe_attempt(game.attempt(), game.puzzle) }
  if game.pleating.pleats.is_empty() { return invitation(game) }
  match game.hint {
    some(:pinch(_)) => follow_the_chalk
    some(:let_out(_)) => "The ringed pleat isn't right. Slide it, or click its peg to let it out."
    none => describe_verdict(game, title)
  }
}

// Until a curtain is won, what's said of it is the same whatever it's called.
pub proof fn name_is_kept_back(game: Game, title: Str, other_title: Str) {
  require showing(game.puzzle.cloth, game.pleating) != game.puzzle.secret or game.grip is not none

  claim status(game, title) == status(game, other_title)
}

pub proof fn name_is_told(game: Game, title: Str) {
  require showing(game.puzzle.cloth, game.pleating) == game.puzzle.secret and game.grip is none
  require not game.pleating.pleats.is_empty()

  claim status(game, title).starts_with(title)
}

// What the studio looks for is just what the game would say this of. A name could say anything.
pub proof fn false_fits_are_told(game: Game, title: Str) {
  require game.grip is none and game.hint is none and game.verdict() != :solved
  require game.puzzle.cloth.size > game.puzzle.secret.size

  claim is_false_fit(game.puzzle, game.pleating)
    == (status(game, title)
      == "It fits, and every line meets, but a pleat is hiding part of the picture.")
}

fn invitation(game: Game) -> Text {
  if game.hint is not none { return "A picture is hiding here. {follow_the_chalk}" }
  pleats = game.puzzle.solution.pleats.size.with_noun("pleat", "pleats")
  "{pleats} will show the picture. Drag sideways from one crease to another to pinch one."
}

fn describe_verdict(game: Game, title: Str) -> Text {
  is_tidy = game.pleating.pleats.all(pleat => Seam.across(pleat, game.puzzle.cloth).is_whole())
  match game.verdict() {
    :too_wide(extra) =>
      "{extra} columns too wide. Drag a peg to slide its pleat, or click it to let the pleat out."
    :too_narrow(gap) =>
      "{gap} columns too narrow, so the floor will get wet. Click a peg to let its pleat out."
    :wrong_picture if is_tidy =>
      "It fits, and every line meets, but a pleat is hiding part of the picture."
    :wrong_picture =>
      "It fits the rail, but that isn't the picture. Look for lines that don't meet."
    :solved if [".", "!", "?"].any(mark => title.ends_with(mark)) => title
    :solved => "{title}!"
  }
}

fn describe_attempt(attempt: Attempt, puzzle: Puzzle) -> Text {
  warning = match attempt.obstacle {
    some(:edge) => " That's the edge of the cloth."
    some(:another_pleat) => " Another pleat has the cloth beyond."
    none => ""
  }

  pleat = attempt.pleat else return "Pull left or right.{warning}"
  seam = Seam.across(pleat, puzzle.cloth)
  "{pleat.depth} deep, hiding {pleat.width()} columns: {seam.summary()}.{warning}"
}
