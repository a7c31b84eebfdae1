// What the stage shows in one frame. It trails the game a little, so that the cloth seems to move.
import ./cloth { column_width }
import ./drape { Drape, ease }
import ./game { Game }
import ./hint { Hint }
import ./pleating { Pleat }
import ./puzzle { showing }

// How much of the gap to the game is left after a second.
const lag = 0.000002
const shower_seconds = 4.5

// `span` is how many columns the camera takes in, and `place` is the crease that's pointed at.
// `shower` is how far the shower has got that greets a solved curtain, from 0 to 1.
pub data Scene {
  drape: Drape,
  span: F64,
  pleats: List<Pleat>,
  held: Pleat?,
  place: Int?,
  hint: Hint?,
  shower: F64,
}

pub fn Scene.of(game: Game, place: Int?) -> Scene {
  // The wet picture is only painted over a curtain that already shows the same columns.
  claim (result.shower > 0.0)
    == (showing(game.puzzle.cloth, game.pleating) == game.puzzle.secret
      and result.pleats == game.pleating.pleats)

  attempt = game.attempt()
  var drape = Drape.of(attempt.pleating)

  // During a pinch, the side that's held follows the hand, and the other side stays still.
  drape.left = Drape.of(game.pleating).left
  if game.grip is some(held) and held.steps > 0 {
    drape.left += F64(game.pleating.width() - attempt.pleating.width()) * F64(column_width)
  }

  Scene {
    drape,
    span: F64(game.pleating.width()),
    pleats: attempt.pleating.pleats,
    held: attempt.pleat,
    place: if attempt.pleat is none { place } else { none },
    hint: game.hint,
    shower: if game.verdict() == :solved and attempt.pleating == game.pleating { 1.0 } else { 0.0 },
  }
}

pub fn Scene.advance(edit self, target: Scene, seconds: F64) {
  claim if target.shower == 0.0 { not (@shower > 0.0) }

  share = 1.0 - lag.pow(seconds)
  @drape.approach(target.drape, share)

  // The water waits for the cloth to settle, and stops the moment that it's disturbed.
  shower = if @drape == target.drape {
    min(@shower + seconds / shower_seconds, target.shower)
  } else {
    0.0
  }

  self = Scene { ..target, drape: @drape, span: ease(@span, target.span, share, 0.01), shower }
}
