// Playing with the keyboard, which moves a cursor from crease to crease.
import widgets/shortcuts { Command }
import ./game { Game }
import ./grip { place_of, pleat_at }

pub type Key = step(Int) | slide(Int) | pinch | let_out | cancel

pub const cloth_keys: List<Command<Key>> = [
  Command { id: :step(-1), label: "Move or pull left", keys: "left" },
  Command { id: :step(1), label: "Move or pull right", keys: "right" },
  Command { id: :pinch, label: "Take hold, or let go", keys: "space" },
  Command { id: :slide(-1), label: "Slide a pleat left", keys: "shift+left" },
  Command { id: :slide(1), label: "Slide a pleat right", keys: "shift+right" },
  Command { id: :let_out, label: "Let a pleat out", keys: "backspace" },
  Command { id: :cancel, label: "Drop what you're holding", keys: "escape" },
]

// Returns the place that the cursor goes to.
pub fn press_key(edit game: Game, key: Key, place: Int) -> Int {
  claim game.puzzle == old game.puzzle
  claim if 0 <= place <= old game.pleating.width() { 0 <= result <= game.pleating.width() }

  // Only Space and Backspace can change how wide the curtain is.
  claim key is :pinch | :let_out or game.pleating.width() == old game.pleating.width()

  if game.grip is not none { return press_while_holding(edit game, key, place) }
  fold = pleat_at(place, game.pleating)
  match key {
    :step(direction) => return (place + direction).clamp(0, game.pleating.width())
    :pinch => game.grab(:crease(place))
    :slide(direction) => {
      game.grab(:peg(fold else return place))
      game.pull(direction)
      return release(edit game) else place
    }
    :let_out => game.let_out(fold else return place)
    :cancel => {}
  }

  place
}

fn press_while_holding(edit game: Game, key: Key, place: Int) -> Int {
  steps = game.grip?.steps else 0
  match key {
    :step(direction) => {
      // Presses against an obstacle mustn't pile up, or pulling back would seem to do nothing.
      is_blocked = game.attempt().obstacle is not none
      if not is_blocked {
        game.pull(steps + direction)
      } else if direction != steps.sign() {
        game.pull(steps + 2 * direction)
      }
    }
    :pinch => return release(edit game) else place
    :cancel => game.cancel()
    :slide(_) | :let_out => {}
  }

  place
}

// Returns the place of the fold that was made, if there was one.
fn release(edit game: Game) -> Int? {
  claim game.puzzle == old game.puzzle and game.pleating == (old game).attempt().pleating
  claim if result is some(place) {
    0 <= place <= game.pleating.width()
  } else {
    game.pleating == old game.pleating
  }

  made = game.attempt().pleat
  game.release()
  place_of(try made, game.pleating)
}
