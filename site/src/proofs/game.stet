// Plays whole games for the prover. The page never calls these.
part of game

// Whatever mess a curtain is in, doing as the hints say solves it. That takes at most one hint for
// each pleat that's there, and one for each of the solution's.
pub fn hints_lead_to_a_win(take game: Game) -> Bool {
  claim result

  spec puzzle = game.puzzle
  (made, needed) = (game.pleating.pleats.size, game.puzzle.solution.pleats.size)
  for asked in 0..made + needed {
    invariant game.puzzle == puzzle
    invariant game.pleating.pleats.size <= made - asked
      or (has_only_right_pleats(puzzle, game.pleating) and every right in 0..asked - made {
        game.pleating.pleats.has(puzzle.solution.pleats[right])
      })

    game.ask_for_hint()
    match game.hint else break {
      :let_out(pleat) => game.let_out(pleat)
      :pinch(pleat) => game.drag_across(pleat)
    }
  }

  proof same_hidden_same_view(game.pleating, game.puzzle.solution)
  game.verdict() == :solved
}

// Drags from one side of a strip to the other, as the chalk says to.
fn Game.drag_across(edit self, pleat: Pleat) {
  spec before = old @pleating
  proved require @pleating.has_room_for(pleat)
  proved require every other in @pleating.pleats { not other.touches(pleat) }
  claim @puzzle == old @puzzle
  claim every other: Pleat {
    @pleating.pleats.has(other) == (before.pleats.has(other) or other == pleat)
  }

  proof pleating.place_in_view(@pleating, pleat.start)
  @grab(:crease(place_of(pleat, @pleating)))
  @pull(pleat.depth)
  @release()
  prove every column: Int {
    @pleating.hides(column) == (before.hides(column) or pleat.hides(column))
  }

  prove every other: Pleat {
    @pleating.pleats.has(other) == (before.pleats.has(other) or other == pleat)
  } by {
    pleating.pleats_are_runs(@pleating, other)
    pleating.pleats_are_runs(before, other)
  }
}
