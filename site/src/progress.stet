// Which curtains this browser has solved.
import json { Json }
import storage
import ./game { Game }
import ./levels { Level }
import ./puzzle { showing }

// Levels are saved by name, so that they can be reordered or dropped later.
data Progress { solved: List<Text> = [] }
Progress is Json

fn Progress.has(self, level: Level) -> Bool { @solved.has(level.name) }

// It's given the game itself, so that no slip in a view can record a curtain that wasn't won.
fn Progress.record(edit self, level: Level, game: Game) {
  spec secret = level.recipe().picture_columns()
  spec is_showing = showing(game.puzzle.cloth, game.pleating) == secret
  claim every name in @solved {
    (old @solved).has(name) or (name == level.name and is_showing and game.grip is none)
  }

  claim if game.puzzle.secret == secret and is_showing and game.grip is none {
    @solved.has(level.name)
  }

  // Nothing is forgotten, even of a curtain that this version of the page doesn't have.
  claim every name in old @solved { @solved.has(name) }
  claim every other: Level {
    other == level or @solved.has(other.name) == (old @solved).has(other.name)
  }

  if @has(level) or not game.is_won() or game.puzzle.secret != level.recipe().picture_columns() {
    return
  }

  @solved.push(level.name)
}

fn Progress.title_of(self, level: Level) -> Text? {
  claim result == if @solved.has(level.name) { level.title } else { none }

  if @has(level) { level.title } else { none }
}

live saved = storage.slot("progress", Progress {})

pub fn is_solved(level: Level) -> Bool { @saved.value.has(level) }

pub fn title_of(level: Level) -> Text? { @saved.value.title_of(level) }

pub fn record(level: Level, game: Game) { @saved.change(progress => progress.record(level, game)) }

// The first that's still unsolved, looking onward from `start` and then from the beginning.
pub fn next_unsolved(start: Int = 0) -> Level? {
  (Level.all[start..] + Level.all[..start]).first_where(level => not is_solved(level))
}
