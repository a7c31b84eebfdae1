// Which curtains this browser has solved.
import json { Json }
import storage
import ./levels { Level }

// Levels are saved by name, so that they can be reordered or dropped later.
data Progress { solved: List<Text> = [] }
Progress is Json

live saved = storage.slot("progress", Progress {})

pub fn is_solved(level: Level) -> Bool { @saved.value.solved.has(level.name) }

pub fn record(level: Level) {
  @saved.change(progress => {
    if not progress.solved.has(level.name) { progress.solved.push(level.name) }
  })
}

// The first that's still unsolved, looking onward from `start` and then from the beginning.
pub fn next_unsolved(start: Int = 0) -> Level? {
  (Level.all[start..] + Level.all[..start]).first_where(level => not is_solved(level))
}
