// The pleats that this browser keeps for each curtain. Each has a key of its own, since tabs that
// saved to one slot at the same moment could lose each other's. A slot would also show a notice if
// it couldn't save.
import json { Json }
import ./levels { Level }
import ./pleating { Pleat }
import ./screen { Screen }

const level_prefix = "pleats/level/"
const link_prefix = "pleats/link/"

pub type Curtain = level(Level) | link(code: Text)

pub fn Curtain.screen(self) -> Screen {
  match self {
    :level(level) => :level(level)
    :link(code) => :shared(code)
  }
}

fn Curtain.key(self) -> Text {
  match self {
    :level(level) => level_prefix + level.name
    :link(code) => link_prefix + code
  }
}

pub proof fn no_two_curtains_share_a_key(curtain: Curtain, other: Curtain) {
  claim (curtain.key() == other.key()) == (curtain == other)
}

data Kept { pleats: List<Pleat> }
Kept is Json { is_saved = true }

fn read_kept(key: Str) -> Kept? { json.try_decode<Kept>(try Storage.get(:local, key)) }

// Anyone may have written these, so they needn't fit the curtain.
pub fn pleats_of(curtain: Curtain) -> List<Pleat> { read_kept(curtain.key())?.pleats else [] }

pub fn keep(curtain: Curtain, pleats: [Pleat]) {
  if not Storage.set(:local, curtain.key(), json.encode(Kept { pleats })) {
    // Otherwise it would reopen with older pleats than it was left with.
    _ = Storage.set(:local, curtain.key(), none)
  }
}
