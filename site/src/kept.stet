// The pleats that this browser keeps for each curtain. Each has a key of its own, since tabs that
// saved to one slot at the same moment could lose each other's. A slot would also show a notice if
// it couldn't save.
import json { Json }
import ./levels { Level }
import ./pleating { Pleat }
import ./screen { Screen }

const level_prefix = "pleats/level/"
const link_prefix = "pleats/link/"
const most_links = 10

pub type Curtain = level(Level) | link(code: Text)

pub fn Curtain.screen(self) -> Screen {
  match self {
    :level(level) => :level(level)
    :link(code) => :shared(code)
  }
}

fn Curtain.key(self) -> Text {
  match self {
    :level(level) => level_prefix + level.name
    :link(code) => link_prefix + code
  }
}

pub proof fn no_two_curtains_share_a_key(curtain: Curtain, other: Curtain) {
  claim (curtain.key() == other.key()) == (curtain == other)

  // The prefixes part at their ninth letter, and what follows a prefix says which curtain it is.
  prove every it in [curtain, other] {
    match it {
      :level(level) =>
        it.key().bytes[8] == 'e' and it.key().bytes[level_prefix.size..] == level.name.bytes
      :link(code) => it.key().bytes[8] == 'i' and it.key().bytes[link_prefix.size..] == code.bytes
    }
  }
}

// Of two links, the one that was changed later has the higher `turn`, whatever the clock says.
data Kept { pleats: List<Pleat>, turn: Int = 0 }
Kept is Json { is_saved = true }

fn read_kept(key: Str) -> Kept? { json.try_decode<Kept>(try Storage.get(:local, key)) }

// Anyone may have written these, so they needn't fit the curtain.
pub fn pleats_of(curtain: Curtain) -> List<Pleat> { read_kept(curtain.key())?.pleats else [] }

pub fn keep(curtain: Curtain, pleats: [Pleat]) {
  // Nothing else that's saved is touched, except that a link may take the place of other links.
  claim before Storage.set(_, touched, text) {
    touched == curtain.key()
      or (curtain is :link(_) and touched.starts_with("pleats/link/") and text is none)
  }

  key = curtain.key()
  others: List<Link> = if curtain is :link(_) { links_apart_from(key) } else { [] }
  latest = others.first()?.turn else 0

  // Only a turn that was written by hand can be too high to follow.
  turn = latest.checked_add(1) else latest
  if Storage.set(:local, key, json.encode(Kept { pleats, turn })) {
    for link in others[min(others.size, most_links - 1)..] { forget(link.key) }
  } else {
    // Otherwise it would reopen with older pleats than it was left with.
    forget(key)
  }
}

fn forget(key: Str) { _ = Storage.set(:local, key, none) }

data Link { key: Text, turn: Int? }

// The latest to be changed comes first, and any that can't be read come last.
fn links_apart_from(key: Str) -> List<Link> {
  claim result.all(link => link.key.starts_with(link_prefix) and link.key != key)

  Storage.keys(:local)
    .filter(other => other.starts_with(link_prefix) and other != key)
    .map(other => Link { key: other, turn: read_kept(other)?.turn })
    .sorted_by(link => (link.turn is not none, link.turn else 0))
    .reversed()
}
