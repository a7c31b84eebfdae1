// The screen is chosen by the address's fragment, which works on any host.
import ./levels { Level }

pub type Screen = level(Level) | studio

pub fn Screen.from_fragment(fragment: Str) -> Screen? {
  if fragment == "draw" { return :studio }
  :level(try Level.all.first_where(level => "{level.number()}" == fragment))
}
