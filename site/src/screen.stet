// The screen is chosen by the address's fragment, which works on any host.
import ./levels { Level }

pub type Screen = level(Level) | studio | shared(code: Text)

pub fn Screen.from_fragment(fragment: Str) -> Screen? {
  if fragment == "draw" { return :studio }
  if fragment.strip_prefix("secret=") is some(code) { return :shared(code) }
  :level(try Level.all.first_where(level => "{level.number()}" == fragment))
}
