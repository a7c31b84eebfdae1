// What the studio saves.
import ./cuts { suit }
import ./drawing { Drawing }
import ./secret { Secret }
import ./sketch { Sketch }

const cleared_prefix = "cleared:"

// Clear doesn't take the drawing out of `secret`, but only marks it. So the one save that empties
// the easel also keeps the drawing, and if it fails, the drawing is still there.
pub type Draft { secret: Secret = Secret {}, is_cleared: Bool = false }
  claim suit(@secret.hand_cuts, @secret.drawing)

pub fn Draft.blank() -> Draft { Draft {} }

// Takes the name and the settings from a secret, and the drawing and its cuts from a sketch.
pub fn Draft.of(secret: Secret, sketch: Sketch) -> Draft {
  kept = sketch.cleared() else sketch.pattern()
  Draft {
    secret: Secret { ..secret, drawing: kept.drawing, hand_cuts: kept.hand_cuts },
    is_cleared: sketch.cleared() is not none,
  }
}

// The secret as it looks on the easel.
pub fn Draft.shown(self) -> Secret {
  if @is_cleared {
    Secret { ..@secret, drawing: Drawing.blank(), hand_cuts: [] }
  } else {
    @secret
  }
}

// Its only step to undo is the Clear, if there was one.
pub fn Draft.sketch(self) -> Sketch {
  var sketch = Sketch(@secret.drawing, hand_cuts: @secret.hand_cuts)
  if @is_cleared { sketch.clear() }
  sketch
}

pub fn Draft.text(self) -> Text {
  if @is_cleared { cleared_prefix + @secret.code() } else { @secret.code() }
}

pub fn Draft.from_text(text: Str) -> Draft? {
  cleared = text.strip_prefix(cleared_prefix)
  Draft { secret: try Secret.from_code(cleared else text), is_cleared: cleared is not none }
}
