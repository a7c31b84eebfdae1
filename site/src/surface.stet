// Remembers what a canvas last showed, so that one at rest isn't painted again on every frame.
import browser
import ./paint/pen { pixel_size }
import ./vector { Vector }

pub type Surface<T> { painted: T? = none, size: Vector = Vector {} }

pub fn Surface.new<T>() -> Surface<T> { Surface {} }

// If this returns true, the caller has to paint `content`.
pub fn Surface.is_stale<T: Equal + Copy + Owned>(
  edit self,
  canvas: HTMLCanvasElement,
  content: T,
) -> Bool {
  if @painted == content and @size == pixel_size(canvas) { return false }
  @painted = content
  @size = pixel_size(canvas)
  true
}
