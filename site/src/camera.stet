// Fits a part of the scene, which is measured in threads, into a canvas of any size.
import ./vector { Vector }

// The part of the scene that has to be in view.
pub data Frame { center: Vector, size: Vector }

// `origin` is the pixel where the scene's origin falls, and `scale` is in pixels to the thread.
pub data Camera { origin: Vector, scale: F64 }

pub fn Camera.new(frame: Frame, width: F64, height: F64) -> Camera {
  scale = min(width / frame.size.x, height / frame.size.y)
  Camera { origin: Vector { x: width, y: height } / 2.0 - frame.center * scale, scale }
}

pub fn Camera.point_under(self, pixel: Vector) -> Vector { (pixel - @origin) / @scale }

// The point of the scene that the pointer is on, over a canvas that shows this frame.
pub fn Frame.point_under(self, event: PointerEvent) -> Vector {
  Camera(self, event.width, event.height).point_under(Vector { x: event.x, y: event.y })
}

test "a frame is centered in the canvas, at the largest scale that fits" {
  frame = Frame { center: Vector { x: 0.0, y: 100.0 }, size: Vector { x: 400.0, y: 200.0 } }
  corner = PointerEvent { x: 0.0, y: 0.0, width: 200.0, height: 200.0 }
  expect frame.point_under(corner) == Vector { x: -200.0, y: -100.0 }
  expect frame.point_under(PointerEvent { ..corner, width: 800.0 }) == Vector { x: -400.0, y: 0.0 }
}
