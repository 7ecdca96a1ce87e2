// Everything is painted as layers of flat shapes. A shape is given by the distance from the pixel
// to its outline, which is negative inside.
import shading { Quad, Rgb, Rgba, Vec2, abs, black, fract, saturate, smoothstep, transparent, vec2 }
import ../rules/geometry { Rectangle }

// The color of one pixel so far, premultiplied. `pixel` is that pixel's width.
pub data Paint { pixel: F32, color: Rgba = transparent }

pub inline fn Paint.fill(edit self, distance: F32, color: Rgb, opacity: F32 = 1.0) {
  @color = @color.mix(color.opaque(), @coverage(distance) * opacity)
}

pub inline fn Paint.shadow(edit self, distance: F32, blur: F32, darkness: F32 = 0.55) {
  @color = @color.mix(black.opaque(), smoothstep(blur, -blur, distance) * darkness)
}

// How much of the pixel is inside a shape.
pub fn Paint.coverage(self, distance: F32) -> F32 { saturate(0.5 - distance / @pixel) }

pub fn disc(at: Vec2, radius: F32) -> F32 { at.length() - radius }

// It's only exact on the shorter axis, which is near enough to smooth an edge.
pub fn oval(at: Vec2, radii: Vec2) -> F32 { ((at / radii).length() - 1) * min(radii.x, radii.y) }

pub fn rounded_box(at: Vec2, half_size: Vec2, corner: F32) -> F32 {
  beyond = at.abs() - half_size + corner
  beyond.max(Vec2.zero()).length() + min(max(beyond.x, beyond.y), 0) - corner
}

pub fn stroke(at: Vec2, from: Vec2, to: Vec2, radius: F32) -> F32 {
  disc(at - nearest_on_line(at, from, to), radius)
}

pub fn nearest_on_line(at: Vec2, from: Vec2, to: Vec2) -> Vec2 {
  from.mix(to, saturate((at - from).dot(to - from) / max((to - from).length_squared(), 1e-8)))
}

// Stripes of a width, with the middle of one at each multiple of `spacing`.
pub fn stripes(x: F32, spacing: F32, width: F32) -> F32 {
  abs(fract(x / spacing + 0.5) - 0.5) * spacing - width / 2
}

// Folds the left side onto the right, so that one shape paints a pair.
pub fn mirrored(at: Vec2) -> Vec2 { vec2(at.x, abs(at.y)) }

// An offset as something that faces `forward` sees it, with x ahead and y to its right.
pub fn seen_facing(offset: Vec2, forward: Vec2) -> Vec2 {
  vec2(forward.dot(offset), forward.cross(offset))
}

// Where something stands, and which way it faces.
pub data Pose { center: Vec2, forward: Vec2 }

pub fn Pose.of(shape: Rectangle) -> Pose {
  Pose { center: shape.center.to_f32(), forward: shape.forward.to_f32() }
}

pub fn Pose.offset_of(self, place: Vec2) -> Vec2 { seen_facing(place - @center, @forward) }

pub fn Pose.quad(self, ahead: F32, aside: F32) -> Quad {
  Quad { center: @center, across: @forward * ahead, down: @forward.perpendicular() * aside }
}
