// The ground and the weather at each campsite.
import shading { Rgb, Vec2, rgb, srgb, vec2 }
import ../game/campsites { Campsite }

// `shadow` is where the shadow of something one meter high falls, and `shade` is the light under a
// cloud. `cloud`, `rain` and `lamps` run from 0 to 1.
pub data Look {
  grass: Rgb = srgb(0x4c9a3c),
  worn_grass: Rgb = srgb(0x7fb648),
  beyond_hedge: Rgb = srgb(0xc2ab5c),
  shadow: Vec2 = vec2(0.2, 0.26),
  sunlight: Rgb = rgb(1, 1, 0.96),
  shade: Rgb = rgb(0.56, 0.58, 0.62),
  cloud: F32 = 0.33,
  rain: F32 = 0.0,
  lamps: F32 = 0.0,
}

pub table look_of(campsite: Campsite) -> Look {
  :meadow   => Look {}
  :dunes    => noon_on_sand
  :bog      => drizzle
  :rally    => autumn
  :headland => sunset
  :night    => moonlight
}

const noon_on_sand = Look {
  grass: srgb(0xd9a04e),
  worn_grass: srgb(0xe8bc6c),
  beyond_hedge: srgb(0x35b4d6),
  shadow: vec2(0.08, 0.2),
  cloud: 0.1,
}

const drizzle = Look {
  grass: srgb(0x3f8a52),
  worn_grass: srgb(0x789058),
  beyond_hedge: srgb(0x6f5a40),
  shadow: vec2(0.06, 0.1),
  sunlight: rgb(0.86, 0.88, 0.98),
  shade: rgb(0.52, 0.53, 0.68),
  cloud: 0.55,
  rain: 1,
}

const autumn = Look {
  grass: srgb(0x6d9434),
  worn_grass: srgb(0xa8a843),
  beyond_hedge: srgb(0xb8763a),
  shadow: vec2(-0.26, 0.22),
  sunlight: rgb(1, 0.93, 0.8),
}

const sunset = Look {
  beyond_hedge: srgb(0x4f7fd0),
  shadow: vec2(0.48, -0.12),
  sunlight: rgb(1, 0.74, 0.42),
  shade: rgb(0.36, 0.33, 0.55),
  cloud: 0.42,
}

const moonlight = Look {
  shadow: vec2(-0.14, 0.18),
  sunlight: rgb(0.07, 0.1, 0.4),
  shade: rgb(0.035, 0.055, 0.26),
  lamps: 1,
}
