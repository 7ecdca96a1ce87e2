// The ground and the weather at each campsite.
import shading { Rgb, Vec2, srgb, vec2 }
import ../game/campsites { Campsite }

// `shadow` is where the shadow of something one meter high falls.
pub data Look { grass: Rgb, worn_grass: Rgb, shadow: Vec2 }

pub fn look_of(campsite: Campsite) -> Look {
  match campsite {
    :meadow => Look { grass: srgb(0x4c9a3c), worn_grass: srgb(0x7fb648), shadow: vec2(0.2, 0.26) }
    :dunes => Look { grass: srgb(0xe6c888), worn_grass: srgb(0xc9bf78), shadow: vec2(0.08, 0.2) }
    :bog => Look { grass: srgb(0x3f7a4a), worn_grass: srgb(0x6b8050), shadow: vec2(0.06, 0.1) }
    :orchard => Look {
      grass: srgb(0x6d9434),
      worn_grass: srgb(0xa8a843),
      shadow: vec2(-0.26, 0.22),
    }
    :headland => Look {
      grass: srgb(0x5f9c48),
      worn_grass: srgb(0x9db852),
      shadow: vec2(0.48, -0.12),
    }
    :night => Look { grass: srgb(0x44905a), worn_grass: srgb(0x6aa85e), shadow: vec2(-0.14, 0.18) }
  }
}
