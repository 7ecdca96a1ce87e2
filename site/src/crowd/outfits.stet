// What people wear. Nothing here is pink or red, which are kept for embarrassment.
import random { Rng }
import shading { Rgb, Vec2, floor, srgb, vec2 }
import ../game/campsites { Campsite }

// `brim` is the hat's radius, in meters.
pub data Outfit { hat: Rgb, band: Rgb, shirt: Rgb, skin: Rgb, brim: F32 }

const straws = palette([0xf2dc9b, 0xe6c679, 0xfaf0cf, 0xd8b569, 0xfffaf0, 0xeed9a8])

const cottons = palette([0xffffff, 0xe4f4fa, 0xbfe6f0, 0xf6f1e2, 0xcdeee0])
const oilskins = palette([0xffd83a, 0xf5e27a, 0xe8c22e, 0xfff0a8])
const dyes = palette([0x3566b5, 0x3f9fd0, 0x1f9c92, 0xf4c430, 0x7fd0b0, 0x9fd4e6])
const skins = palette([0xf3cfae, 0xe8bb90, 0xc99568, 0x96633f, 0x6b452c])
const nightcaps = palette([0x8a55e0, 0x6c3fc4, 0xa98af0])
const high_visibility = srgb(0xff8a00)

pub fn Outfit.camper(edit rng: Rng, home: Vec2, campsite: Campsite) -> Outfit {
  hat = club_hat(edit rng, home, campsite) else own_hat(edit rng, campsite)
  brim = 0.27 + F32(rng.float()) * 0.08
  Outfit {
    hat,
    band: pick(edit rng, dyes),
    shirt: pick(edit rng, dyes),
    skin: pick(edit rng, skins),
    brim,
  }
}

// The marshals show where the pitch is, by standing on it.
pub fn Outfit.marshal(edit rng: Rng) -> Outfit {
  Outfit {
    hat: high_visibility,
    band: dyes[3],
    shirt: high_visibility,
    skin: pick(edit rng, skins),
    brim: 0.3,
  }
}

// Anyone who's fetched out of a tent is still in their pyjamas.
pub fn Outfit.sleeper(edit rng: Rng) -> Outfit {
  hat = pick(edit rng, nightcaps)
  Outfit { hat, band: straws[4], shirt: hat, skin: pick(edit rng, skins), brim: 0.25 }
}

fn own_hat(edit rng: Rng, campsite: Campsite) -> Rgb {
  if rng.chance(0.06) { return pick(edit rng, dyes) }
  match campsite {
    :dunes => pick(edit rng, cottons)
    :bog => pick(edit rng, oilskins)
    :meadow | :rally | :headland | :night => pick(edit rng, straws)
  }
}

// Clubs stand together in matching hats, which gives the crowd landmarks to steer by.
fn club_hat(edit rng: Rng, home: Vec2, campsite: Campsite) -> Rgb? {
  is_rally = campsite == :rally
  place = home.rotate(vec2(0.04, 0.017)) * (if is_rally { 1.6 } else { 1 })
  square = place.map(floor)
  club = (square.x * 31 + square.y * 7 + 500).to_int_clamped(0, 1000)
  center = square + 0.25 + vec2(shading.random(club), shading.random(club + 1000)) * 0.5
  least: F32 = if is_rally { 0.16 } else { 0.04 }
  radius = least + shading.random(club + 2000) * 0.09 + F32(rng.float().powi(3)) * 0.1
  if (place - center).length() < radius { dyes[club % dyes.size] } else { none }
}

fn pick(edit rng: Rng, colors: [Rgb]) -> Rgb { colors[rng.below(colors.size)] }

fn palette(hexes: [u32]) -> List<Rgb> { hexes.map(srgb) }
