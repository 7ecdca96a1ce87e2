// One camper is only a few pixels wide on the page, so these tests call the shader directly.
import shading { rgb }
import ../crowd/outfits { Outfit }
import ../game/game { Game }

const outfit = Outfit {
  hat: rgb(1, 1, 0),
  band: rgb(0, 1, 0),
  shirt: rgb(0, 0, 1),
  skin: rgb(0.8, 0.6, 0.4),
  brim: 0.3,
}

const calm = Person { home: Vec2.zero(), at: Vec2.zero(), outfit, temper: 0.5 }

fn color_of(person: Person, ahead: F32, aside: F32) -> Rgba {
  spot = Spot { index: 0, at: vec2(ahead, aside), sun: Vec2.zero(), blush: deep_blush }
  body_color(person, spot, Scene { ..Scene(Game(0), 800, 600), pixel: 0.001 })
}

fn is_pink(color: Rgba) -> Bool { color.r > color.b > color.g }

test "a wince tips the hat off a pink face, with a hand on each side of it" {
  (ahead, aside) = each((0.0, 0.0), (-0.2, 0.3), (-0.2, -0.3))
  expect color_of(calm, F32(ahead), F32(aside)).b == 0
  expect is_pink(color_of(Person { ..calm, wince: 1 }, F32(ahead), F32(aside)))
}

test "a striped chair shows behind someone who's carrying it, or sitting in it" {
  person = each(Person { ..calm, hurry: 1 }, Person { ..calm, ease: 1 })
  expect color_of(calm, -0.6, 0).a == 0
  expect color_of(person, -0.6, 0).rgb() == white
    and color_of(person, -0.6, 0.1).rgb() == outfit.band
}
