// One camper. Nobody needs to know about their neighbors, so the GPU moves them all at once.
import random { Rng }
import shading { Vec2, clamp, direction, saturate, sin, smoothstep }
import ../game/alarm { Alarm }
import ../game/game { Game }
import ./berth { Berth }
import ./outfits { Outfit }
import ./parting { Strip }

// What everyone can see. `focus` is the place that they look at.
pub data Spectacle { time: F32, focus: Vec2, berth: Berth, alarm: Alarm?, seconds_parked: F32 }

pub fn Spectacle.new(game: Game) -> Spectacle {
  rig = game.drive.rig
  Spectacle {
    time: F32(game.time),
    focus: rig.caravan().center.to_f32(),
    berth: Berth(rig),
    alarm: game.alarm,
    seconds_parked: F32(game.seconds_parked),
  }
}

// `home` is where they'd like to stand, and `compromise` is how far from it they'll settle for.
// `temper` is from 0 to 1, and sets how quick they are. The moods run from 0 to 1 too. Someone in a
// `hurry` is carrying their chair, and someone at `ease` is sitting in it.
pub data Person {
  home: Vec2,
  compromise: Vec2 = Vec2.zero(),
  at: Vec2,
  outfit: Outfit,
  temper: F32,
  hurry: F32 = 0.0,
  wince: F32 = 0.0,
  cheer: F32 = 0.0,
  ease: F32 = 0.0,
  seconds_indoors: F32 = 0.0,
}

pub fn Person.new(edit rng: Rng, home: Vec2, outfit: Outfit) -> Person {
  Person { home, at: home, outfit, temper: F32(rng.float()) }
}

pub fn Person.step(edit self, spectacle: Spectacle, strips: [Strip], seconds: F32) {
  @react(spectacle, seconds)
  is_near = spectacle.seconds_parked == 0 and (@home - spectacle.focus).length() < parting.reach
  place = @home + @compromise
  goal = if is_near { parting.make_way(place, strips) } else { place }
  @seconds_indoors = max(@seconds_indoors - seconds, 0)
  if @seconds_indoors == 0 { @walk_toward(spectacle.berth.clear_of(goal), seconds) }

  // This comes last, so that it holds whatever else they were doing.
  @step_clear(spectacle.berth)
}

// Someone who finds the rig in their way gives up, and settles for this side of it until it has
// gone by.
fn Person.step_clear(edit self, berth: Berth) {
  cleared = berth.clear_of(@at)
  @compromise = @compromise.mix(cleared - @home, saturate((cleared - @at).length() * 0.3))
  if (@at - berth.tow_ball).length() > 9 { @compromise = Vec2.zero() }
  @at = cleared
}

// A face takes a tenth of a second to screw up, and a fifth to relax.
fn Person.react(edit self, spectacle: Spectacle, seconds: F32) {
  strength: F32 = if spectacle.alarm is some(alarm) { alarm.strength_at(@at) } else { 0 }

  // As a ring fades, it only sets off the most excitable.
  dread = saturate((strength - (1 - @temper) * 0.6) * 4)
  @wince = clamp(dread, @wince - seconds * 5, @wince + seconds * 10)

  // The good news travels outward from the caravan. Each person cheers, and then sits down.
  since_news = spectacle.seconds_parked - (@at - spectacle.focus).length() / 22 - @temper * 0.2
  @cheer = smoothstep(0, 0.2, since_news) * smoothstep(1.1, 0.8, since_news)
  @ease = smoothstep(0.9, 1.5, since_news)
}

fn Person.walk_toward(edit self, goal: Vec2, seconds: F32) {
  distance = (goal - @at).length()
  speed = min(distance * (5 + @temper * 4), 5 + @temper * 3)
  @at += (goal - @at).normalize_or_zero() * min(speed * seconds, distance)
  @hurry = clamp(saturate(speed / 2), @hurry - seconds * 1.2, @hurry + seconds * 8)
}

// They watch the caravan, with a glance now and then at a neighbor.
pub fn Person.facing(self, spectacle: Spectacle) -> Vec2 {
  glance = sin(spectacle.time * (0.3 + @temper * 0.5) + @temper * 700).powi(9) * 0.9
  toward = spectacle.focus - @at
  direction(toward.y.atan2(toward.x) + glance)
}
