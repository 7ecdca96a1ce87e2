// What's too near the middle of a wince, which is the only warning that a player gets. There are
// four answers, one for each stage that something goes through on its way to the window.
//
// 1. `rules_out_speaker` is for the chatter. It comes before any words have been measured, so it
//    guesses generously, in meters.
// 2. `reserved_areas` is for the pointer and the bubbles, which move aside to keep off a square.
// 3. `ends_bubble` is for a bubble that's showing and has to move. If it's over the middle itself,
//    it ends instead.
// 4. `fading_circle` is for whatever is in front after all that, such as a sign, which can't move.
//
// The reserved square holds the fading circle, so that what has moved aside needn't fade too.
import ../rules/drive { Drive }
import ../rules/geometry { Point, point }
import ./alarm { Alarm, place_of }
import ./layout { Area, Circle }
import ./viewport { Viewport }

// This many meters round the middle are kept in sight too.
const margin = 1.5

// How far a bubble might reach from its speaker, in meters. On a phone, one is about 15 wide and
// reaches 5 above them, and these allow a little more.
const reach_aside = 9.0
const reach_above = 5.5
const reach_below = 1.0

pub fn rules_out_speaker(speaker: Point, drive: Drive) -> Bool {
  obstacle = drive.wince() else return false

  // y runs down, so a speaker whose bubble is over the wince has the larger one.
  from_wince = speaker - place_of(obstacle, drive)
  from_wince.x.abs() < reach_aside and -reach_below < from_wince.y < reach_above
}

// There's one square during a wince, and otherwise none.
pub fn reserved_areas(alarm: Alarm?, viewport: Viewport) -> List<Area> {
  if alarm is some(raised) { [viewport.area_round([raised.at.to_f64()], margin)] } else { [] }
}

pub fn ends_bubble(bubble: Area, alarm: Alarm?, viewport: Viewport) -> Bool {
  alarm is some(raised) and not bubble.misses(viewport.area_round([raised.at.to_f64()], 0.0))
}

pub fn fading_circle(alarm: Alarm?, viewport: Viewport) -> Circle? {
  Circle {
    center: viewport.pixel_of((try alarm).at.to_f64()),
    radius: viewport.pixel_of(point(margin, 0.0)).x - viewport.pixel_of(Point.zero()).x,
  }
}
