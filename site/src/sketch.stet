// An artist's impression of an event, seen along the beam. It's only a picture, and has no bearing
// on what's counted. The beam is at (0, 0), and angles are in radians.
must not panic

import math { pi, tau }
import random { Rng }
import ./night { Crossing }
import ./triggers { Trigger }

// The radii of the detector's layers.
pub const tracker_edge = 50.0
pub const calorimeter_edge = 80.0
pub const outer_edge = 98.0

// A broken channel is always in the same place.
const noise_angle = -0.9

pub type Pen = debris | track | hit | unseen
pub data Stroke { pen: Pen, path: Text }

// The same tick always gets the same picture.
pub fn of_event(crossing: Crossing, at: Int, is_rare: Bool) -> List<Stroke> {
  var rng = random.new(at)
  :collision(trigger) = crossing else return noise(crossing, edit rng)

  var strokes = List<Stroke>()
  for _ in 0..12 + rng.below(10) {
    pen = if trigger == :soft { Pen.track } else { Pen.debris }
    strokes.push(curve(pen, tau * rng.float(), tracker_edge, 1.3 * (rng.float() - 0.5)))
  }

  first_angle = tau * rng.float()
  copies = if is_rare { rare_copies(trigger) } else { 1 }
  for i in 0..copies {
    angle = first_angle + tau * F64(i) / F64(copies) + 0.4 * rng.float()
    strokes.append(signature(trigger, angle, edit rng))
  }

  strokes
}

// A false alarm is a hit with no tracks leading to it.
fn noise(crossing: Crossing, edit rng: Rng) -> List<Stroke> {
  if crossing == :false_alarm(:muon) {
    return [hit(noise_angle, calorimeter_edge + 4.0, outer_edge)]
  }

  [tower(noise_angle, 1.0), tower(noise_angle + 0.1, rng.float())]
}

// A rare event looks like several of its trigger's common ones at once.
table rare_copies(trigger: Trigger) -> Int {
  :jet  => 3
  :muon => 4
  else  => 2
}

// What makes a trigger fire.
fn signature(trigger: Trigger, angle: F64, edit rng: Rng) -> List<Stroke> {
  match trigger {
    :soft => []
    :jet => spray(angle, edit rng)
    :photon => [tower(angle - 0.1, 0.3), tower(angle, 1.0), tower(angle + 0.1, 0.4)]
    :muon => [curve(:track, angle, outer_edge, 0.3 * (rng.float() - 0.5))]
    :missing => spray(angle, edit rng) + [curve(:unseen, angle + pi, outer_edge, 0.0)]
  }
}

fn spray(angle: F64, edit rng: Rng) -> List<Stroke> {
  var strokes = List<Stroke>()
  for i in -2..=2 {
    direction = angle + 0.1 * F64(i)
    strokes.push(curve(:track, direction, tracker_edge, 0.3 * (rng.float() - 0.5)))
    strokes.push(tower(direction, (1.0 - 0.3 * F64(i.abs())) * (0.6 + 0.4 * rng.float())))
  }

  strokes
}

// A path out from the beam, which the magnet bends.
fn curve(pen: Pen, angle: F64, radius: F64, bend: F64) -> Stroke {
  Stroke { pen, path: "M0 0Q{point(angle + bend, 0.6 * radius)} {point(angle, radius)}" }
}

// A deposit in the calorimeter, where an energy of 1 fills its depth.
fn tower(angle: F64, energy: F64) -> Stroke {
  base = tracker_edge + 4.0
  hit(angle, base, base + energy * (calorimeter_edge - base))
}

fn hit(angle: F64, inner: F64, outer: F64) -> Stroke {
  Stroke { pen: :hit, path: "M{point(angle, inner)}L{point(angle, outer)}" }
}

fn point(angle: F64, radius: F64) -> Text {
  "{(radius * angle.cos()).to_fixed(1)} {(radius * angle.sin()).to_fixed(1)}"
}
