// Steering. This only proposes where a butterfly goes next, and has no rules of its own to keep.
import math { tau }
import shading { Vec2, clamp, direction, random, saturate, smoothstep, vec2 }
import ./butterfly { Butterfly }
import ./climate
import ./continent
import ./instinct
import ./map { Point }
import ./meadow { Meadow }
import ./patch

// These are in kilometers for each tick.
const breeder_speed: F32 = 10
const migrant_speed: F32 = 18
const wind_speed: F32 = 3.2

const sharpest_turn: F32 = 0.3
const north = tau / -4

// A breeder who strays over water turns toward here.
const heartland = vec2(2250, 1600)

// How much she cares about each kind of plant just now, from 0 to about 1.
pub data Wants { milkweed: F32, nectar: F32 }

pub data Hop { to: Point, heading: F32 }

// `whim` is a random number from -1 to 1.
pub fn next_hop(flier: Butterfly, wants: Wants, meadow: Meadow, time: F32, whim: F32) -> Hop {
  at = flier.position().place()
  goal = compass(flier, meadow) + scent(at, flier.body.heading, wants, meadow)
  facing = direction(flier.body.heading)
  turn = clamp(facing.cross(goal).atan2(facing.dot(goal)) * 0.3, -sharpest_turn, sharpest_turn)
  heading = (flier.body.heading + turn + whim * 0.16).floor_mod(tau)
  is_leaving_the_grove = flier.lineage.roost is not none and flier.body.eggs_laid == 0
  is_migrant = flier.plan() == instinct.Plan.save or is_leaving_the_grove
  speed = if is_migrant { migrant_speed } else { breeder_speed }
  Hop {
    to: Point.nearest(at + direction(heading) * speed + climate.wind(at, time) * wind_speed),
    heading,
  }
}

// A saver makes for the grove. A breeder goes north while she feels warm, and turns back from the
// cold. Each one leans her own way, which spreads them across the continent.
fn compass(flier: Butterfly, meadow: Meadow) -> Vec2 {
  lean = random(flier.id) * 2 - 1
  if flier.plan() == instinct.Plan.save {
    to_grove = continent.grove - flier.position().place()
    stray = direction(lean * 0.45 * saturate(to_grove.length() / 1500))
    return to_grove.normalize_or_zero().rotate(stray) * 1.7
  }

  if not meadow.at(flier.position()).is_land {
    return (heartland - flier.position().place()).normalize_or_zero() * 1.5
  }

  comfort = 115 + random(flier.id + 4) * 45
  out_of_the_desert = smoothstep(2300, 2750, F32(flier.position().y))
  urge = (F32(flier.memory.warmth) - comfort) / 55 + out_of_the_desert * 1.5
  direction(F32(north) + lean * 1.15 + 0.15) * clamp(urge, -0.6, 1) * 0.95
}

// She samples the ground in a fan ahead of her. Plants draw her on, and water turns her away.
fn scent(at: Vec2, heading: F32, wants: Wants, meadow: Meadow) -> Vec2 {
  var pull = Vec2.zero()
  for k in -2..=2 {
    toward = direction(heading + F32(k) * 0.7)
    near = appeal(meadow.at(Point.nearest(at + toward * 60)), wants)
    far = appeal(meadow.at(Point.nearest(at + toward * 150)), wants)
    pull += toward * (near + far * 0.6)
  }

  pull
}

fn appeal(ground: patch.Patch, wants: Wants) -> F32 {
  if not ground.is_land { return -0.55 }
  (tender_leaves(ground) * wants.milkweed + F32(ground.nectar) * wants.nectar) / 700
}

// Old leaves count for little, which draws each generation after the spring as it moves north.
pub fn tender_leaves(ground: patch.Patch) -> F32 {
  F32(ground.leaves) * max(1.3 - F32(ground.age) / 120, 0.1)
}
