// How the water jostles the bodies, and how they bump into each other and the dish.
import random { Rng }
import vectors { vec2 }
import ./bodies { Bodies, Body }
import ./conditions { Conditions }
import ./grid { Grid }
import ./pose { Contact, Pose }

pub const step_seconds = 1.0 / 60.0

// Tiles keep this far apart, which leaves some room for their keys.
pub const margin = 0.12

// The share of its speed that a body loses to the water in a second.
const drag = 1.2

// How fast an overlap is pushed open, in edges a second for each edge of depth.
const stiffness = 14.0

// Moves a body on by one step. Real water would leave a large assembly almost still, so that it
// would seldom meet another, and these kicks fade more gently with size.
pub fn jostle(edit body: Body, water: Conditions, edit rng: Rng) {
  claim body.tiles == old body.tiles

  kick = (0.75 + water.celsius_at(body.at) / 55.0) / body.mass.sqrt().sqrt()
  arm = (body.inertia / body.mass).sqrt() + 0.6
  kept = 1.0 - drag * step_seconds
  body.velocity = water.stirred(body.at, body.velocity) * kept
    + vec2(rng.float() - 0.5, rng.float() - 0.5) * (kick * 1.6)
  body.spin = body.spin * kept + (rng.float() - 0.5) * kick * 1.4 / arm
  body.at += body.velocity * step_seconds
  body.angle += body.spin * step_seconds
}

// Pushes apart all the tiles that overlap, and returns a grid that has every tile in it.
pub fn collide(edit bodies: Bodies, dish_radius: F64) -> Grid {
  claim bodies.are_built_as(old bodies)

  var grid = Grid(dish_radius, 2.0 + margin, bodies.poses.size)
  for tile in 0..bodies.poses.size {
    pose = bodies.poses[tile]
    grid.each_near(pose.at, other => {
      if bodies.owners[other] != bodies.owners[tile]
          and pose.contact(bodies.poses[other], margin) is some(contact) {
        bounce(edit bodies, tile, other, contact)
      }
    })

    grid.add(tile, pose.at)
  }

  grid
}

fn bounce(edit bodies: Bodies, first: Size, second: Size, contact: Contact) {
  claim bodies.are_built_as(old bodies)

  Contact { at, normal, .. } = contact
  parting_speed = (bodies.of(second).velocity_at(at) - bodies.of(first).velocity_at(at)).dot(normal)
  give = bodies.of(first).give(at, normal) + bodies.of(second).give(at, normal)
  impulse = normal * (missing_speed(parting_speed, contact) / give)
  bodies.of(first).push(at, -impulse)
  bodies.of(second).push(at, impulse)
}

// The rim doesn't give as a tile does, so no crowd can squeeze anything through it.
pub fn keep_in_dish(edit bodies: Bodies, dish_radius: F64) {
  claim bodies.are_built_as(old bodies)

  for tile in 0..bodies.pieces.size {
    Pose { form, at, .. } = bodies.of(tile).pose_of(bodies.pieces[tile])
    depth = at.length() + form.radius - dish_radius
    if depth > 0.0 {
      bounce_off_rim(edit bodies.of(tile), Contact { at, normal: -at.normalize_or_zero(), depth })
    }
  }
}

fn bounce_off_rim(edit body: Body, contact: Contact) {
  Contact { at, normal, depth } = contact
  speed = missing_speed(body.velocity_at(at).dot(normal), contact)
  body.push(at, normal * (speed / body.give(at, normal)))
  body.at += normal * depth
}

// How much faster two things that touch should be parting.
fn missing_speed(parting_speed: F64, contact: Contact) -> F64 {
  wanted = max(min(contact.depth, 0.5) * stiffness, -0.6 * parting_speed)
  max(wanted - parting_speed, 0.0)
}
