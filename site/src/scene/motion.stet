// How everyone moves. A pose depends only on the trail and the time, so there's no state to keep.
import math { pi }
import random
import ../rules/step { Stomp }
import ../rules/trail { Trail }

pub type Mood = calm | glad | alarmed | bowing

pub data Pose {
  mood: Mood = :calm,
  // How far the body has sunk, and how many degrees it leans.
  dip: F64 = 0.0,
  lean: F64 = 0.0,
  // How far the body is bent toward the audience, from 0 to 1.
  bend: F64 = 0.0,
  // How high each foot is raised, from 0 to 1.
  left_lift: F64 = 0.0,
  right_lift: F64 = 0.0,
  // Where the playing arm is, from -1 to 1.
  stroke: F64 = 0.0,
}

// She can bow with the band and still stamp.
pub fn treader_pose(trail: Trail, now: F64) -> Pose {
  pose = treading(trail, now)
  if trail.closing_chord is some(chord) and chord.is_after_bow {
    return bow(pose, now - chord.time)
  }

  pose
}

// The foot that stomped is down at once, and the other rises, ready for the next step. The heavy
// foot is on the left, like its key.
fn treading(trail: Trail, now: F64) -> Pose {
  stomp = trail.stomps.last() else return Pose {}
  age = now - stomp.time
  lift = (1.0 - fade(age, 70.0)) * (1.0 - (age - 600.0) / 400.0).clamp(0.0, 1.0)
  mood: Mood = if age < 1500.0 { :glad } else { :calm }
  match stomp.foot {
    :heavy => Pose { mood, dip: 16.0 * fade(age, 130.0), lean: -6.0 * lift, right_lift: lift }
    :light => Pose { mood, dip: 7.0 * fade(age, 100.0), lean: 4.0 * lift, left_lift: lift }
  }
}

// Players bounce on each beat, and sway from side to side with each bar.
pub fn player_pose(trail: Trail, now: F64, seat: Int) -> Pose {
  if trail.closing_chord is some(chord) {
    age = now - chord.time
    return if chord.is_after_bow { bow(Pose {}, age) } else { tumble(age, seat) }
  }

  beat = trail.sounding(now) else return Pose {}
  age = now - beat.time
  beats = F64(beat.bar * beat.meter.beats + beat.place) + min(age / beat.period, 1.0)
  sway = (pi * beats / F64(beat.meter.beats)).cos()
  totter = F64(min(beat.stumble, 4)) * (now / 130.0 + 2.0 * F64(seat)).sin()
  Pose {
    mood: if beat.stumble > 0 { :alarmed } else { :glad },
    dip: (if beat.place == 0 { 9.0 } else { 4.0 }) * fade(age, 130.0),
    lean: 4.0 * sway + 4.0 * totter,
    left_lift: max(totter / 5.0, 0.0),
    right_lift: max(-totter / 5.0, 0.0),
    stroke: (pi * beats).cos(),
  }
}

// They all go down together on the chord, and come up smiling as it dies away.
fn bow(pose: Pose, age: F64) -> Pose {
  bend = (1.0 - fade(max(age, 0.0), 110.0)) * (1.0 - (age - 1000.0) / 400.0).clamp(0.0, 1.0)
  Pose { ..pose, mood: if bend > 0.4 { :bowing } else { :glad }, dip: pose.dip + 8.0 * bend, bend }
}

// At the end of a stumble their legs give way, one after another, and they sit down in the grapes.
fn tumble(age: F64, seat: Int) -> Pose {
  fallen = 1.0 - fade(max(age - 140.0 * F64(seat), 0.0), 90.0)
  Pose {
    mood: if age < 900.0 { :alarmed } else { :glad },
    dip: 46.0 * fallen,
    lean: [-24.0, -9.0, 22.0][seat] * fallen,
    left_lift: 0.3 * fallen,
    right_lift: 0.1 * fallen,
  }
}

pub data Drop { x: F64, y: F64, radius: F64 }

const splash_seconds = 0.65

// The juice that a stomp has thrown up, measured from between the treader's feet.
pub fn splash(stomp: Stomp, now: F64) -> List<Drop> {
  seconds = (now - stomp.time) / 1000.0
  if seconds >= splash_seconds { return [] }

  (count, force, from) = if stomp.foot == :heavy { (16, 1.0, -20.0) } else { (7, 0.7, 20.0) }
  var rng = random.new(stomp.time.to_int_clamped()), drops = List<Drop>()
  for _ in 0..count {
    (across, up) = (force * 520.0 * (rng.float() - 0.5), force * (300.0 + 320.0 * rng.float()))
    radius = (3.0 + 5.0 * rng.float()) * (1.0 - seconds / splash_seconds).sqrt()
    drops.push(Drop { x: from + across * seconds, y: (750.0 * seconds - up) * seconds, radius })
  }

  drops
}

fn fade(age: F64, time_constant: F64) -> F64 { (-age / time_constant).exp() }
