// A probe's state, and what a burn or a wait does to it. The real probe, the trainee's estimate of
// it and every plan's forecast all move by these functions.
import ./mission { BurnGrams, Craft, Fault, Grams, Mission, ThrustPercent }
import ./orbit { Ellipse, Gain, Km, Speed }

// A probe departs at the first passage in the window that it leaves with its apogee on target. The
// engine can't brake, so an apogee above the target is final, as is a next passage that's too late.
pub type Phase = orbiting | departed | overshot | missed_window

// `passage` counts closest approaches from 1. It's the one to come, unless the probe departed or
// overshot, and then it's the one where that happened. `burns` counts those that were ordered.
pub data Probe {
  phase: Phase,
  passage: Int,
  passage_at: Moment,
  speed: Speed,
  fuel_g: Grams,
  burns: Int,
}

// No mission is long enough for more orbits than this.
pub type Orbits = Int where 1 <= it <= 10_000
pub const most_orbits: Orbits = 10_000

pub fn Probe.parked(mission: Mission) -> Probe {
  Probe {
    phase: :orbiting,
    passage: 1,
    passage_at: mission.start.passage_at,
    speed: orbit.perigee_speed(mission.start.perigee_km, mission.start.apogee_km),
    fuel_g: mission.craft.fuel_g,
    burns: 0,
  }
}

// It's fast enough to orbit, and if it's still orbiting, it has an orbit and a passage that's in
// time.
pub fn Probe.is_possible(self, mission: Mission) -> Bool {
  orbit.is_orbital(mission.start.perigee_km, @speed)
    and (@phase is not :orbiting
      or (@ellipse(mission) is not none and @passage_at <= mission.window.closes_at))
}

pub fn Probe.ellipse(self, mission: Mission) -> Ellipse? {
  orbit.ellipse(mission.start.perigee_km, @speed)
}

// It was told to let `orbits` passages go by, each one period of its own orbit after the last. It
// has done just that, unless its flight ended on the way, and then it stopped at the first passage
// that ended it.
pub spec fn Probe.has_coasted(self, earlier: Probe, mission: Mission, orbits: Int) -> Bool {
  passed = @passage - earlier.passage
  elapsed = @passage_at.micros() - earlier.passage_at.micros()
  path = @ellipse(mission) else return @phase is :overshot and passed == 0 and elapsed == 0
  is_too_high = path.apogee_km.units > mission.target.max_apogee_km * 1000
  is_too_low = path.apogee_km.units < mission.target.min_apogee_km * 1000
  is_in_time = @passage_at <= mission.window.closes_at

  // At the passage before this one, it couldn't depart and it wasn't yet too late.
  previous_at = @passage_at.micros() - path.period.micros()
  was_right_to_go_on = previous_at <= mission.window.closes_at.micros()
    and (is_too_low or previous_at < mission.window.opens_at.micros())

  elapsed == passed * path.period.micros()
    and (passed == 0 or was_right_to_go_on)
    and (@phase is :overshot) == is_too_high
    and match @phase {
      :orbiting => passed == orbits and is_in_time
      :departed => 0 <= passed < orbits and @has_met(mission)
      :missed_window => 1 <= passed <= orbits and not is_in_time
      :overshot => passed == 0
    }
}

// It's at a passage in the window, with its apogee on target.
pub spec fn Probe.has_met(self, mission: Mission) -> Bool {
  mission.window.opens_at <= @passage_at <= mission.window.closes_at
    and @ellipse(mission) is some(path)
    and mission.target.min_apogee_km * 1000
      <= path.apogee_km.units
      <= mission.target.max_apogee_km * 1000
}

// It has used that share of the order, rounded down to a gram, and has gained what the rocket
// equation gives for those grams at that thrust.
spec fn Probe.has_fired(
  self,
  earlier: Probe,
  craft: Craft,
  ordered_g: Int,
  thrust_percent: ThrustPercent,
  duration_percent: Int,
) -> Bool {
  used_g = earlier.fuel_g - @fuel_g
  mass_g = craft.dry_mass_g + earlier.fuel_g
  0 <= 100 * used_g <= ordered_g * duration_percent < 100 * (used_g + 1)
    and @speed.units - earlier.speed.units
      == orbit.delta_v(craft.specific_impulse_s, mass_g, used_g, thrust_percent).units
}

// It has had one more burn, which was spoiled by the fault with that number, or else was sound.
pub spec fn Probe.has_burned(
  self,
  earlier: Probe,
  craft: Craft,
  ordered_g: Int,
  faults: [Fault],
) -> Bool {
  @burns == earlier.burns + 1
    and if every fault in faults { fault.burn != @burns } {
      @has_fired(earlier, craft, ordered_g, 100, 100)
    } else {
      any fault in faults {
        fault.burn == @burns
          and @has_fired(earlier, craft, ordered_g, fault.thrust_percent, fault.duration_percent)
      }
    }
}

// Fires at the coming passage, and flies on to the next. `faults` is empty for an estimate.
pub fn Probe.after_burn(self, mission: Mission, ordered_g: BurnGrams, faults: [Fault]) -> Probe {
  require ordered_g <= @fuel_g, @is_possible(mission)
  claim result.is_possible(mission) and result.speed >= @speed
  claim @fuel_g - ordered_g <= result.fuel_g <= @fuel_g
  claim if @phase is :orbiting and faults.is_empty() { result.fuel_g == @fuel_g - ordered_g }
  claim if @phase is :orbiting { result.has_burned(self, mission.craft, ordered_g, faults) }
  claim if result.fuel_g == @fuel_g { result.speed == @speed }
  claim if @phase is :orbiting { result.has_coasted(self, mission, 1) } else { result == self }

  if @phase is not :orbiting { return self }
  burns = @burns + 1
  fault = faults.first_where(fault => fault.burn == burns)
  burned_g = ordered_g * (fault?.duration_percent else 100) / 100
  speed = @speed + @speed_gained(mission, burned_g, fault?.thrust_percent else 100)

  // A burn never slows the probe, so it stays fast enough for what `after_wait` requires.
  prove orbit.is_orbital(mission.start.perigee_km, speed) by {
    orbit.faster_is_orbital(mission.start.perigee_km, @speed, speed)
  }

  Probe { ..self, speed, fuel_g: @fuel_g - burned_g, burns }.after_wait(mission, 1)
}

// Where a burn would lead if its thrust were off by this many percent.
pub fn Probe.after_error(self, mission: Mission, ordered_g: BurnGrams, error: Int) -> Probe {
  @after_burn(mission, ordered_g, [Fault { burn: @burns + 1, thrust_percent: 100 + error }])
}

pub fn Probe.speed_gained(
  self,
  mission: Mission,
  burned_g: Int,
  thrust_percent: Int = 100,
) -> Gain {
  craft = mission.craft
  orbit.delta_v(craft.specific_impulse_s, craft.dry_mass_g + @fuel_g, burned_g, thrust_percent)
}

// Lets this many passages go by, or fewer if the flight ends at one of them.
pub fn Probe.after_wait(self, mission: Mission, orbits: Orbits) -> Probe {
  require orbit.is_orbital(mission.start.perigee_km, @speed)
  require @phase is not :orbiting or @passage_at <= mission.window.closes_at
  claim result.is_possible(mission)
  claim result.speed == @speed and result.fuel_g == @fuel_g and result.burns == @burns
  claim if @phase is :orbiting { result.has_coasted(self, mission, orbits) } else { result == self }

  if @phase is not :orbiting { return self }
  path = @ellipse(mission) else return Probe { ..self, phase: :overshot }
  if path.apogee_km > Km(mission.target.max_apogee_km) { return Probe { ..self, phase: :overshot } }

  is_on_target = path.apogee_km >= Km(mission.target.min_apogee_km)

  // Nothing can end the flight until the window opens, so those orbits go by at once.
  until_open = max((mission.window.opens_at - @passage_at).micros(), 0)
  skipped = min(until_open / path.period.micros(), orbits)
  var passage = @passage + skipped, passage_at = @passage_at + path.period * skipped
  for done in skipped..orbits {
    invariant passage_at <= mission.window.closes_at
    invariant passage_at.micros() == @passage_at.micros() + done * path.period.micros()
    invariant if done > 0 and is_on_target {
      passage_at.micros() - path.period.micros() < mission.window.opens_at.micros()
    }

    if is_on_target and mission.window.opens_at <= passage_at <= mission.window.closes_at {
      return Probe { ..self, phase: :departed, passage, passage_at }
    }

    passage += 1
    passage_at += path.period
    if passage_at > mission.window.closes_at {
      return Probe { ..self, phase: :missed_window, passage, passage_at }
    }
  }

  Probe { ..self, passage, passage_at }
}

// Lets passages go by until the flight ends.
pub fn Probe.after_coast(self, mission: Mission) -> Probe {
  require @is_possible(mission), @passage_at >= mission.start.passage_at
  claim result.is_possible(mission) and result.phase is not :orbiting
  claim result.speed == @speed and result.fuel_g == @fuel_g and result.burns == @burns
  claim if @phase is :orbiting {
    result.has_coasted(self, mission, most_orbits)
  } else {
    result == self
  }

  @after_wait(mission, most_orbits)
}
