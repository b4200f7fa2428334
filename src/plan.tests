import ./mission { Craft, Window }
import ./samples { lunar_mission }

// A mission that one burn of 73.7 kg completes, at either of its first two passages.
fn one_burn_mission(max_burn_g: BurnGrams = 73_700, reserve_g: Int = 16_300) -> Mission {
  base = lunar_mission()
  window = Window { opens_at: base.start.passage_at, closes_at: base.start.passage_at + 8h }
  Mission { ..base, window, craft: Craft { ..base.craft, max_burn_g, reserve_g } }
}

fn passes(mission: Mission, take steps: List<Step>) -> Bool {
  Plan { style: :direct, steps }.is_sound(mission, Probe.parked(mission))
}

test "a plan may use all of the engine and the spare fuel, and not a gram more" {
  expect passes(one_burn_mission(), [:burn(73_700)])
  expect not passes(one_burn_mission(max_burn_g: 73_699), [:burn(73_700)])
  expect not passes(one_burn_mission(reserve_g: 16_301), [:burn(73_700)])
  expect not passes(one_burn_mission(reserve_g: 16_301), [:burn(1), :burn(73_699)])
}

test "a plan has to depart at its last step" {
  expect passes(one_burn_mission(), [:wait(1), :burn(73_700)])
  expect not passes(one_burn_mission(), [:wait(2), :burn(73_700)])
  expect not passes(one_burn_mission(), [:burn(73_700), :wait(1)])
  expect not passes(one_burn_mission(), [:burn(70_000)])
  expect not passes(one_burn_mission(), [])
}
