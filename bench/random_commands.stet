// Draws the commands that the benchmarks send. Traffic's totals depend on the order of the draws.
import railbits { ScaledField }
import random { Rng }
import railbits/commands {
  Command, Kind, SignalCommand, ThrottleCommand, TurnoutCommand, signal, throttle, turnout,
}

pub type Values =
  | exact  // Each is a whole number of steps, so it reads back exactly.
  | rough  // Most lie between two steps, and one in a hundred is past one of the field's ends.

pub fn any_value<Q: Decimal>(edit rng: Rng, field: ScaledField<Q>, values: Values) -> Q {
  if values is :exact {
    return Q.units(rng.between(field.steps.min(), field.steps.max()) * field.step.units)
  }

  (lowest, highest) = (field.min().units, field.max().units)
  if not rng.chance(0.01) { return Q.units(rng.between(lowest, highest)) }
  excess = field.step.units + rng.below(highest - lowest)
  Q.units(if rng.chance(0.5) { highest + excess } else { lowest - excess })
}

pub fn any_command(edit rng: Rng, kind: Kind, address: Int, values: Values) -> Command {
  match kind {
    :throttle => :throttle(ThrottleCommand {
      address,
      speed: any_value(edit rng, throttle.speed, values),
      ramp: any_value(edit rng, throttle.ramp, values),
      headlight: rng.chance(0.5),
      horn: rng.chance(0.5),
      emergency_stop: rng.chance(0.5),
    })
    :signal => :signal(SignalCommand {
      address,
      red: rng.chance(0.5),
      yellow: rng.chance(0.5),
      green: rng.chance(0.5),
      flashing: rng.chance(0.5),
      speed_limit: any_value(edit rng, signal.speed_limit, values),
      brightness: any_value(edit rng, signal.brightness, values),
    })
    :turnout => :turnout(TurnoutCommand {
      address,
      thrown: rng.chance(0.5),
      trim: any_value(edit rng, turnout.trim, values),
      travel: any_value(edit rng, turnout.travel, values),
    })
  }
}
