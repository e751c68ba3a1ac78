// An antenna's delay line, which shifts its signal only by whole steps.
import ./measurement { Nanoseconds }

// Every time is a whole number of picoseconds, so the finest step leaves a delay exact.
pub type Step = Nanoseconds where 0.001 <= it <= 1_000

pub fn parse_step(word: Str) -> Step? { Step.of(try Nanoseconds.read(word)) }

// A half goes up whatever its sign. If two went opposite ways, their difference would be a whole
// step out.
pub fn to_nearest_step(picoseconds: Int, step: Step) -> Nanoseconds {
  claim result.units % step.units == 0
  claim -step.units < 2 * (result.units - picoseconds) <= step.units

  step * (picoseconds + step.units / 2).floor_div(step.units)
}
