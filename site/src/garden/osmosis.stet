// Dissolved salt draws in water, which builds pressure.
part of garden

const least_intake = 7
const seepage = 12

// Walls age, and salt draws in water.
pub fn Garden.tick(edit self) {
  claim @now == old @now + 1
  claim every segment in 0..@walls.size {
    @pressure_at(segment)
      == after_osmosis((old self).pressure_at(segment), (old self).salt_around(segment), @solution)
  }

  @now += 1
  for section in 0..@walls.size {
    if @section_of(section) != section { continue }
    @pressures[section] = after_osmosis(@pressures[section], @salt_around(section), @solution)
  }
}

// The more salt a section has, and the weaker the solution outside, the faster it draws in water.
// With no salt, it goes slack.
fn after_osmosis(pressure: Pressure, measures: Int, solution: Solution) -> Pressure {
  claim if measures > 0 { result > pressure or result == greatest_pressure }
  claim if measures == 0 { result < pressure or result == 0 }

  if measures == 0 { return max(pressure - seepage, 0) }
  intake = least_intake + measures
  gain = match solution {
    :weak => intake * 2
    :normal => intake
    :strong => intake / 2
  }

  min(pressure + gain, greatest_pressure)
}

// ## For the claims alone. Nothing below runs.

// Short of the limit, Weak doubles what a section with salt gains, and Strong halves it. A section
// with none goes slack as fast in any solution.
pub proof fn the_solution_sets_the_pace(pressure: Pressure, measures: Size) {
  spec weak = after_osmosis(pressure, measures, :weak) - pressure
  spec normal = after_osmosis(pressure, measures, :normal) - pressure
  spec strong = after_osmosis(pressure, measures, :strong) - pressure
  claim if measures > 0 { weak == min(normal * 2, 2400 - pressure) }
  claim if measures > 0 and pressure + normal < 2400 { strong == normal / 2 }
  claim if measures == 0 { weak == normal == strong }
  claim strong <= normal <= weak
}
