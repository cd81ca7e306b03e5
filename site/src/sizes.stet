// The sizes of grain that a person can choose.
import ./salt { Measures }

// `measures` is none if it's left to chance.
pub table GrainSize | label: Str | measures: Measures? {
  by_chance         | "Any"      | none
  small             | "Small"    | 40
  medium            | "Medium"   | 70
  large             | "Large"    | 100
}
