// Things that last a moment and change nothing: the spurt from a burst, a bubble that has got away,
// and the ring that marks a join or a touch.
import shading { Rgb, Vec2, rgb, sin, sqrt, vec2, white }
import ./jar { Tier }
import ./shapes { Shape }
import ./sprites { Sprite }
import ./tubes { Event, Tubes }

const gold = rgb(1.6, 1.1, 0.3)
const fade_seconds: F32 = 1.4
const rising_speed: F32 = 13

pub type Motion = spurt | rise | spread

// `source` is the segment that it came from, and `age` is in seconds.
pub data Effect { motion: Motion, source: Shape, color: Rgb = white, age: F32 = 0 }

pub fn Effect.of(event: Event, grown: Tubes) -> Effect {
  match event {
    :grew(segment) => Effect {
      motion: :spurt,
      source: grown.shapes[segment],
      color: grown.mineral_at(segment).color(),
    }
    :joined(segment) => Effect { motion: :spread, source: grown.shapes[segment], color: gold }
    :touched(segment) => Effect { motion: :spread, source: grown.shapes[segment] }
    :lost_bubble(segment) => Effect { motion: :rise, source: grown.shapes[segment] }
  }
}

pub fn Effect.is_over(self) -> Bool {
  if @motion == :rise { @sprite().at.y < jar.surface_y } else { @age >= fade_seconds }
}

pub fn Effect.sprite(self) -> Sprite {
  progress = @age / fade_seconds
  (reach, opacity) = (sqrt(progress), (1 - progress).powi(2))
  match @motion {
    :spurt => Sprite {
      kind: :cloud,
      at: @source.at + @source.heading * reach * 3 - vec2(0, progress * 3),
      radius: @source.radius * 1.3 + reach * 3,
      color: @color,
      opacity,
    }
    :spread => Sprite { kind: :ring, at: @source.at, radius: 1 + reach * 5, color: @color, opacity }
    :rise => {
      trapped = bubble_on(@source)
      height = rising_speed * @age * @age / (@age + 0.5)
      Sprite { ..trapped, at: trapped.at + vec2(sin(height * 0.6) * 0.35, -height) }
    }
  }
}

// A bubble that's trapped in the top of a segment.
pub fn bubble_on(shape: Shape) -> Sprite {
  Sprite {
    kind: :bubble,
    at: shape.at - vec2(0, shape.radius + 0.65),
    radius: 0.65 + shape.girth * 0.42,
  }
}
