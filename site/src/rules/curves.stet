// Smooth shapes, from which rivers are made.
import math { tau }
import random { Rng }

pub fn uniform(edit rng: Rng, low: F64, high: F64) -> F64 { blend(low, high, rng.float()) }

pub fn blend(from: F64, to: F64, share: F64) -> F64 { from + (to - from) * share }

// Rises smoothly from 0 where `value` is `from`, to 1 where it's `to`.
pub fn ease(value: F64, from: F64, to: F64) -> F64 {
  share = ((value - from) / (to - from)).clamp(0.0, 1.0)
  share * share * (3.0 - 2.0 * share)
}

expect [ease(1.0, 2.0, 4.0), ease(3.0, 2.0, 4.0), ease(1.0, 4.0, 2.0)] == [0.0, 0.5, 1.0]

pub type Wave { height: F64, length: F64, phase: F64 }

// A sine wave of roughly this height and length.
pub fn Wave.new(edit rng: Rng, height: F64, length: F64) -> Wave {
  Wave {
    height: height * uniform(edit rng, 0.75, 1.0),
    length: length * uniform(edit rng, 0.85, 1.2),
    phase: uniform(edit rng, 0.0, tau),
  }
}

pub fn Wave.at(self, x: F64) -> F64 { @height * (tau * x / @length + @phase).sin() }
