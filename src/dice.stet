// Random choices, for the modules that invent things.
import random { Rng }

pub fn pick<T: Copy>(edit rng: Rng, choices: [T]) -> T {
  require not choices.is_empty()

  choices[rng.below(choices.size)]
}
