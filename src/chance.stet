// Plain random choices. dealer.stet has the ones that neighboring seeds mustn't share.
import random

pub fn pick<T: Copy>(edit rng: random.Rng, choices: [T]) -> T { choices[rng.below(choices.size)] }
