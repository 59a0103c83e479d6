// Makes choices for a seed that no nearby seed makes too. There are few enough sofas that choosing
// at random would repeat one within a few dozen seeds.
import random

// Each pick uses up one digit of the seed, in a base that's the number of choices. `used` holds the
// digits so far, which shuffle the next pick so that neighboring seeds differ in many ways.
pub type Dealer { rest: Int, used: Int = 0 }

pub fn Dealer.new(seed: Int) -> Dealer { Dealer { rest: seed } }

// If the choices are the same for every seed, and can be combined in n ways, then any n seeds in a
// row get all n of those.
pub fn Dealer.pick<T: Copy>(edit self, choices: [T]) -> T {
  digit = @rest.floor_mod(choices.size)
  var shuffler = random.new(@used)
  @rest = @rest.floor_div(choices.size)
  @used = @used * choices.size + digit
  choices[(digit + shuffler.below(choices.size)) % choices.size]
}

test "seeds in a row get every combination once, on either side of 0 and at both ends" {
  first = each(Int.min_value(), -11, 0, Int.max_value() - 23)
  hands = List.filled_by(24, i => {
    var dealer = Dealer(first + i)
    [dealer.pick([1, 2, 3]), dealer.pick([1, 2]), dealer.pick([1, 2, 3, 4])]
  })

  expect Set.of(hands).size == 24
}
