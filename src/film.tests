fn sofa_of(film: Film) -> (upholstery.Upholstery, sofa.Length) {
  (film.party.upholstery, film.party.route.length)
}

test "seeds 15 and 35 make different sofas" { expect sofa_of(Film(15)) != sofa_of(Film(35)) }

test "a seed always makes the same film" (seed: Int) { expect Film(seed) == Film(seed) }

test "no two of a thousand seeds in a row make the same house, family or sofa" (seed: Int) {
  first = min(seed, Int.max_value() - 999)
  films = List.filled_by(1000, i => Film(first + i))
  expect Set.of(films.map(film => sofa_of(film))).size == 1000
  expect Set.of(films.map(film => film.home)).size == 1000
  expect Set.of(films.map(film => film.party.cousins)).size == 1000
}

type Bit = Int where 0 <= it < 64

test "every bit of the seed counts, in the house and the family" (seed: Int, bit: Bit) {
  other = seed ^ if bit == 63 { Int.min_value() } else { 1 << bit }
  expect Film(seed).home != Film(other).home
  expect Film(seed).party.cousins != Film(other).party.cousins
}

test "the sofa stands out from the carpet and the curtains" (seed: Int) {
  film = Film(seed)
  expect not [film.home.carpet, film.home.curtains].has(film.party.upholstery.color)
}
