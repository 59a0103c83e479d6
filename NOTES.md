# Notes

## Open questions
- The spec has one cousin "always resting", and also has them take turns. While two cousins change
  places, the cushions are empty for a few seconds. The cousin who has no hand on the sofa counts as
  resting, and one lets go in the very frame in which the other takes hold.
- The spec doesn't say how big the helper is. It's taken to be small enough to stand right under its
  corner, so "the gap" is that corner and the space from there down to the stairs.
- The spec has the sofa solid, and doesn't say how soft it is. Bodies, arms and legs may press into
  the upholstery, so long as heads, elbows, knees, hands and feet stay outside it.
- Should a cousin always be in sight while they speak? The one at the lower inner corner can bow behind
  their neighbor for a second of their thanks (seed 7, frame 923), and "WHO HAS THE OTHER CORNER?" can
  come from behind the pillar (seed 0, frame 815) or a curtain. To stop that, they'd have to stand
  somewhere else, or another cousin would have to ask.
- Should names and bubbles hold still? Each frame places them afresh, so a name hops to the other side
  of its cousin some 17 times in a film, and a bubble about once in two films. They could glide
  instead, but would then cross faces.
- The spec has every seed make a different sofa, but there are only 1,296 sofas. They're dealt out in
  turn, so seeds that are 1,296 apart have the same one, in another house and with another family.

## What must always hold
1. The helper is never seen. In every frame, the pillar, a curtain or the blanket hides the gap.
2. One cousin is always resting, and all four corners are always held.
3. Everybody gets an equal rest, and thanks the gap for it.
4. The sofa is solid. It keeps its shape, and never goes through a wall, the pillar, the stairs or
   anything on them.
5. Whoever is carrying has both hands on the sofa and a foot on a tread, and a planted foot doesn't
   slide.
6. Nobody can see where the loop joins.
7. A seed always makes the same film, and another seed makes another. No two of a thousand seeds in a
   row share a house, a family or a sofa.
8. No cousin goes through another, and neither they nor the blanket go through the wall, the pillar
   or an obstacle, other than the marbles. Heads, elbows, knees, hands and feet also keep out of the
   sofa and the stairs, and no leg goes through a step.

## Other rules that a viewer would notice
- Each cousin has a corner of their own. The helper takes the corner of whoever is resting.
- The loop is four storeys. On each, one cousin rides, there's one mishap (a low beam, a clock,
  clutter or marbles), and the cousins change places at the front.
- On each storey they pause with the helper's corner behind the pillar or a curtain, and the rider
  lifts the blanket right off.
- The near flight of stairs is only sketched until the cousins reach it, so that it doesn't hide them.
- Faces are always drawn toward the viewer, and some letters are backward, on purpose.
- Every seed has the dents, the scribbled name and the cat, and two of four keepsakes.
- The carpet and the curtains are never the color of the sofa.
- There's no sound.
