# Notes

## Open questions
- How far may a cousin brush a step? The owner allows as much as README.md gave, but it gave a
  figure only for the wall. It's taken to mean as far as they did then. With the hips measured as a
  ball as wide as the body, that's 7 cm at worst (seed 196, frame 497).

## What must always hold
1. The helper is never seen. In every frame, the pillar, a curtain or the blanket hides the gap. The
   helper fits right under its corner, so the gap is that corner and the space down to the stairs.
2. One cousin is always resting, and all four corners are always held. The cushions may be empty in
   a changeover: whoever has no hand on the sofa is resting, and one lets go as the other takes
   hold.
3. Everybody gets an equal rest, and thanks the gap for it.
4. The sofa is solid. It keeps its shape, and never goes through a wall, the pillar, the stairs or
   anything on them.
5. Whoever is carrying has both hands on the sofa and a foot on a tread, and a planted foot doesn't
   slide.
6. Nobody can see where the loop joins.
7. A seed always makes the same film, and another seed makes another. No two of a thousand seeds in a
   row share a house, a family or a sofa. There are 1,296 sofas, which is enough, so seeds that far
   apart have the same one.
8. No cousin goes through another, and neither they nor the blanket go through the wall, the pillar
   or an obstacle, other than the marbles. Heads, elbows, knees, hands and feet also keep out of the
   sofa and the stairs, and no leg goes through a step. These don't count as going through
   something:
   - Upholstery is soft, so bodies, arms and legs may press into it.
   - The blanket gives way to whatever touches it.
   - Curtains hang between the viewer and the stairs, so nothing collides with them.
   - A ducking cousin's bottom may brush the step behind, and a cousin's drawing may stray about 10
     cm over the wall. That's only crayon going over the lines.
9. Whoever is speaking can be seen, and nothing ever seems to come from the helper. In every frame
   with a bubble, its speaker's eyes and mouth are in sight, and its tail ends nearer their face
   than any other face, even a hidden one, or the gap. A bubble keeps one speaker from start to end.

## Other rules that a viewer would notice
- Each cousin has a corner and a gait of their own. The helper takes the corner of whoever is
  resting.
- The loop is four storeys. On each, one cousin rides, there's one mishap (a low beam, a clock,
  clutter or marbles), and the cousins change places at the front.
- On each storey they pause with the helper's corner behind the pillar or a curtain, and the rider
  lifts the blanket right off.
- Each mishap gets one shout, for a second or more. The question is asked once, in the last storey's
  pause, for two seconds or more. Any cousin may shout or ask, and a shout may come as they walk up
  to the obstacle.
- Thanks is a bow to the gap, and lasts 24 frames. The next to rest then says "MY TURN" for 10.
- In a changeover, the cousin at the lower outer corner edges round to the front of the sofa, and
  the one at the upper outer corner crouches while the cousin behind them speaks.
- Names may hop. A hidden cousin keeps their name, since it lets a viewer count to four. A name has
  no pointer while it would cross the face of whoever is speaking.
- The near flight of stairs is only sketched until the cousins reach it, so that it doesn't hide them.
  A face that's behind the sketch counts as in sight.
- Faces are always drawn toward the viewer, and some letters are backward, on purpose.
- Every seed has the dents, the scribbled name and the cat, and two of four keepsakes.
- The carpet and the curtains are never the color of the sofa.
- There's no sound.
