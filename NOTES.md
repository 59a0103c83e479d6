# Notes

## What must always hold
1. The helper is never seen, in any format or at any width, with the curtains or without. In every
   frame, the pillar, a curtain or the blanket hides the gap. The helper fits right under its corner,
   so the gap is that corner and the space down to the stairs.
2. One cousin is always resting, and all four corners are always held. Each cousin has a corner of
   their own, and the helper takes that of whoever is resting. The cushions may be empty in a
   changeover: whoever has no hand on the sofa is resting, and one lets go as the other takes hold.
3. Everybody gets an equal rest, and thanks the gap for it.
4. The sofa is solid. It keeps its shape, and never goes through a wall, the pillar, the stairs or
   anything on them.
5. Whoever is carrying has both hands on the sofa and a foot on a tread, and a planted foot doesn't
   slide.
6. Nobody can see or hear where the loop joins. What's ringing at the end carries on at the start. A
   browser with no GPU may hesitate there, which doesn't count.
7. A seed always makes the same film and sound, and another seed makes another. No two of a thousand
   seeds in a row share a house, a family or a sofa. Seeds that are 1,296 apart have the same sofa.
8. No cousin goes through another, and neither they nor the blanket go through the wall, the pillar
   or an obstacle, other than the marbles. Heads, elbows, knees, hands and feet also keep out of the
   sofa and the stairs, and no leg goes through a step. These don't count as going through
   something:
   - Upholstery is soft, so bodies, arms and legs may press into it.
   - The blanket gives way to whatever touches it, and its hem may hang over the edge of the stairs.
   - Curtains hang between the viewer and the stairs, so nothing collides with them.
   - A ducking cousin's bottom may brush the step behind by 7 cm, and a cousin's drawing may stray
     about 10 cm over the wall. That's only crayon going over the lines.
9. Whoever is speaking can be seen, and nothing ever seems to come from the helper. In every frame
   with a bubble, its speaker's eyes and mouth are in sight, and its tail ends nearer their face
   than any other face, even a hidden one, or the gap. A bubble keeps one speaker from start to end.
10. Sound and picture keep in step. Every step and voice belongs to something in that frame, and the
    helper never has a voice. The sound never clips.
11. `--no-curtains` takes away the curtains, with their rails and rings, and nothing else from the
    scenery. It makes the same film: the same house, family and sofa, the same way up, the same words
    at the same times, and byte for byte the same sound. Only two things may differ. Names may be in
    other places. And wherever a curtain hid the gap, the blanket stays over it and the rider carries
    on with their pastime, even through a pause, and even if that hides a face that isn't speaking.
12. Every cousin has a name or a bubble in every frame, even while they're hidden, and no name points
    at another cousin or at the helper's place.
    - A face is covered by anything that's drawn within 4 pixels of its middle, even an arm or a
      lollipop, and then its name has no pointer.
    - A pointer ends nearer its own cousin's face than the gap or any other face in sight, and crosses
      none of those.
    - A cousin who's in sight has a pointer, or else their name is nearer their face than any other in
      sight. Where two faces overlap there may be no room for either, and then the name has no pointer
      and may be nearer the wrong face.
    - A name may hop, but then stays for four frames or more, so that it doesn't flit.
13. An SVG looks the same whichever others share its web page. The one exception is the very same SVG
    pasted twice: if the first copy is hidden with `display: none`, the second loses its grain.

## Other rules that a viewer would notice
- Each cousin has a gait of their own.
- The loop is four storeys. On each, one cousin rides, there's one mishap (a low beam, a clock,
  clutter or marbles), and the cousins change places at the front.
- On each storey they pause with the helper's corner behind the pillar or a curtain, and the rider
  lifts the blanket right off, unless that curtain is down (rule 11).
- Each mishap gets one shout, for a second or more. The question is asked once, in the last storey's
  pause, for two seconds or more. Any cousin may shout or ask, and a shout may come as they walk up
  to the obstacle.
- Thanks is a bow to the gap, and lasts 24 frames. The next to rest then says "MY TURN" for 10.
- In a changeover, the cousin at the lower outer corner edges round to the front of the sofa, and
  the one at the upper outer corner crouches while the cousin behind them speaks.
- The near flight of stairs is only sketched until the cousins reach it, so that it doesn't hide them.
  A face that's behind the sketch counts as in sight.
- Faces are always drawn toward the viewer, and some letters are backward, on purpose.
- Each seed has two of the four keepsakes, which are the things on the wall that come in fives.
- The carpet and the curtains are never the color of the sofa.
- The scenery trembles, as everything else does.
- The blanket's tail is cloth. It hangs in uneven folds, sways, and crumples where it drags, plainly
  apart from the carriers. It has to hang over the gap, so a cousin may stand in front of it, with
  their feet on the carpet.
- A PPM picture looks as the SVG still does in a browser, and is the same alone or in the whole film.
  At width 900 the film takes no longer to make than to watch, in under 500 MB.
- A named pipe whose reader stops is a failed write, so the exit code is 1, and not 141.

## Other rules that a listener would notice
- A cousin's step starts in the frame in which that foot comes down on a tread, and each gait sounds
  different. Feet that ride or stay planted are silent, and one that's hardly lifted is soft.
- The helper's steps are unlike any gait's. There's one with each new dent while the sofa travels, up
  or down, and none in a frame in which it starts, stops or stands still.
- Each bubble is wordless babble that lasts through its frames and no longer, above the steps. Each
  cousin has a voice of their own. Shouts are louder, and the question rises.
- Each mishap's noise swells and fades as they go into it and out. None is a bump.
