# Who Has the Other Corner

Draws an endless crayon animation of four cousins carrying a sofa up a spiral staircase. One of them
is always resting, and all four corners stay up. The other corner is always just behind the pillar, a
curtain or the blanket.

Each seed makes its own house, family and sofa, and its own evidence: dents in the carpet, a name
that's been scribbled out, a staring cat, and things on the wall that come in fives.

## Running it
Build it with `stet build`, and then:

    tmp/main --seed 7 --out sofa.svg             # the whole film, to open in a web browser
    tmp/main --seed 7 --frame 203 > thanks.svg   # one frame of it

A film is one animated SVG with no script, which loops every 96 seconds at 10 frames a second. It's
about 22 MB, so a browser takes a few seconds to open it. A viewer that can't animate shows its first
frame.

The seed is any 64-bit signed number, and is 1 if it's left out. Frames count from 0, and frame 960
is frame 0 again. The exit code is 2 for a bad option, and 1 if the picture can't be written.

## What's proved
- In every frame exactly one cousin is off carrying duty, and the helper is given that one's corner.
- The cousins rest in turn, for equal times, and each is thanking the gap in the frame before they
  go back to carrying.
- The blanket is told to hang all the way down over the helper's corner, unless that corner is
  reckoned to be behind the pillar or a curtain. That reckoning, and the drawing, are only tested.

## What's only tested
These are tried in every frame, for every length of sofa, mishap, build and gait that a seed can
choose:
- The sofa keeps its shape, and clears the wall, the pillar, the stairs and the obstacles.
- Carriers have both hands on their corner and a foot on a tread. Planted feet don't slide, no limb is
  stretched, and heads and hips clear the tower and the obstacles.
- The sofa and the cousins' heads never jump, even where the loop joins.

These are tried in every frame of those same routes, with one seed's crayon strokes:
- The pillar, a curtain or the blanket is drawn over the helper's corner and the space under it.

These are tried on samples:
- The picture after the last frame matches the first, and the animation shows the same as the stills.
- A seed repeats its film, and other seeds differ.

Nothing checks that elbows, knees, hair and the blanket keep out of things.

## Where things are
All in src/:
- **What happens:** rota (who rests), route (the sofa's way up), sofa, tower, gait, pose, resting and
  hiding.
- **How it looks:** house, scenery, obstacles, upholstery, family, figure, blanket, words and evidence.
  party and film put them in order.
- **The materials:** geometry, colors, crayon, letters, flipbook and svg.
