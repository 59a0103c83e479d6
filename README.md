# Who Has the Other Corner

Draws an endless crayon animation of four cousins carrying a sofa up a spiral staircase. One of them
is always resting, and all four corners stay up. The other corner is always just behind the pillar, a
curtain or the blanket.

Each seed makes its own house, family and sofa, and its own evidence: dents in the carpet, a name
that's been scribbled out, a staring cat, and things on the wall that come in fives.

## Running it
Build it with `stet build`, and then:

    tmp/main --seed 7 --out sofa.svg             # the whole film, to open in a web browser
    tmp/main --seed 7 --frame 203 > thanks.svg   # one frame of it

A film is one animated SVG with no script, which loops every 96 seconds at 10 frames a second. It's
about 24 MB, so a browser takes a few seconds to open it. A viewer that can't animate shows its first
frame. A browser with no GPU may hesitate where the loop joins, by about a tenth of a second.

Stills and films can be pasted into one web page, and each looks as it does alone. But if the very
same one is there twice, don't hide the first copy with `display: none`, or the second loses its grain.

The seed is any 64-bit signed number, and is 1 if it's left out. Frames count from 0, and frame 960
is frame 0 again. The exit code is 2 for a bad option, and 1 if the output can't be written. If
whatever is reading standard output stops, so does the run, with 141.

Stopping a save with Ctrl-C leaves a hidden file beside it, such as `.sofa.ppm.….saving~`, which for a
film of pictures can be gigabytes. The next save to that name removes it.

## The names
Each cousin's name follows them about, and points at their face. While the middle of the face is
covered, the name stays but has no pointer. A pointer is also left out if it could be taken to mean
another cousin or the gap, and then the name is nearer its own cousin than any other who's in sight.

The limit is a crowd in which two faces overlap. There may be no room for that, and then the name has
no pointer and may be nearer the wrong one, as EZRA is in `--seed 18 --frame 109`. In seeds 0 to 799,
that happens in about one film in 30, for one or two frames.

## Taking the curtains down
`--no-curtains` leaves out the curtains, with their rails and rings, so that you can watch the cousins
behind them:

    tmp/main --seed 7 --no-curtains --out bare.svg

It works for the film and for `--frame`, as SVG or PPM. It's the same house, family and sofa, going up
the same way with the same words, though names may be in other places. It's accepted with WAV too,
and makes no difference to the sound.

The helper still isn't seen. In the two pauses where a curtain hid the other corner, the rider leaves
the blanket hanging over it, instead of lifting it for a shake. That may hide a face that isn't speaking.

## Making a video
Save the sound, and then pipe the pictures into an encoder, such as ffmpeg:

    tmp/main --seed 7 --out sofa.wav
    tmp/main --seed 7 --format ppm |
      ffmpeg -f image2pipe -c:v ppm -framerate 10 -i - -i sofa.wav \
        -c:v libx264 -pix_fmt yuv420p -c:a aac sofa.mp4

Use the same seed for both. AAC adds a moment of silence at each end, so for a video that loops with
no gap, use `-c:a flac sofa.mkv` instead.

`--format` is `svg`, `ppm` or `wav`. Without it, an `--out` name that ends in `.ppm` or `.wav` chooses
that format, and anything else is SVG.
- **ppm** is binary P6: one picture with `--frame`, or else all 960, back to back, written as they're
  made. `--width` is an even number from 180 to 1800, and is 900 if it's left out. The height is
  1160/900 of that, to the nearest even number. At 900 the film is 3 GB, so it's best piped. It takes
  about 14 seconds on four cores or 45 on one, and 70 MB of memory.
- **wav** is mono and 16-bit, with 44,100 samples a second, for exactly 96 seconds. Frame F begins at
  sample 4410 × F. There are the cousins' steps and voices, and a fourth, deeper set of steps. A
  draught blows under the beam, the clock ticks, the sofa's springs creak as it's heaved, and the
  marbles rattle.

`--width` is refused with SVG or WAV, and `--frame` with WAV.

## What's proved
These hold for every seed. They're about the plan of each frame: where things are, and who does what.
That the pictures and the sound follow the plan is only tested.
- **One cousin rests.** In every frame exactly one isn't carrying, and the helper has that one's corner.
- **The rests are fair.** The cousins rest in turn, for equal times, and each ends their rest by
  thanking the gap, in their own words.
- **The helper's corner is covered.** The blanket is all the way down over it, unless the program finds
  that the pillar or a curtain hides it. A curtain that's been taken down never counts. That the program
  finds this correctly is only tested.
- **Taking the curtains down changes neither the sofa's way up nor what's said,** in any frame. That
  `--no-curtains` takes them down, and leaves the house, the family and the sound alone, is only tested.
- **The sofa is solid.** In every frame it's unbent, and 3 cm or more from the wall, the pillar, the
  stairs and the obstacles. No corner moves as much as 17 cm from one frame to the next. Nothing is said
  of the moments between frames.
  - The proof rests on measuring every position of the sofa on the lowest storey. It's only tested
    that the measuring is right, that the higher storeys are like the lowest, and that the sofa doesn't
    change length between storeys.
  - Obstacles are measured as rods with round ends. Their drawings can stick out of those, as the
    corners of the books do.
- **The loop comes back to where it began.** After 960 frames the sofa is four storeys straight up,
  and turned the same way. Everyone has the same job and is at the same point in their stride, and the
  scenery is at the same point in its trembling. That everything else comes back is only tested.
- **The helper has no voice.** A voice only starts in a frame in which a cousin has those words to say.
  That every bubble gets a voice, which lasts as long as it does, is only tested.
- **A cousin's step only sounds when their foot comes down,** and in their own gait. That no step is
  left out, and when the helper's are heard, is only tested.
- **A PPM picture keeps the page's shape.** Its height is the nearest even number to 1160/900 of its
  width.

The compiler also checks that making a picture or the sound uses no clock, file or outside
randomness, so a seed always makes the same film.

## What's only tested
A seed chooses one of 288 routes, each a length of sofa, an order of resting and an order of mishaps.
The tests try 36, which have every length of sofa with every pair of storeys that can follow one
another, and all twelve changeovers at the loop's join. They try 12 more with the curtains down, which
have every length of sofa on every kind of storey.

All 288 are tried for what's said. Each mishap gets one shout of a second or more, the question is
asked once for two seconds or more, and thanks and "MY TURN" have their own frames. Each has one
speaker.

These are tried in every frame of those 48 routes, for every build and gait, and every pastime:
- Carriers have both hands on their corner and a foot on a tread. Planted feet don't slide, no
  carrier's limb is stretched, no head moves half a metre from one frame to the next, and the rider
  stays on the cushions.
- No head, body, arm or leg is in the wall, the pillar, an obstacle or another cousin, and no carrier
  is in the helper's place. The marbles may be trodden on.
- No head is in the sofa, and no elbow, knee, hand or foot is in the sofa or the stairs. No leg
  goes through a step, measured along its middle from the hip to the toe. A carrier's hips, taken as
  a ball as wide as the body, brush a step by 7 cm at most.
- The blanket's tail and middle keep out of the wall, the pillar and the obstacles, but for the
  marbles.

In every changeover, with every length of sofa, the speaker's eyes and mouth are clear of the
curtains and of the outer cousin beside them. That's tried for every build and gait of both, and
every hairstyle.

These are tried on the finished frames of those routes, each with one seed's family and strokes:
- In every frame the pillar, a curtain or the blanket is drawn over the helper's corner and the space
  under it, and neither that corner nor the stairs behind show through.
- Every frame has the sofa and just four people, with hands drawn on three corners, and each planted
  foot on a tread that's colored in. Each face is in sight for at least 60% of its carrying, and 40%
  of its ride and its thanks. In other films a face may be seen a little less.
- In every frame with a bubble, nothing is drawn over its speaker's eyes or mouth, not even a hair,
  unless it's as faint as the sketched stairs. Its tail keeps off the other faces, and ends nearer
  the speaker's than any other, or the helper's place. Frames of random seeds are tried too.
- Each cousin's thanks can be read, in a bubble that points at them.
- Names and bubbles keep off the faces and off each other, and every bubble has a tail.
- A face whose middle is covered has no pointer. A pointer ends nearer its own face than the gap or any
  other face in sight, and crosses none of those. Frames of random seeds are tried too.
- Nine in ten names of cousins in sight have a pointer, and the rest are nearest their own face. A name
  that hops stays for four frames.
- Each obstacle is drawn in the place that the sofa is measured against.
- The cat stares at the helper's corner, and dents are drawn under it.
- The frames round the join match those a loop later, stroke for stroke.
- Nobody has a foot drawn on the blanket in a changeover, or both feet at any time.
- A step is cued just when a foot comes down, and the helper's with each new dent while the sofa
  travels, and never at a standstill. A voice is heard in just the frames that have its speaker's
  bubble, and is louder there than all the rest.
- The same sounds are cued with the curtains or without. On the 12 routes without, all that moves but
  the names is drawn just the same, except while the helper's corner would be behind a curtain.

These are tried on samples:
- A still's SVG has just the frame's marks, in order and with solid fills, and the animation shows the
  same as the stills. The tests read the animation themselves, and don't time it in a browser.
- A still has the same colors with another in its web page. No two of five stills and three films give
  a class different styles, or share an id. In Chromium, two stills and a film each look just the same
  with another SVG in the page, shown or hidden.
- Three PPM pictures, 900 and 1800 wide, match Chromium's pictures of their SVG stills, if Chromium is
  there to ask. At five widths, somebody standing behind what hides the gap would change no pixel.
- One whole film of pictures is made within 96 seconds and 500 MB, and stops with its reader. Eight of
  its pictures are compared with `--frame`'s, and so are four of a whole film with `--no-curtains`.
- Every piece of scenery trembles, and so do the title and the names.
- The blanket's tail has an outline with hollows and creases of uneven lengths. It sways, and its
  crumples lie on the stairs.
- The gaits, the helper and the mishaps differ in their spectra, and the voices in pitch. Shouts are
  louder, and only the question rises. A mishap's noise is heard while they're in it, and only then.
- A sound starts on its frame's first sample, and carries on over the join with no click. The track is
  scaled so that its loudest sample is 3 dB short of clipping.
- Each cousin steps in the rhythm of their own gait, and no two gaits move a cousin alike.
- The walls, windows, pillar, curtains and stairs are drawn from the seed's own house.
- `--no-curtains` keeps a seed's house, family, sofa and route, and takes nothing but the curtains from
  the scenery. Seed 7's sound is the same, byte for byte.
- Five names are listed, and only the fifth is scribbled out. Keepsakes have a place to spare.
- No two of a thousand seeds in a row make the same house, family or sofa.

## What isn't checked
No test can say that the sound is gentle or that the tail looks like cloth, and none runs ffmpeg.

NOTES.md allows all of these, and no test holds them to the figures.
- Bodies, and limbs between their joints, aren't kept out of the upholstery. The rider sinks in by up
  to 11 cm, and a carrier's chest by up to 8 cm.
- Hair, skirts and what the rider holds are only drawn, and aren't kept out of things. The drawing of
  a cousin can stray about 10 cm over the wall.
- The blanket isn't kept out of the sofa, the stairs or the cousins. Whoever bows to it may have
  their head in its folds, and a wide stride may catch the edge of its crumples. Its hem may hang over
  the edge of the stairs.
- The curtains are drawn in front of everyone, and nothing is measured against them, not even the
  sofa.

## Where things are
All in src/:
- **What happens:** rota (who rests), route (the sofa's way up), sofa, tower, gait, pose, resting and
  hiding.
- **How it looks:** house, scenery, obstacles, upholstery, family, figure, blanket, drape, words, names
  and evidence. party and film put them in order.
- **How it sounds:** score says what starts in each frame, foley and voice make the sounds, and
  soundtrack mixes them.
- **The materials:** dealer, geometry, colors, crayon, letters, grain, flipbook and canvas, and the
  formats svg, ppm and wav.
- **The proofs** that aren't beside their code: clearance and looping. The build does
  clearance's measuring, which is why stet notes that `survey` is slow to work out.
- **Tests with no module:** bodies keeps people and the blanket out of things. samples, watching,
  viewer and listening are helpers, for the routes to try, finished frames, reading SVG and measuring
  sound.
