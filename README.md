# Who Has the Other Corner

This program draws an endless crayon film of four cousins carrying a sofa up a spiral staircase. One
of them is always resting, and yet all four corners stay up. Whoever has the other corner, the helper,
is always just behind the pillar, a curtain or the blanket.

Each seed makes its own house, family and sofa. Each has its own evidence of the helper, too: dents in
the carpet, a name that's been scribbled out, a staring cat, and things on the wall that come in fives.

## Making a film
Run these in the project's folder, and then open sofa.svg in a web browser:

    stet build
    tmp/main --seed 7 --out sofa.svg                 # the whole film
    tmp/main --seed 7 --frame 203 > thanks.svg       # one frame of it
    tmp/main --seed 7 --no-curtains --out bare.svg   # the same film, with the curtains down

The film is one animated SVG with no script, which loops every 96 seconds at 10 frames a second. The
seed is any 64-bit signed number, and is 1 if you leave it out. Frames count from 0, and frame 960 is
frame 0 again. You can paste several stills and films into one web page.

`--no-curtains` lets you watch the cousins behind the curtains, in any picture or film. It makes no
difference to the sound, and the helper still isn't seen.

The exit code is 2 for a bad option, and 1 if the output can't be written. If whatever is reading
standard output stops, the run ends quietly with 141.

## Making a video
Save the sound, and then pipe the same seed's pictures into an encoder, such as ffmpeg:

    tmp/main --seed 7 --out sofa.wav
    tmp/main --seed 7 --format ppm |
      ffmpeg -f image2pipe -c:v ppm -framerate 10 -i - -i sofa.wav \
        -c:v libx264 -pix_fmt yuv420p -c:a aac sofa.mp4

AAC adds a moment of silence at each end. For a video that loops with no gap, end the command with
`-c:a flac sofa.mkv` instead.

`--format` is `svg`, `ppm` or `wav`. Without it, an `--out` name that ends in `.ppm` or `.wav` chooses
that format, and any other name gets SVG.
- **PPM** is binary P6. You get one picture with `--frame`, or else all 960, written back to back as
  they're made. `--width`, which is only for PPM, is an even number from 180 to 1800, and is 900 if
  you leave it out. At 900 the film is 3 GB, so it's best piped. It takes about 14 seconds on four
  cores or 45 on one, and 70 MB of memory.
- **WAV** is mono and 16-bit, with 44,100 samples a second, for exactly 96 seconds. It's always the
  whole film, so `--frame` is refused. Frame F begins at sample 4410 × F. You'll hear the cousins'
  steps and voices, and a fourth, deeper set of steps. A draught blows under the beam, the clock
  ticks, the sofa's springs creak as it's heaved, and the marbles rattle.

## Limits
- An SVG film is about 24 MB, so a browser takes a few seconds to open it. A browser with no GPU may
  hesitate for about a tenth of a second where the loop joins. A viewer that can't animate shows the
  first frame.
- If the very same SVG is in a web page twice, don't hide the first copy with `display: none`, or the
  second loses its grain.
- Each cousin's name follows them about, and usually points at their face. Where two faces overlap, a
  name may have no pointer and be nearer the wrong one, as EZRA is in `--seed 18 --frame 109`. In seeds
  0 to 799, that happens in about one film in 30, for one or two frames.
- With the curtains down, names may be in other places. In the two pauses that had a curtain, the
  blanket stays over the other corner, which may hide a face that isn't speaking.
- Stopping a save with Ctrl-C leaves a hidden file beside it, such as `.sofa.ppm.….saving~`, which can
  be gigabytes. The next save to that name removes it.

## What's proved
The proofs hold for every seed. They're about the plan of each frame: where things are, and who does
what. That the pictures and the sound follow the plan is only tested.
- **One cousin rests.** In every frame exactly one isn't carrying, and the helper has that one's corner.
  They rest in turn, for equal times, and each ends their rest by thanking the gap in their own words.
- **The helper's corner is covered.** The blanket is all the way down over it, unless the program finds
  that the pillar or a curtain hides it. A curtain that's been taken down never counts. That the program
  finds this correctly is only tested.
- **The sofa is solid.** In every frame it's unbent, and 3 cm or more from the wall, the pillar, the
  stairs and the obstacles. No corner moves as much as 17 cm from one frame to the next, but nothing is
  said of the moments between frames. The proof rests on measuring the lowest storey. It's only tested
  that the measuring is right, that higher storeys are alike, and that the sofa keeps its length between
  them. Obstacles are measured as rods with round ends, and their drawings can stick out of those.
- **The loop comes back to where it began.** After 960 frames the sofa is four storeys straight up, and
  turned the same way. Everyone has the same job and is at the same point in their stride, and the
  scenery is at the same point in its trembling. That everything else comes back is only tested.
- **Voices and steps have a cause.** A voice only starts when a cousin has those words to say, so the
  helper has none. A cousin's step only sounds when their foot comes down, and in their own gait. That
  none is left out, how long a voice lasts and when the helper's steps are heard are only tested.
- **Taking the curtains down changes neither the sofa's way up nor what's said.** The rest of what
  `--no-curtains` does is only tested.
- **A PPM picture keeps the page's shape.** Its height is the nearest even number to 1160/900 of its
  width.

The compiler also checks that the pictures and the sound use no clock, file or outside randomness, so
a seed always makes the same film.

## What's only tested
A seed chooses one of 288 routes, each a length of sofa, an order of resting and an order of mishaps.
The tests follow 48 of them, which between them have every changeover, and every kind of storey with
the curtains up and down. On those, they measure bodies for every build, gait and pastime, and look at
the finished frames of one seed's family. The numbers below are those of the rules in NOTES.md.
- **The helper is never seen (1).** Something is drawn over the gap in every frame, and nothing shows
  through it. In samples at five widths, somebody standing there would change no pixel.
- **The cousins carry, rest and give thanks (2, 3 and 5).** Every frame has four people, with hands on
  three corners and feet that stay put on the treads. No carrier's limb is stretched, no head jumps half
  a metre, and each thanks can be read. A face is in sight for at least 60% of its carrying and 40% of
  its ride and its thanks, though in other films it may be a little less.
- **Nothing goes through anything (4 and 8).** Bodies and the blanket are measured in every frame, and
  each obstacle is drawn where it's measured. The marbles may be trodden on, and hips may brush a step
  by 7 cm.
- **The loop has no join (6).** The frames round it match those a loop later, stroke for stroke, and
  the sound carries on with no click.
- **Seeds differ (7).** No two of a thousand in a row make the same house, family or sofa.
- **Speakers can be seen (9).** Nothing stronger than the sketched stairs is over a speaker's eyes or
  mouth, and their bubble points at them. Random seeds are tried too, and what's said is checked on all
  288 routes.
- **Sound keeps in step (10).** Steps and voices start in the frames that show them, and the track
  stays 3 dB short of clipping. Samples of the gaits, voices and mishaps sound different.
- **Only the curtains come down (11).** In samples, the other scenery and the sound stay the same. So
  does all that moves but the names, except while a curtain hid the gap.
- **Names belong to their cousins (12).** They keep off the faces, don't flit and never point at the
  wrong place, and nine in ten of those in sight have a pointer. Random seeds are tried too.
- **SVGs can share a page (13).** No two of eight samples clash in a class or an id, and three look the
  same in Chromium with another beside them.
- **The files show the frames.** On samples, a still has just its frame's marks, and the SVG and PPM
  films match their stills. The tests read the animation themselves, and don't time it in a browser.
  Three PPM pictures, 900 and 1800 wide, match Chromium's, if it's installed. One PPM film is held to
  its time and memory.
- **The details are there.** Tests look for the evidence, the seed's own house, each cousin's gait, the
  trembling and the folds of the blanket. Nobody stands on the blanket with both feet.

## What isn't checked
No test can say that the sound is gentle or that the blanket looks like cloth, and none runs ffmpeg.
Rule 8 allows the following, and no test holds them to these figures.
- Bodies and limbs may press into the upholstery. The rider sinks in by up to 11 cm, and a carrier's
  chest by up to 8 cm.
- Hair, skirts and what the rider holds aren't kept out of things, and the drawing of a cousin can stray
  about 10 cm over the wall.
- The blanket isn't kept out of the sofa, the stairs or the cousins. Whoever bows to it may have their
  head in its folds, a wide stride may catch its edge, and its hem may hang over the edge of the stairs.
- The curtains are drawn in front of everyone, and nothing is measured against them.

## Where things are
The code is in src/. To follow a picture, start at main, and read these in order:
1. **film** chooses a seed's things.
2. **layout** draws the scenery, and **scene** draws what moves. Each part gets a sheet from **sheets**,
   which proves that no two parts have the same number.
3. **sight** judges whose face can be seen. **finishing** then adds the names, whose places **names**
   plans by the costs in **crowd**.
4. **output** writes the result, through **svg**, **ppm** or **wav**.

What happens is in rota, route, gait, pose, resting and hiding, and the sound is in score, foley, voice
and soundtrack. The longer proofs are in clearance and looping. The build does clearance's measuring,
which is why stet notes that `survey` is slow to work out.

Most tests are beside their module. bodies, curtains and sharing have no module, and samples, watching,
viewer and listening are the tests' helpers. The scripts in test/ try the built program. To check
everything, run `stet prove --thorough` and `stet test --thorough --scripts`.
