# Reviews

## 2027-01-07, a second look, where the first didn't (8dce4e0)
**No bug found.**

### For the owner to decide
No rule plainly forbids these. The first is the one that a viewer is likeliest to notice.
1. **A name can point at the wrong cousin, or at the helper's place.** Rule 9 in NOTES.md only covers
   bubbles, and a name's color still matches its owner's clothes.
   - `--seed 117 --frame 138`: NELL is written just over Tom, and its pointer ends on his head, though
     Nell is in plain view below him. That lasts from frame 127 to 149. In 158 of seeds 0 to 199, a
     pointer at some time ends on another's head while both are in sight, mostly for a moment.
   - `--seed 181 --frame 625`: Vic is hidden, so VIC and UMA both point at Uma, from frame 617 to 633.
     All 200 seeds have a moment like that.
   - `--seed 66 --frame 398 --no-curtains`: Mo is hidden behind the blanket's tail, and MO points at the
     tail, as if Mo were the one under it. It points there in frames 370, 380 and 390 too.
2. **The SVG film stalls briefly at the join, in a browser that's struggling.** Headless Chromium, on
   four cores with no GPU, showed only 5 to 8 of the 10 frames a second. In two whole plays of seed 7,
   the longest stall was at the join, 0.32 and 0.33 s, where the usual wait is about 0.13 s. Ten more
   joins stalled for 0.23 to 0.43 s. Other stalls reached 0.30 s, so it hardly stands out there, and I
   couldn't try a real screen. The frames themselves join cleanly, so a video isn't affected. Rule 6
   says that nobody can see the join, so watch it once in your own browser.
3. **Two SVGs pasted into one web page spoil each other's colors.** With the text of
   `--seed 7 --frame 203` and then `--seed 11 --frame 281` in one HTML file, the first has a black
   curtain and blots for its title and bubble, and the second has green stairs. Both are right as files,
   or in `<img>`. README.md doesn't say which ways are meant to work.
4. **A dozing rider's face can be hidden for 11 seconds on end:** Nell's, in frames 290 to 399 of
   `--seed 66 --no-curtains`. With the curtains it's 6.7 s. So the 40% of a ride that README.md gives for
   the tested films doesn't quite hold for all: 5 of seeds 0 to 599 have a ride of 39% without curtains.
   With them, the least is 43%. This adds to the first point of the review below.

### What was tried
- **The project's tests of finished frames and sound, on 240 other seeds** in place of their 48 films, a
  third without curtains. They cover feet on treads and off the blanket, hands, the cat, dents, tags,
  the join, steps, and voices above the rest. All passed but the 40% above, which stopped at seed 788956.
- **Playing the film in real time** in Chromium, and in an `<img>`. With its animation taken out, it's
  frame 0, pixel for pixel.
- **All 811 widths,** for one frame. Each has the right size, and in each of 48 patches its average color
  is within 2 in 255 of the picture at 900.
- **The beam** is never drawn over a head that's nearer than it, in 200 seeds.
- **By eye:** about 60 frames of a dozen seeds, with the join, the four mishaps and climbing on.
- **Options and output:** a value for `--no-curtains`, joined short options, `-` and an empty name, a name
  that isn't UTF-8, a folder, a private file, appending through /dev/stdout, and a closed output.

## 2027-01-07, after `--no-curtains` (cd61334)
**No bug found.**

### For the owner to decide
The first two follow from gaps that NOTES.md and README.md already name.
1. **Taking the curtains down can hide a face that was in sight.** The open question in NOTES.md
   speaks of the blanket's tail, but the rider is affected too, since they carry on with their pastime
   instead of shaking the blanket. In 169 of seeds 0 to 399, some face is in sight with the curtains
   and hidden without them, for up to 3.6 seconds. In all, the option still shows more faces than it
   hides.
   - `--seed 208 --frame 845`: with the curtains, Gus sits up in plain view. With `--no-curtains` he
     dozes out of sight, from frame 837 to 874 but for two, and only his hat shows.
   - `--seed 7 --frame 129`: with `--no-curtains`, Tess's lollipop is over the middle of her face.
2. **The blanket's hem is drawn over the outside of the stairs,** as if it came through them, at the
   lower left of `--seed 7 --frame 140 --no-curtains` and `--seed 11 --frame 636 --no-curtains`. The
   curtain mostly hides that place when it's up. README.md says that the blanket isn't kept out of the
   stairs.
3. **Ctrl-C while saving leaves a large hidden file.** Stopping `--out k.ppm` after two seconds left
   `.k.ppm.….saving~`, of 400 MB, and a whole film is 3 GB. An earlier k.ppm is unharmed, and the next
   save to that name removes the leftover. That's how Stet's library saves, but README.md doesn't
   mention it.

### What was tried
- **The helper:** the gap is drawn over in every frame of 2,000 seeds, half of them without curtains.
- **Speakers:** in every frame with a bubble in 4,000 seeds, half without curtains, the speaker's face
  is clear, and the tail ends nearest to it.
- **The wall and the pillar:** in 400 seeds without curtains, every head is drawn on the right side of
  the pillar. No blanket's tail is drawn over the wall, and a cousin strays over it by 11 cm at most
  (seed 180, frame 778), which is the "about 10 cm" that's allowed.
- **The clutter:** the pile of books is drawn larger than the shape that the proof measures, but the
  sofa's frame and legs still miss it by 7 cm.
- **By eye:** about 130 frames of seeds 0, 7, 11 and 208, with every tenth frame of seed 11's loop.
- **The animation:** Chromium, paused at nine times that include the join and the eleventh loop, shows
  just what it shows for the stills.
- **The sound:** 62 seeds, with the least and the greatest, are all different, 96 seconds long, free of
  clipping and of a jump at the join, and the same with the option or without.
- **Without the option,** four seeds' films, stills, pictures and sounds are byte for byte those of the
  build before the ticket.
- **Options and output:** the ends of each range, bad and repeated options, odd file names, a link, a
  full disk, a closed pipe, a named pipe, and two runs saving to one file.
- **The largest film,** at width 1800, takes 31 s and 213 MB. At 900 it takes 10 s and 68 MB.
