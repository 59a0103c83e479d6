# Reviews

## 2027-01-07, after `--no-curtains` (cd61334)
**No bug found.**

### For the owner to decide
The first two follow from gaps that NOTES.md and README.md already name.
1. **Taking the curtains down can hide a face that was in sight.** The open question in NOTES.md
   speaks of the blanket's tail, but the rider is affected too, since they carry on with their pastime
   instead of shaking the blanket. In 169 of seeds 0 to 399, some face is in sight with the curtains
   and hidden without them, for up to 3.6 seconds. In all, the option still shows more faces than it
   hides.
   - `--seed 208 --frame 845`: with the curtains, Gus sits up in plain view. With `--no-curtains` he
     dozes out of sight, from frame 837 to 874 but for two, and only his hat shows.
   - `--seed 7 --frame 129`: with `--no-curtains`, Tess's lollipop is over the middle of her face.
2. **The blanket's hem is drawn over the outside of the stairs,** as if it came through them, at the
   lower left of `--seed 7 --frame 140 --no-curtains` and `--seed 11 --frame 636 --no-curtains`. The
   curtain mostly hides that place when it's up. README.md says that the blanket isn't kept out of the
   stairs.
3. **Ctrl-C while saving leaves a large hidden file.** Stopping `--out k.ppm` after two seconds left
   `.k.ppm.….saving~`, of 400 MB, and a whole film is 3 GB. An earlier k.ppm is unharmed, and the next
   save to that name removes the leftover. That's how Stet's library saves, but README.md doesn't
   mention it.

### What was tried
- **The helper:** the gap is drawn over in every frame of 2,000 seeds, half of them without curtains.
- **Speakers:** in every frame with a bubble in 4,000 seeds, half without curtains, the speaker's face
  is clear, and the tail ends nearest to it.
- **The wall and the pillar:** in 400 seeds without curtains, every head is drawn on the right side of
  the pillar. No blanket's tail is drawn over the wall, and a cousin strays over it by 11 cm at most
  (seed 180, frame 778), which is the "about 10 cm" that's allowed.
- **The clutter:** the pile of books is drawn larger than the shape that the proof measures, but the
  sofa's frame and legs still miss it by 7 cm.
- **By eye:** about 130 frames of seeds 0, 7, 11 and 208, with every tenth frame of seed 11's loop.
- **The animation:** Chromium, paused at nine times that include the join and the eleventh loop, shows
  just what it shows for the stills.
- **The sound:** 62 seeds, with the least and the greatest, are all different, 96 seconds long, free of
  clipping and of a jump at the join, and the same with the option or without.
- **Without the option,** four seeds' films, stills, pictures and sounds are byte for byte those of the
  build before the ticket.
- **Options and output:** the ends of each range, bad and repeated options, odd file names, a link, a
  full disk, a closed pipe, a named pipe, and two runs saving to one file.
- **The largest film,** at width 1800, takes 31 s and 213 MB. At 900 it takes 10 s and 68 MB.
