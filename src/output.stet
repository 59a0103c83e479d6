// Makes a film into what's printed or saved. With no ports, none of it can depend on anything but
// its arguments.
import parallel
import ./film { Film }
import ./finishing
import ./flipbook { Flipbook }
import ./layout
import ./ppm
import ./rota { frames }
import ./soundtrack
import ./svg
import ./wav

// What tells the ids in this film's SVGs from any other's in a web page.
fn id_suffix(film: Film) -> Text {
  "{film.seed}-{if film.party.route.has_curtains { "hung" } else { "bare" }}"
}

pub fn still(film: Film, number: Int) -> Text uses nothing {
  require 0 <= number < frames

  var backdrops = layout.all_backdrops(film)
  plan = finishing.plan_names(film, backdrops, number, number + 1)
  frame = finishing.frame(film, plan, number)
  backdrops.retain(backdrop => flipbook.is_in_view(backdrop.marks, frame.scroll, frame.scroll))
  captions = finishing.captions(film, flipbook.tracing_in(number))
  svg.still("{id_suffix(film)}-{number}", backdrops, frame, captions, number)
}

pub fn animation(film: Film) -> Text uses nothing {
  backdrops = layout.all_backdrops(film)
  plan = finishing.plan_names(film, backdrops, 0, frames)
  svg.animation(id_suffix(film), Flipbook {
    frames: List.filled_by(frames, number => finishing.frame(film, plan, number)),
    backdrops,
    captions: List.filled_by(flipbook.tracings, tracing => finishing.captions(film, tracing)),
  })
}

// This many pictures are painted side by side, and no more are ever held.
const pictures_at_once = 4

// Passes on the frames `from..to` as PPM pictures, in order, as they're made.
pub fn pictures<E>(film: Film, width: ppm.Width, from: Int, to: Int, add: fn([u8]) fails E)
    uses nothing {
  require 0 <= from <= to <= frames

  printer = ppm.Printer(width)
  backdrops = layout.all_backdrops(film)
  plan = finishing.plan_names(film, backdrops, from, to)
  for first in from..to by pictures_at_once {
    batch = parallel.filled_by(min(pictures_at_once, to - first), i => {
      number = first + i
      frame = finishing.frame(film, plan, number)
      captions = finishing.captions(film, flipbook.tracing_in(number))
      printer.picture(backdrops, frame, captions, number)
    })

    for picture in batch { add(picture) }
  }
}

// The whole film's sound, as a WAV file.
pub fn sound(film: Film) -> List<u8> uses nothing {
  wav.encode(soundtrack.samples(film.seed, film.party))
}
