// A child's capitals: uneven, leaning, and sometimes the wrong way round.
import random
import ./colors { Color }
import ./crayon { Sheet }
import ./geometry { Point, heading, point }

// A letter's strokes, with a space between them. Each pair of digits is a point, with x from 0 to 4
// and y from 0 at the top to 8.
table strokes(letter: Char) -> Str {
  'A'  => "082048 1535"
  'B'  => "0800304133143445473808"
  'C'  => "4130100206183847"
  'D'  => "08002042462808"
  'E'  => "40000848 0434"
  'F'  => "400008 0434"
  'G'  => "41301002061838474525"
  'H'  => "0008 4048 0444"
  'I'  => "2028 1030 1838"
  'J'  => "1040 3037281806"
  'K'  => "0008 400448"
  'L'  => "000848"
  'M'  => "0800254048"
  'N'  => "08004840"
  'O'  => "20110306183846423010"
  'P'  => "08003041433404"
  'Q'  => "20110306183846423010 2648"
  'R'  => "08003041433404 1448"
  'S'  => "413010010314344547381807"
  'T'  => "0040 2028"
  'U'  => "000618384640"
  'V'  => "002840"
  'W'  => "0018233840"
  'X'  => "0048 4008"
  'Y'  => "0024 4018"
  'Z'  => "00400848"
  '!'  => "2025 2828"
  '?'  => "02103041432425 2828"
  ' '  => ""
  else => panic("there's no such letter")
}

// The room that a letter takes, as a share of its height.
const advance = 0.84

pub fn width(words: Str, height: F64) -> F64 { F64(words.size) * height * advance }

// Writes words around a center. Their quirks depend on the words alone, so that from frame to frame
// they only tremble.
pub fn write(
  edit sheet: Sheet,
  words: Str,
  center: Point,
  height: F64,
  color: Color,
  weight: Int = 4,
) {
  var quirks = random.new(words.bytes.sum(byte => Int(byte)))
  for i, letter in words.char_list() {
    across = heading(quirks.float() * 20.0 - 10.0)
    size = height * (0.86 + quirks.float() * 0.3)
    is_backward = quirks.chance(0.3) and letter is 'S' | 'N' | 'R' | 'J' | 'Z'
    middle = center + point(
      (F64(i) + 0.5) * height * advance - width(words, height) / 2.0,
      (quirks.float() - 0.5) * height * 0.22,
    )
    for stroke in strokes(letter).words() {
      path = stroke.bytes.chunks(2).map(pair => {
        x = (F64(pair[0] - '0') - 2.0) * if is_backward { -0.145 } else { 0.145 }
        middle + point(x, (F64(pair[1] - '0') - 4.0) / 8.0).rotate(across) * size
      })

      sheet.line(path, color, weight)
    }
  }
}

test "every capital leaves a mark, inside the room that it's given" {
  letter = "{Char(u8(each(65..=90)))}"
  var sheet = Sheet(1, 0)
  write(edit sheet, letter, point(0.0, 0.0), 40.0, colors.red)
  expect not sheet.marks.is_empty()
  expect sheet.marks.all(mark => mark.points.all(at => at.x.abs() < 20.0 and at.y.abs() < 32.0))
}
