// Brush lettering, with just the letters that the page needs.
import ./brush { noise }
import ./ink { Ink }

pub const letter_width = 44.0

// Capitals that are 60 high, with their top left corner at the origin.
pub view Lettering(text: Str) {
  for index, letter in text.bytes key index {
    tilt = 10.0 * noise(index + 3) - 5.0
    <g transform="translate({F64(index) * letter_width} 0) rotate({tilt} 16 30)">
      <Ink width={11} strokes={strokes_of(letter)}/>
    </g>
  }
}

table strokes_of(letter: u8) -> Str {
  'A'  => "16,0 0,60 / 16,0 33,60 / 3,41 32,38"
  'B'  => "3,0 3,60 / 2,2 27,10 10,28 / 10,28 31,38 26,54 2,59"
  'E'  => "3,0 3,60 / 3,2 31,0 / 3,30 26,28 / 3,58 32,58"
  'H'  => "3,0 2,60 / 30,0 31,60 / 0,32 34,28"
  'K'  => "3,0 3,60 / 31,0 4,34 / 10,26 34,60"
  'L'  => "4,0 3,60 / 3,58 32,57"
  'N'  => "3,0 2,60 / 3,2 30,58 / 30,60 31,0"
  'O'  => "18,1 2,18 3,46 17,59 31,44 31,14 14,2"
  'P'  => "3,0 3,62 / 1,2 28,7 29,26 3,36"
  'S'  => "30,4 12,1 3,16 27,38 24,56 0,56"
  'T'  => "-2,3 36,0 / 17,2 16,62"
  'W'  => "-10,0 0,60 / 12,18 0,60 / 12,18 24,60 / 35,0 24,60"
  else => panic("there's no such letter")
}
