// The board's two fonts, in which each dot is a whole tile. They're read from fonts/ at build time.
import ./board { Tile }

type DotLine = Int where 0 <= it < board.letter_height

// `dots` are measured from the glyph's top left corner.
pub data Glyph { width: Int, dots: List<(Int, DotLine)> }

pub table Font | height: Int {
  tall         | board.letter_height
  small        | 5
}

const tall_sheet: [u8] = embed "fonts/tall.txt"
const small_sheet: [u8] = embed "fonts/small.txt"
const tall_glyphs = read_sheet(tall_sheet.utf8_lossy(), space_width: 4)
const small_glyphs = read_sheet(small_sheet.utf8_lossy(), space_width: 2)

// A sheet is made of blocks. Each has a line of characters, and under each character is its
// picture. The result has a glyph for every byte, and those that the sheet lacks are spaces.
fn read_sheet(sheet: Str, space_width: Int) -> List<Glyph> {
  var glyphs = List.filled(256, Glyph { width: space_width, dots: [] })
  for block in sheet.split_text("\n\n") {
    lines = block.lines()
    for position, name in lines[0].words().list() {
      glyphs[name[0]] = read_glyph(lines[1..].map(line => line.words().list()[position]))
    }
  }

  glyphs
}

fn read_glyph(picture: [Str]) -> Glyph {
  var dots = List<(Int, DotLine)>()
  for y, line in picture {
    for x, dot in line.bytes {
      if dot == '#' { dots.push((x, DotLine(y))) }
    }
  }

  Glyph { width: picture[0].size, dots }
}

pub fn Font.glyph(self, character: u8) -> read Glyph {
  match self {
    :tall => tall_glyphs[character]
    :small => small_glyphs[character]
  }
}

pub fn Font.width_of(self, text: Str) -> Int {
  max(text.bytes.sum(character => @glyph(character).width + 1) - 1, 0)
}

// Some text at a place on the board, which may be partly off its edge.
pub data Label { text: Text, font: Font, left: Int, top: Int }

pub data Letter { character: u8, font: Font, left: Int, top: Int }

pub fn Label.right(self) -> Int { @left + @font.width_of(@text) }

pub fn Label.letters(self) -> List<Letter> {
  claim every letter in result { letter.top == @top }

  var letters = List<Letter>(), left = @left
  for character in @text.bytes {
    if character != ' ' {
      letters.push(Letter { character, font: @font, left, top: @top })
    }

    left += @font.glyph(character).width + 1
  }

  letters
}

pub fn Letter.each_tile(self, visit: fn(Tile)) {
  for (x, y) in @font.glyph(@character).dots {
    if Tile.at(@left + x, @top + y) is some(tile) { visit(tile) }
  }
}

pub fn Label.each_tile(self, visit: fn(Tile)) {
  for letter in @letters() { letter.each_tile(visit) }
}

pub fn Label.tiles(self) -> List<Tile> {
  claim every tile in result { @top <= tile.y < @top + board.letter_height }

  var tiles = List<Tile>()
  @each_tile(tile => tiles.push(tile))
  tiles
}
