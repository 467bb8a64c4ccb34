// Paints the board's headings, its trains and an evening's report.
import shading
import ./board { Row, row_count }
import ./face { Face }
import ./font { Label, Letter }
import ./ledges { Ledges }
import ./lettering
import ./palette
import ./picture { Picture }
import ./train { Train }

const heading_top = 2

// Letters go on riffling until a clatter is this many tiles past them.
const clatter_length = 55

// A train stays hidden for this many columns after its time, so that the two don't run together.
const tunnel_margin = 3

pub fn empty_board(header: Str) -> Picture {
  var picture = Picture.filled(palette.blank)
  for row in 0..row_count {
    picture.fill_lines(board.letter_top(row), board.row_end(row), palette.strip)
  }

  headings = [
    Label { text: "EXPECTED", font: :small, left: lettering.margin, top: heading_top },
    Label { text: header, font: :small, left: lettering.name_left, top: heading_top },
    lettering.flush_right("MINS LATE", :small, heading_top),
  ]
  for heading in headings { picture.write(heading, palette.heading) }
  picture
}

pub fn paint_train(edit picture: Picture, train: Train, row: Row, ledges: Ledges) {
  (time, name) = (lettering.time(train, row), lettering.name(train, row))
  if train.stage is not :waiting {
    if train.stage is :arriving(_) {
      picture.write(time, palette.amber)
    } else if train.service.is_night_train {
      picture.write(time, palette.green)
    } else {
      picture.write(lettering.cost(train, row), palette.green)
    }

    write_moving(edit picture, name, palette.amber, time)
    write_moving(edit picture, lettering.engine_for(name), palette.green, time)
    return
  }

  front = lettering.clatter_front(train)
  write_clattering(edit picture, time, palette.amber, front, ledges)
  write_clattering(edit picture, name, palette.amber, front, ledges)
  write_clattering(edit picture, lettering.delay(train, row), delay_ink(train.delay), front, ledges)
}

pub fn paint_report(edit picture: Picture, lines: [Text], ledges: Ledges) {
  for row, line in lines {
    label = lettering.report_line(line, Row(row))
    write_clattering(edit picture, label, palette.amber, none, ledges)
  }
}

// A train comes out from behind its time, as from a tunnel.
fn write_moving(edit picture: Picture, label: Label, ink: Face, time: Label) {
  mouth = time.right() + tunnel_margin
  label.each_tile(tile => if tile.x >= mouth { picture.set(tile, face.hurried(ink)) })
}

// Letters riffle just behind the front of a clatter, and gleam where they've been brushed.
fn write_clattering(edit picture: Picture, label: Label, ink: Face, front: Int?, ledges: Ledges) {
  for letter in label.letters() {
    if front is some(x) and x - clatter_length < letter.left <= x + lettering.clatter_speed {
      write_riffling(edit picture, letter, ink, seed: x / 20 * board.columns + letter.left)
    } else {
      letter.each_tile(
        tile => picture.set(tile, if ledges.is_warm(tile) { palette.gleam } else { ink })
      )
    }
  }
}

// A riffling letter wears the top half of some other one.
fn write_riffling(edit picture: Picture, letter: Letter, ink: Face, seed: Int) {
  drum = if letter.character.is_digit() { "0123456789" } else { "ABCDEGHKOPRSTUXYZ" }
  pick = (shading.random(seed) * F32(drum.size)).to_int_clamped(0, drum.size - 1)
  (other, hinge) = (Letter { ..letter, character: drum[pick] }, letter.top + letter.font.height / 2)
  other.each_tile(tile => if tile.y < hinge { picture.set(tile, palette.gleam) })
  letter.each_tile(tile => if tile.y > hinge { picture.set(tile, ink) })
}

table delay_ink(minutes: Size) -> Face {
  0..=29  => palette.amber
  30..=59 => palette.orange
  else    => palette.red
}
