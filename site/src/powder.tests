import shading { Vec2 }
import ./face { Face }
import ./helpers { put, tile }
import ./snow { Flight, FlightKind }

fn cloud_over(kind: FlightKind, corner: Int = 50) -> Powder {
  var snow = Snow(), powder = Powder()
  for k in 0..400 {
    put(
      edit snow,
      tile(corner + k % 20, corner + k / 20),
      :flying(Flight { velocity: Vec2.zero(), kind }),
    )
  }

  for _ in 0..10 { powder.step(snow) }
  powder
}

fn faces_of(powder: Powder) -> List<Face> {
  var picture = Picture.filled(palette.blank)
  powder.paint(edit picture, 0)
  picture.faces.filter(shown => shown != palette.blank)
}

test "powder raises a cloud with letters in it, which dies away" {
  var powder = cloud_over(:powder)
  expect 400 < faces_of(powder).size < 900
  expect faces_of(powder).count(shown => face.letter(shown) != 0) > 10

  for _ in 0..60 { powder.step(Snow()) }
  expect faces_of(powder).is_empty()
}

test "fresh or dropped snow raises no cloud" {
  expect faces_of(cloud_over(each(FlightKind.fresh, :dropped))).is_empty()
}

test "a cloud dies away at the edges of the board too" {
  var powder = cloud_over(:powder, corner: 0)
  for _ in 0..60 { powder.step(Snow()) }
  expect faces_of(powder).is_empty()
}
