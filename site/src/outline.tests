import ./library { FaceId }

const calm = Pose { jaw: 0, lip_width: 195, lip_curl: 0, brow_lift: 0, brow_tilt: 0 }

// The points that a path names, in order.
fn points(path: Str) -> List<(F64, F64)> {
  var spaced: Text = path
  for command in ["M", "L", "C", "Q", "Z"] { spaced = spaced.replace(command, " ") }
  numbers = spaced.words().list().map(word => word.to_float() else panic("{word} isn't a number"))
  numbers.chunks(2).list().map(pair => (pair[0], pair[1]))
}

fn span(values: [F64]) -> F64 { (values.max() else 0.0) - (values.min() else 0.0) }

test "the mouth opens with the jaw, and is as wide as the lips" {
  expect span(points(mouth(calm)).map(point => point.1)) == 0.0
  expect span(points(mouth(Pose { ..calm, jaw: 80 })).map(point => point.1)).round() == 31.0
  expect span(points(mouth(calm)).map(point => point.0)) == 54.0
  expect span(points(mouth(Pose { ..calm, lip_width: 145 })).map(point => point.0)) == 27.0
}

test "a smile raises the corners of the mouth, and a frown lowers them" {
  (smile, frown) =
    (points(mouth(Pose { ..calm, lip_curl: 30 })), points(mouth(Pose { ..calm, lip_curl: -30 })))
  expect smile[0].1 < smile[samples / 2].1
  expect frown[0].1 > frown[samples / 2].1
}

test "a brow rises with its lift, and its inner end with its tilt" {
  (level, raised) = (points(brow(calm)), points(brow(Pose { ..calm, brow_lift: 30 })))
  pleading = points(brow(Pose { ..calm, brow_tilt: 20 }))
  expect raised[0].1 < level[0].1 and raised[2].1 < level[2].1
  expect pleading[0].1 < level[0].1 and pleading[2].1 > level[2].1
}

test "every face's mouth lies between its nose and its chin" (id: FaceId) {
  pose = library.faces[id].pose
  chin = points(plate(pose)).map(point => point.1).max() else 0.0
  for path in [mouth(pose), teeth(pose), tongue(pose)] {
    expect points(path).all(point => 125.0 < point.1 < chin - 8.0)
  }
}
