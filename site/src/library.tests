import ./face { Mouth }

test "every face has its position as its id" {
  expect faces.size == 1152
  for at, face in faces { expect face.id == at }
}

test "every box has a choice of mouths, and the library has plenty of each" {
  for box in faces.chunks(slots_per_box) {
    expect Set.of(box.map(face => face.pose.mouth())).size >= 6
  }

  for mouth in Mouth.all { expect faces.count(face => face.pose.mouth() == mouth) >= 50 }
}

test "a code names the box and the slot" {
  expect [0, 23, 24, 1151].map(id => code(id)) == ["01-01", "01-24", "02-01", "48-24"]
  expect [1, 8, 9, 48].map(box => shelf_of(box)) == [1, 1, 2, 6]
}

test "a face is found again by its box and slot" (id: FaceId) {
  expect id_at(box_of(id), slot_of(id)) == id
}

test "the nearest face to a face's own pose is that face" (id: FaceId) {
  found = nearest(faces[id].pose, 3)
  expect found.size == 3 and found[0].id == id
}

test "the library is still the one that people's saved ids refer to" {
  checksum = faces.sum(face => {
    pose = face.pose
    lengths = pose.jaw + pose.lip_width + pose.lip_curl + pose.brow_lift + pose.brow_tilt
    face.id * (lengths + Int(face.batch))
  })

  expect checksum == 143236869
}
