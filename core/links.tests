test "a pocket connects just the faces that it touches" {
  touched = each(0..64)
  links = Links.sealed().with_pocket(touched)
  for a in Face.all {
    for b in Face.all.filter(face => face != a) {
      both = (1 << Int(a)) | (1 << Int(b))
      expect links.connects(a, b) == ((touched & both) == both)
    }
  }
}

test "two pockets that touch the same face don't connect their other faces" {
  links = Links.sealed().with_pocket(0b000011).with_pocket(0b000110)
  expect links.connects(:low_x, :high_x) and links.connects(:high_x, :low_y)
  expect not links.connects(:low_x, :low_y)
}

expect Links.sealed().with_pocket(all_faces) == Links.open()
expect Links.open().bits.count_ones() == 15

test "a face is in five pairs, and is the first face of those with a later one" {
  (a, b) = (each(Face.all), each(Face.all))
  expect pairs_with(a).count_ones() == 5
  if Int(a) < Int(b) {
    expect (pairs_with(a) & pairs_with(b)) == u16(1) << pair_of(a, b)
    expect first_face_of(u16(1) << pair_of(a, b)) == a
  }
}
