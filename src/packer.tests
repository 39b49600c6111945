import ./space { Vector }

fn expect_round_trip(frames: [Frame]) {
  var packer = Packer(), unpacker = Unpacker()
  for frame in frames {
    unpacker.advance(packer.pack(frame))
    expect unpacker.frame == frame
  }
}

test "any frames come back exactly" (frames: List<List<Vector>>) {
  expect_round_trip(frames.map(specks => Frame { axes: 3, specks: specks.sorted() }))
}
