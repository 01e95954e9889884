import ./examples { example }

test "a link gives back its drum and its run" {
  harvest = each(Harvest.all)
  (drum, won) = open(write(harvest, example(harvest))) else panic("it should hold a run")
  expect drum == harvest and won.frames == example(harvest).frames
}

test "a link that has been tampered with holds a real win or nothing" (at: u8, byte: u8) {
  var bytes = write(:clover, example(:clover)).into_bytes()
  bytes[Int(at) % bytes.size] = byte
  expect open(bytes.utf8_lossy()) is not some((_, won)) or won.is_won()
}
