test "each picture fills the inside of the frame exactly, and has its own doors" {
  for picture in Picture.all {
    expect picture.art.lines().map(line => line.size) == List.filled(18, 18)
    expect (picture.design().entrance, picture.design().exit) == (picture.entrance, picture.exit)
  }
}

test "art starts just inside the frame" {
  design = from_art(".#\n#.")
  expect design.is_painted(22) and design.is_painted(41) and not design.is_painted(21)
}
