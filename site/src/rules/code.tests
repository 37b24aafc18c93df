import ./pictures { Picture, from_art }
import ./samples { Recipe }

test "a design reads back as it was written" (recipe: Recipe) {
  expect decode(encode(recipe.design())) == recipe.design()
}

// Saved designs and links that have been sent depend on this layout.
test "the layout stays as it is" {
  var design = from_art("#")
  design.harden(399, true)
  design.detail = :fine
  design.seed = 258
  var bytes: List<u8> = [1, 3, 3, 1, 16, 1, 1, 2, 0, 0, 32]
  bytes.grow_by(96, 0)
  expect decode(codec.base64_url(bytes + [128])) == design
}

test "a code that's cut short is refused" (size: u8) {
  code = encode(Picture.cat.design())
  expect decode(code.first_bytes(size % code.size)) is none
}

test "a damaged code is refused, unless it's exactly some other design's" (at: u8, byte: u8) {
  var bytes = codec.from_base64_exact(encode(Picture.cat.design()), codec.base64_url_safe) else []
  bytes[at % bytes.size] = byte
  damaged = codec.base64_url(bytes)
  expect (decode(damaged).map(encode) else damaged) == damaged
}
