// A design as a short line of text, for saving it and for sending it in a link.
//
// It's base64url. The bytes are a version, each door's edge and place, the detail, two for the
// seed, and then a bit for each square's paint and a bit for each square's hardness.
import codec
import ./design { Design, Detail, Door, board }
import ./grid { Direction }

const version: u8 = 1
const header_size = 8
const layer_size = 50

pub fn encode(design: Design) -> Text {
  var bytes: List<u8> = [version]
  for door in [design.entrance, design.exit] { bytes.extend([u8(Int(door.edge)), u8(door.along)]) }
  bytes.push(u8(Int(design.detail)))
  bytes.put_be16(u16(design.seed))
  bytes.append(pack(design.painted_squares()))
  bytes.append(pack(design.hard_squares()))
  codec.base64_url(bytes)
}

// Returns none for any text that `encode` wouldn't write.
pub fn decode(text: Str) -> Design? {
  bytes = try codec.from_base64_exact(text, codec.base64_url_safe)
  if bytes.size != header_size + 2 * layer_size { return none }
  var design = Design()
  design.place_doors(try read_door(bytes[1], bytes[2]), try read_door(bytes[3], bytes[4]))
  design.detail = try Detail.all.get(bytes[5])
  design.seed = try bytes.be16(6)
  for square in 0..board.size() {
    design.paint(square, has_bit(bytes[header_size..], square))
    design.harden(square, has_bit(bytes[header_size + layer_size..], square))
  }

  // This refuses another version, paint on the frame, and two doors in one place.
  if encode(design) == text { design } else { none }
}

fn read_door(edge: u8, along: u8) -> Door? {
  if along < 1 or along > board.side - 2 { return none }
  Door { edge: try Direction.all.get(edge), along }
}

fn pack(squares: [Int]) -> List<u8> {
  var bytes = List.filled(layer_size, u8(0))
  for square in squares { bytes[square / 8] |= u8(1) << (square % 8) }
  bytes
}

fn has_bit(bytes: [u8], square: Int) -> Bool { (bytes[square / 8] >> (square % 8)) & 1 == 1 }
