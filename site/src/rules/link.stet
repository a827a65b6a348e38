// A bottle as text, to go after the # of a link: a checksum, the label and then the music.
import codec
import crc
import leb128
import ./meter { Meter }
import ./tape { most_stomps, unpack }
import ./wine { Layer, Wine }

// This is for a later page, whose links or whose band may differ.
const version = 1

pub fn encode(wine: Wine) -> Text? {
  var body: List<u8> = [version]
  leb128.put(edit body, wine.first_tempo)
  leb128.put(edit body, wine.last_tempo)
  leb128.put(edit body, u64(wine.layers.size))
  for layer in wine.layers {
    leb128.put(edit body, 3 * u64(layer.bars) + u64(Int(layer.meter)))
  }

  body.extend(try wine.music)
  sealed(body)
}

// The text may have been damaged, or made by hand.
pub fn decode(text: Str) -> Wine? {
  // A gift has its music, is no larger than a bottle, and isn't kept until the player says so.
  claim if result is some(wine) {
    wine.music is not none and 1 <= wine.layers.size <= 3000 and not wine.is_kept
  }

  body = try unsealed(text)
  if body.first() != version { return none }

  var at = 1, layers = List<Layer>()
  first_tempo = try u16.of(try leb128.read(body, edit at))
  last_tempo = try u16.of(try leb128.read(body, edit at))
  count = try leb128.read(body, edit at)

  // It takes a stomp to change the meter, so no bottle has more layers than that.
  if not (1 <= count <= most_stomps) { return none }
  for _ in 0..Int(count) {
    mark = try leb128.read(body, edit at)
    bars = try u32.of(mark / 3)
    if bars == 0 { return none }
    layers.push(Layer { meter: Meter.all[Int(mark % 3)], bars })
  }

  music = body[at..]
  if unpack(music) is none { return none }
  Wine { layers, first_tempo, last_tempo, music }
}

fn sealed(body: [u8]) -> Text {
  var bytes = List<u8>()
  bytes.put_le32(crc.crc32(0, body))
  bytes.extend(body)
  codec.base64_url(bytes)
}

fn unsealed(text: Str) -> List<u8>? {
  bytes = try codec.from_base64_exact(text, codec.base64_url_safe)
  checksum = try bytes.le32(0)
  if checksum == crc.crc32(0, bytes[4..]) { bytes[4..] } else { none }
}
