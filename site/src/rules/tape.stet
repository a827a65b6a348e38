// The record of a dance. The band's part isn't on it, since a band that hears the same stomps at
// the same points in its playing always plays the same.
import leb128
import ./step { Foot, Stomp }

pub const most_stomps = 3000

// A stomp as the band heard it. Its times are whole milliseconds from the dance's first stomp.
pub data Tread {
  foot: Foot,
  time: Int,
  // How far the band had committed to its beats by then, which depends on how busy the page was.
  committed: Int,
  // A replay was ended just before this fell, when the band had heard it already.
  is_silent: Bool = false,
} where committed >= time

pub fn Tread.stomp(self) -> Stomp { Stomp { time: F64(@time), foot: @foot } }

// The dancer's bow, which the band heard after this many of the stomps. Its times are as a tread's.
pub data Bow { after: Int, time: Int, committed: Int } where after >= 1 and committed >= time

// The treads are in the order that the band heard them, which on a busy page isn't always the order
// that they fell in. `length` is the time of the closing chord.
pub data Tape { treads: List<Tread>, length: u32, bow: Bow? = none }

// A tread usually takes three bytes: two for its kind and the gap before it, and one for how far
// ahead the band was. Any bow comes last, so a tape with none is as it was before there were bows.
pub fn Tape.pack(self) -> List<u8> {
  var bytes = List<u8>(), previous = 0
  leb128.put(edit bytes, @length)
  leb128.put(edit bytes, u64(@treads.size))
  for tread in @treads {
    kind = (if tread.is_silent { 2 } else { 0 }) + Int(tread.foot)
    leb128.put_signed(edit bytes, 4 * (tread.time - previous) + kind)
    leb128.put(edit bytes, u64(tread.committed - tread.time))
    previous = tread.time
  }

  if @bow is some(bow) {
    leb128.put(edit bytes, u64(bow.after))
    leb128.put_signed(edit bytes, bow.time)
    leb128.put(edit bytes, u64(bow.committed - bow.time))
  }

  bytes
}

// The bytes may have been made by hand.
pub fn unpack(bytes: [u8]) -> Tape? {
  claim if result is some(tape) { 1 <= tape.treads.size <= 3000 and tape.treads[0].time == 0 }

  var at = 0, time = 0, treads = List<Tread>()
  length = try u32.of(try leb128.read(bytes, edit at))
  count = try leb128.read(bytes, edit at)
  if count > most_stomps { return none }
  for _ in 0..Int(count) {
    mark = Int(try i32.of(try leb128.read_signed(bytes, edit at)))
    ahead = try u32.of(try leb128.read(bytes, edit at))
    kind = mark.floor_mod(4)
    time += mark.floor_div(4)
    foot = Foot.all[kind % 2]
    treads.push(Tread { foot, time, committed: time + ahead, is_silent: kind >= 2 })
  }

  bow: Bow? = if at < bytes.size { try read_bow(bytes, edit at, treads.size) } else { none }
  if at != bytes.size or treads.first()?.time != 0 { return none }
  Tape { treads, length, bow }
}

fn read_bow(bytes: [u8], edit at: Int, stomp_count: Int) -> Bow? {
  after = Int(try u32.of(try leb128.read(bytes, edit at)))
  time = Int(try i32.of(try leb128.read_signed(bytes, edit at)))
  ahead = try u32.of(try leb128.read(bytes, edit at))
  if 1 <= after <= stomp_count { Bow { after, time, committed: time + ahead } } else { none }
}
