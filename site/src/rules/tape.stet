// The record of a dance. The band's part isn't on it, since a band that hears the same stomps at
// the same points in its playing always plays the same.
import ./step { Foot, Stomp }

// A stomp as the band heard it. Its times are whole milliseconds from the dance's first stomp.
pub data Tread {
  foot: Foot,
  time: Int,
  // How far the band had committed to its beats by then, which depends on how busy the page was.
  committed: Int,
}

pub fn Tread.stomp(self) -> Stomp { Stomp { time: F64(@time), foot: @foot } }
