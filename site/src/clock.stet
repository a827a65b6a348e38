// The page's clock, in milliseconds. Events and frames are timed by it too.
import browser

pub fn now() -> F64 { window.performance.now() }

// It's no time at all if that moment has gone by.
pub fn time_until(moment: F64) -> Duration {
  Duration.from_ms(max(moment - now(), 0.0).ceil().to_int_clamped())
}
