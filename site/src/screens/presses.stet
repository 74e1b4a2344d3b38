// Stet drops the second half of a double click or tap if it lands on another control. A button that
// is still there after its first press has to ignore that half itself.

const double_tap_ms = 500.0

pub helper watch() {
  var last_tap: F64? = none

  // The browser only counts two taps as a double if they're within a few pixels, so taps are timed.
  pub fn is_first(press: PointerEvent) -> Bool {
    follows_a_tap = @last_tap is some(time) and press.time_stamp - time < double_tap_ms
    @last_tap = if press.touch { press.time_stamp } else { none }
    press.click_count < 2 and not (press.touch and follows_a_tap)
  }
}
