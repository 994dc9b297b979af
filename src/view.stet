// Which of the night's moves to look at. A view has no say in what's drawn, only in what's shown.
import ./clock { Minutes, night_minutes }

// With its defaults, a view shows the ordinary picture.
pub data View { until: Minutes = night_minutes }

pub fn View.has_reached(self, leg: Size, legs: Size) -> Bool {
  require leg < legs

  clock.time_of(leg, legs) <= @until
}
