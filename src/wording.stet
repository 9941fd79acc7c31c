// Phrases that the parts of the report share.
import ./messages { Value }

// The report gives times to a tenth of a millisecond.
pub fn rounded(span: Duration) -> Duration {
  require span >= 0ms

  (span.micros() + 50) / 100 * 100us
}

pub fn time(span: Duration) -> Text {
  tenths = rounded(span).micros() / 100
  "{tenths / 10}.{tenths % 10}ms"
}

// People count proposals from 1.
pub fn label(value: Value) -> Text { "#{value + 1}" }

expect time(1949us) == "1.9ms"
expect time(1950us) == "2.0ms"
