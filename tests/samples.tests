// Axes and generated inputs that the other tests share.
import brokenaxis { Axis, Options, Range }

pub const usual = Options { length: 400.0, max_breaks: 2, min_gain: 200.0 }
pub const low_gain = Options { ..usual, min_gain: 100.0 }

// With the usual options, it draws 0 to 47 at a scale of 8, and has a break before the outlier.
pub fn with_outlier(outlier: F64, options: Options = usual) -> Axis {
  Axis.new([12.0, 30.0, 47.0, outlier], options, protected: [0.0])
}

// It keeps 0 to 42 at positions 0 to 84, and 998 to 1000 at 96 to 100.
pub fn outlier_axis() -> Axis {
  options = Options { length: 100.0, max_breaks: 1, min_gain: 50.0, marker: 12.0, margin: 4.0 }
  Axis.new([10.0, 40.0, 1000.0], options, protected: [0.0])
}

// Each value from 0 to 1000 is its own position.
pub fn plain_axis() -> Axis {
  Axis.new([0.0, 1000.0], Options { length: 1000.0, max_breaks: 0, min_gain: 0.0 })
}

pub fn single_value_axis() -> Axis { Axis.new([7.0], usual) }

// Three days from 9:00 to 17:00, on a clock that's 19800 seconds ahead of UTC.
pub fn working_days(second: F64) -> Axis {
  ranges = [
    Range { from: 1_799_033_400.0 * second, to: 1_799_062_200.0 * second },
    Range { from: 1_799_119_800.0 * second, to: 1_799_148_600.0 * second },
    Range { from: 1_799_206_200.0 * second, to: 1_799_235_000.0 * second },
  ]

  Axis.new([], Options { ..low_gain, length: 624.0 }, ranges)
}

pub type Few = Int where 0 <= it <= 6
pub type Digits = Int where -99 <= it <= 99
pub type Tenths = Int where 0 <= it <= 200

// The whole numbers from low to high, for models in which nothing rounds.
pub data Span { low: Int, high: Int }

pub fn Span.width(self) -> Int { @high - @low }

// A power of two that moves a test to another size. Multiplying by one rounds nothing.
pub table Zoom | exponent: Int {
  subnormal    | -1074
  tiniest      | -1000
  tinier       | -600
  tiny         | -400
  smaller      | -60
  small        | -40
  one          | 0
  large        | 40
  huge         | 600
  huger        | 970
  hugest       | 1000
}

pub fn Zoom.factor(self) -> F64 { F64(1).ldexp(@exponent) }

// At these sizes, no value or distance loses a digit.
pub type SafeZoom = Zoom where it.exponent >= -1000

// A number like those on real charts. Most aren't round in binary, and their sizes vary enough to
// leave wide gaps.
pub data Number { digits: Digits, power: Few }

pub fn Number.value(self) -> F64 { F64(@digits) * F64(10.pow(@power)) / 100.0 }

pub data Chart {
  first: Number,
  others: List<Number>,
  spans: List<(Number, Digits)>,
  protect: Number?,
  length: Tenths,
  max_breaks: Few,
  min_gain: Tenths,
  marker: Tenths,
  margin: Tenths,
}

pub fn Chart.values(self) -> List<F64> { [@first.value()] + @others.map(number => number.value()) }

pub fn Chart.ranges(self) -> List<Range> {
  @spans.map(((from, width)) => Range { from: from.value(), to: from.value() + F64(width) })
}

pub fn Chart.protected(self) -> List<F64> {
  if @protect is some(number) { [number.value()] } else { [] }
}

pub fn Chart.options(self) -> Options {
  Options {
    length: 100.0 + 3.3 * F64(@length),
    max_breaks: @max_breaks,
    min_gain: F64(@min_gain),
    marker: F64(@marker + 1) / 10.0,
    margin: F64(@margin) / 10.0,
  }
}

pub fn Chart.axis(self) -> Axis { Axis.new(@values(), @options(), @ranges(), @protected()) }
