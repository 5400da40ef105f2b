// Axes and generated inputs that the other tests share.
import brokenaxis { Axis, Options, Range }

// It keeps 0 to 42 at positions 0 to 84, and 998 to 1000 at 96 to 100.
pub fn outlier_axis() -> Axis {
  options = Options { length: 100.0, max_breaks: 1, min_gain: 50.0, marker: 12.0, margin: 4.0 }
  Axis.new([10.0, 40.0, 1000.0], options, protected: [0.0])
}

pub type Few = Int where 0 <= it <= 6
pub type Digits = Int where -99 <= it <= 99
pub type Tenths = Int where 0 <= it <= 200

// A number like those on real charts. Most aren't round in binary, and their sizes vary enough to
// leave wide gaps.
pub data Number { digits: Digits, power: Few }

pub fn Number.value(self) -> F64 { F64(@digits) * F64(10.pow(@power)) / 100.0 }

pub data Chart {
  first: Number,
  others: List<Number>,
  spans: List<(Number, Digits)>,
  protect: Number?,
  length: Tenths,
  max_breaks: Few,
  min_gain: Tenths,
  marker: Tenths,
  margin: Tenths,
}

pub fn Chart.values(self) -> List<F64> { [@first.value()] + @others.map(number => number.value()) }

pub fn Chart.ranges(self) -> List<Range> {
  @spans.map(((from, width)) => Range { from: from.value(), to: from.value() + F64(width) })
}

pub fn Chart.protected(self) -> List<F64> {
  if @protect is some(number) { [number.value()] } else { [] }
}

pub fn Chart.options(self) -> Options {
  Options {
    length: 100.0 + 3.3 * F64(@length),
    max_breaks: @max_breaks,
    min_gain: F64(@min_gain),
    marker: F64(@marker + 1) / 10.0,
    margin: F64(@margin) / 10.0,
  }
}

pub fn Chart.axis(self) -> Axis { Axis.new(@values(), @options(), @ranges(), @protected()) }
