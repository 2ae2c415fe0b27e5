// The rating, which gives the discharge up to the highest gauging. It's split at stages called
// breaks, and has a power law for each segment.
import ./fit { FitError, fit_law, fit_through }
import ./gaugings { Gaugings }
import ./power_law { Positive, PowerLaw, Shape, six_digits }
import ./units { Discharge, Stage, rounded_discharge }

// `start` is the discharge at the break, before rounding. The coefficient is only for printing.
pub data Segment { shape: Shape, start: Positive, shown_coefficient: Positive }

// This is the power law, written so that it gives exactly `start` at the break.
fn Segment.flow(self, stage: Stage) -> F64 {
  // The prover can't follow `pow`.
  tested claim if stage == @shape.above { result == @start }

  depth_ratio = (F64(stage) - @shape.zero_flow) / (F64(@shape.above) - @shape.zero_flow)
  @start * depth_ratio.pow(@shape.exponent)
}

fn Segment.formula(self) -> Text {
  Shape { zero_flow, exponent, .. } = @shape
  PowerLaw { coefficient: @shown_coefficient, zero_flow, exponent }.formula()
}

pub type Rating { pub readonly lowest_law: PowerLaw, pub readonly higher: List<Segment> }
  claim every i in 0..@higher.size {
    every j in i + 1..@higher.size { @higher[i].shape.above < @higher[j].shape.above }
  }

  // Each segment starts from exactly what the one below gives at its break.
  claim every i, segment in @higher {
    at = segment.shape.above
    identical(segment.start, if i == 0 { @lowest_law.flow(at) } else { @higher[i - 1].flow(at) })
  }

pub spec fn is_break(rating: Rating, stage: Stage) -> Bool {
  any segment in rating.higher { segment.shape.above == stage }
}

pub fn are_distinct(breaks: [Stage]) -> Bool { Set.of(breaks).size == breaks.size }

// They may be in any order.
pub type Breaks = List<Stage> where are_distinct(it), "a break is given twice"

// A break that can't be used.
pub type BadBreak =
  | not_below_highest(at: Stage, highest: Stage)
  | no_flow(at: Stage)
  | coefficient_out_of_range(at: Stage)
  | unfit_below(at: Stage, FitError)
  | unfit_above(at: Stage, FitError)

BadBreak is Shown {
  fn text(self) -> Text {
    match self {
      :not_below_highest(at, highest) =>
        "the break at {at} m isn't below the highest gauging, at {highest} m"
      :no_flow(at) => "the rating has no flow at the break at {at} m"
      :coefficient_out_of_range(at) => "the segment above {at} m has a C that's out of range"
      :unfit_below(at, :too_few_stages) =>
        "the segment below {at} m needs gaugings with flow at three different stages"
      :unfit_above(at, :too_few_stages) =>
        "the segment above {at} m needs gaugings with flow at two different stages"
      :unfit_below(at, :not_rising) => "no rising power law fits the segment below {at} m"
      :unfit_above(at, :not_rising) => "no rising power law fits the segment above {at} m"
    }
  }
}

// The rating with no breaks.
pub fn Rating.new(lowest_law: PowerLaw) -> Rating { Rating { lowest_law, higher: [] } }

// The shapes may be in any order.
pub fn Rating.given(lowest_law: PowerLaw, shapes: [Shape], gaugings: Gaugings) -> Rating {
  claim if succeeds {
    identical(result.lowest_law, lowest_law)
      and is_permutation(result.higher.map(segment => segment.shape), shapes)
  }

  claim if succeeds {
    every shape in shapes { shape.above < gaugings.highest() }
  }

  rising = shapes.sorted_by(shape => shape.above)
  refuse_high_break(rising.map(shape => shape.above), gaugings.highest())
  var rating = Rating(lowest_law)
  for i, shape in rising {
    invariant identical(rating.higher.map(segment => segment.shape), rising[..i])

    rating.add(shape)
  }

  rating
}

// Fits each segment to its own gaugings, going up.
pub fn Rating.fit(gaugings: Gaugings, breaks: Breaks) -> Rating {
  claim if succeeds {
    result.higher.map(segment => segment.shape.above) == breaks.sorted()
  }

  claim if succeeds {
    every stage in breaks { stage < gaugings.highest() }
  }

  // No control has an exponent below an orifice's.
  claim if succeeds {
    every segment in result.higher { segment.shape.exponent >= 0.5 }
  }

  rising = breaks.sorted()
  first = rising.first() else return Rating(fit_law(gaugings.by_stage))
  refuse_high_break(rising, gaugings.highest())
  lowest_law = fit_law(gaugings.up_to(first)) catch e { fail BadBreak.unfit_below(first, e) }
  var rating = Rating(lowest_law)
  for i, above in rising {
    own = gaugings.between(above, rising.get(i + 1) else gaugings.highest())
    start = rating.start_at(above)
    shape = fit_through(above, start, own) catch e { fail BadBreak.unfit_above(above, e) }
    rating.add(shape)
  }

  rating
}

fn refuse_high_break(breaks: [Stage], highest: Stage) {
  if breaks.first_where(stage => stage >= highest) is some(at) {
    fail BadBreak.not_below_highest(at, highest)
  }
}

// Adds a segment above all the others.
fn Rating.add(edit self, shape: Shape) {
  require @higher.last() is not some(below) or below.shape.above < shape.above

  start = @start_at(shape.above)
  coefficient = start / (F64(shape.above) - shape.zero_flow).pow(shape.exponent)
  shown_coefficient =
    Positive.of(six_digits(coefficient)) else fail BadBreak.coefficient_out_of_range(shape.above)
  @higher.push(Segment { shape, start, shown_coefficient })
}

// The discharge that a segment above this break would start from.
fn Rating.start_at(self, at: Stage) -> Positive {
  flow = @flow(at)
  if flow == 0.0 { fail BadBreak.no_flow(at) }
  Positive.of(flow) else fail BadBreak.coefficient_out_of_range(at)
}

fn Rating.breaks_below(self, stage: Stage) -> Int {
  claim 0 <= result <= @higher.size
  claim every i, segment in @higher { (i < result) == (segment.shape.above < stage) }

  @higher.partition_point(segment => segment.shape.above < stage)
}

pub fn Rating.has_break(self, stage: Stage) -> Bool {
  claim result == is_break(self, stage)

  @higher.get(@breaks_below(stage))?.shape.above == stage
}

// The discharge before it's rounded. A stage at a break belongs to the segment below.
fn Rating.flow(self, stage: Stage) -> F64 {
  claim if every segment in @higher { stage <= segment.shape.above } {
    identical(result, @lowest_law.flow(stage))
  }

  claim every i, segment in @higher {
    if segment.shape.above < stage
        and (i + 1 == @higher.size or stage <= @higher[i + 1].shape.above) {
      identical(result, segment.flow(stage))
    }
  }

  passed = @breaks_below(stage)
  if passed == 0 { @lowest_law.flow(stage) } else { @higher[passed - 1].flow(stage) }
}

// Returns none if the discharge is too large to hold.
pub fn Rating.discharge(self, stage: Stage) -> Discharge? {
  claim result == rounded_discharge(@flow(stage))

  rounded_discharge(@flow(stage))
}

// Returns a line for each segment, lowest first.
pub fn Rating.formulas(self) -> Text {
  "rating: {@lowest_law.formula()}\n"
    + @higher.map(segment => "above {segment.shape.above} m: {segment.formula()}\n").join("")
}
