// Rules on how two parts of a shoe have to fit together.
import ./parts { Millimeters, Part }

// One dimension of whichever part fills a position.
pub data Measure { position: Text, dimension: Text }

// `first` less `second` has to be within the limits, which include their ends.
pub data Fit { first: Measure, second: Measure, min: Millimeters?, max: Millimeters? }

// A gap is the first measure less the second.
pub type Outcome = fits | too_small(gap: Millimeters) | too_large(gap: Millimeters) | unmeasured

// Whether both parts are measured, and neither measure is too far from the other.
pub spec fn fit_together(fit: Fit, first: Part, second: Part) -> Bool {
  a = first.dimensions.get(fit.first.dimension) else return false
  b = second.dimensions.get(fit.second.dimension) else return false
  (fit.min is not some(least) or a.units >= b.units + least.units)
    and (fit.max is not some(most) or a.units <= b.units + most.units)
}

pub spec fn is_outcome(fit: Fit, first: Part, second: Part, outcome: Outcome) -> Bool {
  a = first.dimensions.get(fit.first.dimension) else return outcome is :unmeasured
  b = second.dimensions.get(fit.second.dimension) else return outcome is :unmeasured
  match outcome {
    :fits => fit_together(fit, first, second)
    :too_small(gap) => b.units + gap.units == a.units and fit.min is some(least) and gap < least
    :too_large(gap) => b.units + gap.units == a.units and fit.max is some(most) and gap > most
    :unmeasured => false
  }
}

pub fn Fit.try_on(self, first: Part, second: Part) -> Outcome {
  claim (result is :fits) == fit_together(self, first, second)
  claim is_outcome(self, first, second, result)

  first_length = first.dimensions.get(@first.dimension) else return :unmeasured
  second_length = second.dimensions.get(@second.dimension) else return :unmeasured
  gap = first_length - second_length
  if @min is some(least) and gap < least { return :too_small(gap) }
  if @max is some(most) and gap > most { return :too_large(gap) }
  :fits
}
