// Estimates how many groups a random partition has begun after some of its items. It only decides
// which counts are worth keeping, so no answer depends on it.
//
// A random partition is much like throwing the items at random into the right number of urns.
import ../../counting/digits { to_int }

// The range of groups reaches this many standard deviations from the mean.
const reach = 3.0

pub type Typical { urns: F64, urn_variance: F64, most: Size }

fn filled(urns: F64, items: Size) -> F64 { -urns * (-F64(items) / urns).expm1() }

pub fn Typical.new(size: Size, fewest: Size, most: Size) -> Typical {
  // With no bounds on the groups, urns * ln(urns) is the number of items.
  var urns = 1.0, too_many = F64(size + 2).powi(2)
  while too_many > urns * 1.0001 {
    middle = (urns * too_many).sqrt()
    groups = filled(middle, size)
    if groups > F64(most) or (groups > F64(fewest) and middle * middle.ln() > F64(size)) {
      too_many = middle
    } else {
      urns = middle
    }
  }

  Typical { urns, urn_variance: if fewest == most { 0.0 } else { urns / (1.0 + urns.ln()) }, most }
}

// Returns the fewest and most groups that are likely, or none if all are nearly sure to have begun.
pub fn Typical.groups_after(self, items: Size) -> (Size, Size)? {
  load = F64(items) / @urns
  empty = (-load).exp()
  if @urns * empty < 1e-5 and @urns > F64(@most) - 0.5 { return none }

  slope = 1.0 - empty - load * empty
  margin = reach * (@urns * empty * slope + @urn_variance * slope * slope).abs().sqrt()
  mean = filled(@urns, items)
  highest = min(to_int(mean + margin + 0.5), min(items, @most))
  (min(to_int(max(mean - margin - 0.5, 0.0)), highest), highest)
}
