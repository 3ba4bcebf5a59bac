// Follows one part of a tool past one keep-out volume.
//
// Sampling poses could step over a thin volume. So a span of the path only counts as clear when a
// bound covers all of it, and a span that the bound can't settle is cut in half.
import kinematics/move_path { MovePath }
import model/solids { Solid }
import ./distance

// Places along a path are whole ticks, so that spans meet exactly.
internal const last_tick = 1 << 40
internal type Tick = Int where 0 <= it <= last_tick

// A part that's this close to the margin has reached it, in millimeters. It's as fine as distances
// allow, since on a shallow approach even a little more puts a contact much too early in the move.
const contact_tolerance = 2.0 * distance.precision

// The search for the smallest clearance stops once it's this close to its answer, in millimeters.
const clearance_tolerance = 0.001

// Bounds give up this much for rounding, which is about 1e-9 mm at the largest coordinates.
const rounding_allowance = 0.000001

// `part` is placed relative to the flange, and `volume` relative to the cell.
internal data Encounter { path: MovePath, part: Solid, volume: Solid }

internal fn fraction(ticks: Int) -> F64 { F64(ticks) / F64(last_tick) }

fn Encounter.part_at(self, tick: Tick) -> Solid { @part.placed(@path.pose_at(fraction(tick))) }

fn Encounter.volume_seen_at(self, tick: Tick) -> Solid {
  @volume.placed(@path.pose_at(fraction(tick)).inverse())
}

fn Encounter.clearance_at(self, tick: Tick) -> F64 {
  distance.between(@part_at(tick), @volume).at_most
}

// The clearance is at least this all through the span. A bound that's over `enough` isn't refined
// any further.
//
// Either bound would do alone. But when a flat face circles a shaft, the first is so loose that the
// spans become tiny, and the second is just as loose when a round tool spins beside a wall.
fn Encounter.clearance_bound(self, from: Tick, to: Tick, enough: F64) -> F64 {
  bound = @bound_from_cell(from, to, enough)
  if bound > enough { bound } else { max(bound, @bound_from_flange(from, to, enough)) }
}

// The part stays within its bulge of the convex hull of where it begins and ends.
fn Encounter.bound_from_cell(self, from: Tick, to: Tick, enough: F64) -> F64 {
  slack = @path.max_bulge(@part, fraction(to - from)) + rounding_allowance
  distance.from_hull(@part_at(from), @part_at(to), @volume, enough + slack).at_least - slack
}

// The same, but the part is held still, and the volume moves around it.
fn Encounter.bound_from_flange(self, from: Tick, to: Tick, enough: F64) -> F64 {
  slack = @path.max_apparent_bulge(@volume, fraction(to - from)) + rounding_allowance
  (first, last) = (@volume_seen_at(from), @volume_seen_at(to))
  distance.from_hull(first, last, @part, enough + slack).at_least - slack
}

fn Encounter.is_span_clear(self, from: Tick, to: Tick, margin: F64) -> Bool {
  @clearance_bound(from, to, margin) > margin
}

// Whether the stretch from `tick` to the next one is inside a span that's clear.
internal spec fn Encounter.is_cleared(self, tick: Int, margin: F64) -> Bool {
  any from: Tick {
    any to: Tick {
      from <= tick < to and @clearance_bound(from, to, margin) > margin
    }
  }
}

// Whether there's a reason to stop at `tick`: the part is no more than 0.00002 mm outside the
// margin there, or not even the way to the next tick can be shown to be clear.
internal spec fn Encounter.is_blocked(self, tick: Tick, margin: F64) -> Bool {
  tick < last_tick
    and (@clearance_at(tick) <= margin + 0.00002
      or not (@clearance_bound(tick, tick + 1, margin) > margin))
}

// Returns where the part first comes within `margin` of the volume, or none if it never does.
internal fn Encounter.first_contact(self, margin: F64) -> Tick? {
  // Nothing is skipped on the way to the contact, or to the end if there isn't one.
  claim every tick in 0..(result else last_tick) { @is_cleared(tick, margin) }
  claim if result is some(tick) { @is_blocked(tick, margin) }
  claim terminates

  var reached: Tick = 0, stride: Tick = last_tick
  while reached < last_tick {
    invariant stride > 0 and every tick in 0..reached { @is_cleared(tick, margin) }
    decreases (last_tick - reached, stride)

    next: Tick = min(reached + stride, last_tick)
    if @is_span_clear(reached, next, margin) {
      reached = next
      stride = min(stride * 2, last_tick)
    } else if stride == 1 or @clearance_at(reached) <= margin + contact_tolerance {
      return reached
    } else {
      stride /= 2
    }
  }

  none
}

// A span that may hold a smaller clearance than any found so far, though none below `bound`.
type Span { from: Tick, to: Tick, bound: F64 }

fn has_lower_bound(a: Span, b: Span) -> Bool { a.bound < b.bound }

// How many spans this one can lead to, counting itself, if it's halved down to single ticks.
spec fn max_spans(span: Span) -> Int { max(2 * (span.to - span.from) - 1, 1) }

// Returns the smallest clearance over the whole path, which is 0 if the two ever touch. It's a
// branch-and-bound search, which looks at the most promising span first.
internal fn Encounter.smallest_clearance(self) -> F64 {
  // The answer is the clearance at some pose on the way, and not just a bound.
  claim any tick: Tick { identical(result, @clearance_at(tick)) }
  claim terminates

  var smallest = min(@clearance_at(0), @clearance_at(last_tick))
  var spans = Heap.of([Span { from: 0, to: last_tick, bound: 0.0 }], has_lower_bound)
  loop {
    invariant any tick: Tick { identical(smallest, @clearance_at(tick)) }
    decreases spans.items().sum(max_spans)

    spec waiting = spans.items()
    span = spans.pop(has_lower_bound) else break
    proof permutation_sum(spans.items() + [span], waiting, max_spans)
    proof sum_join(spans.items(), [span], max_spans)
    if not (span.bound < smallest - clearance_tolerance) { break }
    if span.to - span.from < 2 { continue }

    middle: Tick = (span.from + span.to) / 2
    smallest = min(smallest, @clearance_at(middle))
    if @path.max_travel(@part, fraction(middle - span.from)) <= clearance_tolerance { continue }
    add_span(edit spans, @subspan(span, span.from, middle, smallest))
    add_span(edit spans, @subspan(span, middle, span.to, smallest))
  }

  smallest
}

fn Encounter.subspan(self, whole: Span, from: Tick, to: Tick, enough: F64) -> Span {
  Span { from, to, bound: max(@clearance_bound(from, to, enough), whole.bound) }
}

fn add_span(edit spans: Heap<Span>, span: Span) {
  claim spans.items().sum(max_spans) == (old spans).items().sum(max_spans) + max_spans(span)

  spec before = spans.items()
  spans.push(span, has_lower_bound)
  proof permutation_sum(spans.items(), before + [span], max_spans)
  proof sum_join(before, [span], max_spans)
}
