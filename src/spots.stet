// Finds the places where a label would fit, if it were the only label on the map, and chooses how
// closely each line is searched for them.

import ../contours { Level, Options, Side }
import ./chart { Chart }
import ./cutting { Gap }
import ./facing { is_set_level }
import ./geometry { Bounds, Point, Rectangle, point }
import ./obstacles { Areas, Lines, Segment }
import ./path { Path, Position }

// A line is tried at points that are this many label heights apart.
const usual_step = 0.25

// The same for the lines of a major level that has no room at any of those.
const fine_step = 0.05

// Every margin has this share of the label's height added, so that rounding can't make it touch.
pub const slack = 1e-4

// Only this module can make or change one, so no label gets past the checks in `Site.spot_at`.
pub type Spot {
  pub readonly line: Int,
  pub readonly level: Int,
  pub readonly form: Int,
  // How far along the line the label's center is.
  pub readonly distance: F64,
  // The way that the line runs there, as a unit vector.
  pub readonly direction: Point,
  // The label and its clearance. The axis is `direction`, unless the label is set level.
  pub readonly box: Rectangle,
  pub readonly gap: Gap,
  // How far the line under the label strays from `direction`, in label heights.
  pub readonly bend: F64,
}

// Whether the label's center and both ends of its gap are on the spot's own line, which has its
// form.
pub spec fn Spot.is_on(self, chart: Chart) -> Bool {
  opaque

  path = chart.paths.get(@line) else return false
  path.passes_through(@box.center)
    and path.has(@gap.from)
    and path.has(@gap.to)
    and chart.has_form(@line, @form)
}

pub spec fn are_on(spots: [Spot], chart: Chart) -> Bool {
  every spot in spots { spot.is_on(chart) }
}

pub fn Spot.height(self, chart: Chart) -> F64 { chart.levels[@level].form(@form).height }

// One line that has a level, and all else that decides where a label fits on it. The parts are
// borrowed, so that a line can be tried before the chart that holds the answers is made.
pub data Site {
  line: Int,
  path: read Path,
  level_index: Int,
  level: read Level,
  uphill: Side?,
  lines: read Lines,
  areas: read Areas,
  options: read Options,
}

// What `is_on` says, for a spot that was found at a site.
spec fn Spot.is_at(self, site: Site) -> Bool {
  @line == site.line
    and site.path.passes_through(@box.center)
    and site.path.has(@gap.from)
    and site.path.has(@gap.to)
    and 0 <= @form <= site.level.smaller_forms.size
}

// Returns a line's spots for each of its forms, from the largest.
pub fn spots_on(chart: Chart, line: Int) -> List<Spot> {
  claim are_on(result, chart)

  var spots = List<Spot>()
  for form in 0..chart.form_count(line) { spots.append(spots_for(chart, line, form)) }
  spots
}

// Returns one form's spots at the points where a line is tried, in order.
pub fn spots_for(chart: Chart, line: Int, form: Int) -> List<Spot> {
  claim are_on(result, chart)

  site = chart.site(line)
  site.spots(form, chart.sample_steps[site.level_index], most: Int.max_value())
}

// Returns none unless the line is straight enough there, and has room on both sides.
pub fn spot_at(chart: Chart, line: Int, distance: F64, form: Int = 0) -> Spot? {
  claim if result is some(spot) { spot.line == line and spot.is_on(chart) }

  chart.site(line).spot_at(distance, form)
}

// How many label heights apart a level's lines are tried. `sites` has each of those lines.
pub fn sample_step(level: Level, sites: [Site]) -> F64 {
  if not level.is_major { return usual_step }

  // The smallest form is tried first, since that's the likeliest to end the search.
  for form in reverse 0..level.form_count() {
    if sites.any(site => site.has_spot(form, usual_step)) { return usual_step }
  }

  fine_step
}

// Returns the largest form that has a spot at points `step` heights apart. The last form isn't
// searched, since it's also the answer if none has.
pub fn Site.first_fit(self, step: F64) -> Int {
  var form = 0
  while form + 1 < @level.form_count() and not @has_spot(form, step) { form += 1 }
  form
}

fn Site.has_spot(self, form: Int, step: F64) -> Bool { not @spots(form, step, most: 1).is_empty() }

// Returns one form's spots at points `step` heights apart, in order, and stops at `most`. The
// line's midpoint is one of those points, since that's where a short line has most room.
fn Site.spots(self, form: Int, step: F64, most: Int) -> List<Spot> {
  claim every spot in result { spot.is_at(self) }

  middle = @path.length / 2.0
  apart = @level.form(form).height * step
  count = (middle / apart).to_int() else panic("a label is at least a billionth of its line")
  var spots = List<Spot>()

  // On a ring, the first and last of those points can be up to two steps apart across the seam.
  if @path.is_closed and @spot_at(0.0, form) is some(spot) { spots.push(spot) }

  for index in -count..=count {
    if spots.size >= most { break }
    if @spot_at(middle + F64(index) * apart, form) is some(spot) { spots.push(spot) }
  }

  spots
}

fn Site.spot_at(self, distance: F64, form: Int) -> Spot? {
  claim if result is some(spot) { spot.is_at(self) }

  spot = try @spot_on_line(distance, form)
  if @options.frame is some(frame) {
    if not Bounds.between(frame.from, frame.to).encloses(spot.box.bounds()) { return none }
  }

  if @lines.touch(spot.box, segment => is_cut_by(spot, @path, segment)) { return none }
  if @areas.touch(spot.box) { return none }
  spot
}

// What's left of the segments at a gap's two ends leads away from the label, so those are exempt
// too.
fn is_cut_by(spot: Spot, path: Path, segment: Segment) -> Bool {
  (first, last) = (spot.gap.from.segment, spot.gap.to.segment)
  segment.line == spot.line
    and (segment.index - first).floor_mod(path.segment_count()) <= last - first
}

// The spot that a label would have if there were nothing else on the map.
fn Site.spot_on_line(self, distance: F64, form: Int) -> Spot? {
  size = @level.form(form)
  margin = (@options.clearance + slack) * size.height
  half_gap = size.width / 2.0 + max(@options.padding * size.height, margin + slack * size.height)
  most_stray = @options.max_bend * size.height + slack * size.height
  stretch = try straight_stretch(@path, distance, half_gap, most_stray)

  is_level = is_set_level(stretch.direction, @uphill, @options)
  box = Rectangle {
    center: stretch.center.point,
    axis: if is_level { point(stretch.direction.x.sign(), 0) } else { stretch.direction },
    half_width: size.width / 2.0 + margin,
    half_height: size.height / 2.0 + margin,
  }

  gap = if is_level { try level_gap(@path, stretch, box, half_gap) } else { stretch.extent }
  if not leaves_stubs(@path, gap, size.height) { return none }
  Spot {
    line: @line,
    level: @level_index,
    form,
    distance: stretch.center.distance,
    direction: stretch.direction,
    box,
    gap,
    bend: stretch.stray / size.height,
  }
}

// A part of a line that runs in `direction`, and strays from that by `stray` at most.
data Stretch { center: Position, direction: Point, extent: Gap, stray: F64 }

// The stretch that reaches `half_length` each way from a place on a path, if it's straight enough.
inline fn straight_stretch(
  path: Path,
  distance: F64,
  half_length: F64,
  most_stray: F64,
) -> Stretch? {
  if path.length <= 2.0 * half_length { return none }
  center = try path.at(distance)
  behind = try path.at(distance - half_length)
  ahead = try path.at(distance + half_length)
  direction = try (ahead.point - behind.point).normalize()

  // The line has to run through this from end to end.
  lane = Rectangle {
    center: center.point,
    axis: direction,
    half_width: half_length,
    half_height: most_stray,
  }

  (from, stray_behind) = try exit_from(lane, path, center, -1)
  (to, stray_ahead) = try exit_from(lane, path, center, 1)
  Stretch { center, direction, extent: Gap { from, to }, stray: max(stray_behind, stray_ahead) }
}

// A level label's corners would reach the ends of the stretch, so its gap is measured along its own
// box. The bend has been judged, so this lane is tall enough for the line's slope and the whole
// label.
inline fn level_gap(path: Path, stretch: Stretch, box: Rectangle, half_gap: F64) -> Gap? {
  rise = half_gap * (stretch.direction.y / stretch.direction.x).abs()
  lane = Rectangle { ..box, half_width: half_gap, half_height: box.half_height + rise }
  (from, _) = try exit_from(lane, path, stretch.center, -1)
  (to, _) = try exit_from(lane, path, stretch.center, 1)
  Gap { from, to }
}

// A label at the very end of a line wouldn't look like a part of it.
fn leaves_stubs(path: Path, gap: Gap, stub: F64) -> Bool {
  path.is_closed or (gap.from.distance >= stub and gap.to.distance <= path.length - stub)
}

// Follows the path from the lane's center, forward if `step` is 1 and back if it's -1. Returns
// where it leaves by that end of the lane, and the furthest that it strayed from the axis. Returns
// none if it stops short, leaves another way, or winds for more than twice the straight distance.
inline fn exit_from(lane: Rectangle, path: Path, center: Position, step: Int) -> (Position, F64)? {
  claim if result is some((exit, _)) { path.has(exit) }

  end = lane.half_width * F64(step)
  var vertex = if step == 1 { center.segment + 1 } else { center.segment }, stray = 0.0
  loop {
    if not path.has_vertex(vertex) { return none }
    local = lane.local(path.vertex(vertex))
    if local.x * F64(step) >= lane.half_width { break }

    stray = max(stray, local.y.abs())
    if stray > lane.half_height or local.x.abs() >= lane.half_width { return none }
    if (path.distance_to(vertex) - center.distance).abs() > 2.0 * lane.half_width { return none }
    vertex += step
  }

  segment = if step == 1 { vertex - 1 } else { vertex }
  (before, after) = (lane.local(path.vertex(segment)).x, lane.local(path.vertex(segment + 1)).x)
  exit = path.on_segment(segment, (end - before) / (after - before))
  stray = max(stray, lane.local(exit.point).y.abs())
  if stray <= lane.half_height { (exit, stray) } else { none }
}
