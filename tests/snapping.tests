// Labels that are set level. Unless a test says otherwise, that's those within 5 degrees.

import contours { Line, Options, place }
import ./maps { at, level }

const snapping = Options { min_distance: F64.infinity(), snap_angle: 5.0 }

fn within(snap_angle: F64) -> Options { Options { ..snapping, snap_angle } }

fn line_to(x: F64, y: F64) -> Line { Line { value: 1.0, points: [at(0, 0), at(x, y)] } }

test "a snap angle that isn't from 0 to 10 is refused by name" {
  bad = each(-1.0, -1e-300, 10.000001, 10.5, F64.infinity(), -F64.infinity(), F64.nan())
  expect place([line_to(60, 3)], [level(1)], [], within(bad)) fails :bad_option("snap_angle")
  expect place([line_to(60, 3)], [level(1)], [], within(each(0.0, -0.0, 10.0))).labels.size == 1
}
