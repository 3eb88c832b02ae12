// Points and the shapes that are made of them.

import vectors { Vec2 }

pub type Point = Vec2<F64>

pub fn point(x: F64, y: F64) -> Point { Point { x, y } }
