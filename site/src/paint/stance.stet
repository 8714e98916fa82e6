// How she stands for each height of the basket. She climbs her ladder to raise it, and steps back
// off it and stoops to lower it.
import vectors { Vec2, vec2 }
import ../rules/lift { LipHeight, above_middle, below_middle }
import ../rules/span { span }

// She's drawn standing on the first rung, and then moved from there.
pub const middle = -0.72
pub const rungs = [0.34, 0.69, 1.04]
pub const upright_waist = vec2(middle, 1.28)
pub const upright_hem = vec2(middle, 0.52)

// `bow` is how far she leans forward from the waist, in radians.
pub data Stance {
  waist: Vec2<F64>,
  hem: Vec2<F64>,
  bow: F64,
  far_foot: Vec2<F64>,
  near_foot: Vec2<F64>,
}

pub fn Stance.new(lip: LipHeight) -> Stance {
  (climb, stoop) = (above_middle.share(lip), 1.0 - below_middle.share(lip))
  level = 2.0 * climb - stoop
  moved = foothold(level) - foothold(0.0)

  // One foot leads to the next rung, and the other follows.
  (rung, part) = (level.floor(), level - level.floor())
  Stance {
    waist: upright_waist + moved + vec2(-0.1, -0.1) * stoop,
    hem: upright_hem + moved + vec2(0.06, -0.03) * stoop,
    bow: 0.55 * stoop,
    far_foot: foothold(rung + span(0.0, 0.65).ease(part)),
    near_foot: foothold(rung + span(0.35, 1.0).ease(part)),
  }
}

// The level is -1 on the ground, 0 on the first rung and 2 on the top one.
fn foothold(level: F64) -> Vec2<F64> {
  if level < 0.0 { return vec2(middle + 0.24 * level, rungs[0] * (1.0 + level)) }
  vec2(middle, span(rungs[0], rungs[2]).at(level / 2.0))
}

pub fn Stance.shoulder(self) -> Vec2<F64> {
  (sin, cos) = (@bow.sin(), @bow.cos())
  @waist + vec2(0.03 * cos + 0.35 * sin, 0.35 * cos - 0.03 * sin)
}
