// The woman on her ladder. Her skirt and sash blow in the same wind as the grass.
import browser
import vectors { Vec2, vec2 }
import ./brush { Pen, glow, line, oval, polygon }
import ./color { hex }
import ./grass
import ./stance { Stance, middle, rungs, upright_hem, upright_waist }

const arm_bone = 0.315

const skin = "#b9744a"
const shaded_skin = "#925738"
const blouse = "#f4e6cf"
const shaded_blouse = "#cdb9a4"

pub data Outfit { hair: Text, scarf: Text, skirt: Text }

pub const player = Outfit { hair: "#2b1a16", scarf: "#c8402e", skirt: "#1f5560" }
pub const grandmother = Outfit { hair: "#e8e4e0", scarf: "#3b4f94", skirt: "#7a2c3a" }

// This is all of her but the near arm, which goes in front of the basket.
pub fn paint(
  pen: Pen,
  outfit: Outfit,
  stance: Stance,
  far_hand: Vec2<F64>,
  wind_speed: F64,
  seconds: F64,
) {
  lean = grass.lean_in(wind_speed)
  paint_ladder(pen)
  paint_leg(pen, stance.hem, stance.far_foot, 0.05, shaded_skin)
  paint_leg(pen, stance.hem, stance.near_foot, -0.08, skin)
  paint_arm(pen, stance.shoulder(), far_hand, shaded_skin, shaded_blouse)

  // The skirt slants from wherever her waist is to wherever its hem is.
  pen.save()
  slant = (stance.waist - stance.hem) / (upright_waist.y - upright_hem.y)
  pen.transform(1, 0, slant.x, slant.y, stance.hem.x, stance.hem.y)
  pen.translate(-upright_hem.x, -upright_hem.y)
  paint_skirt(pen, outfit, lean, seconds)
  pen.restore()

  pen.save()
  pen.translate(stance.waist.x, stance.waist.y)
  pen.rotate(-stance.bow)
  pen.translate(-upright_waist.x, -upright_waist.y)
  paint_blouse(pen, outfit)
  paint_head(pen, outfit)
  pen.restore()

  pen.stroke_style = outfit.scarf
  paint_ribbon(pen, stance.waist + vec2(0.1, -0.01 - 0.1 * stance.bow), 0.5, lean, seconds)
  paint_ribbon(
    pen,
    stance.waist + vec2(0.1, -0.02 - 0.1 * stance.bow),
    0.36,
    lean * 0.85,
    seconds + 1.7,
  )
}

pub fn paint_near_arm(pen: Pen, stance: Stance, hand: Vec2<F64>) {
  paint_arm(pen, stance.shoulder(), hand, skin, blouse)
}

fn paint_ladder(pen: Pen) {
  glow(pen, middle + 0.15, -0.01, 0.55, 0.08, hex(0x1c0f0c), 0.7)
  pen.stroke_style = "#33201a"
  line(pen, 0.04, [(middle, 1.0), (middle + 0.01, 0.04)])
  pen.stroke_style = "#94643c"
  for side in [-1.0, 1.0] {
    line(pen, 0.04, [(middle + side * 0.15, 1.0), (middle + side * 0.25, -0.02)])
  }

  pen.stroke_style = "#b07c4a"
  for height in rungs {
    half_width = 0.27 - 0.09 * height
    line(pen, 0.05, [(middle - half_width, height - 0.025), (middle + half_width, height - 0.025)])
  }
}

fn paint_leg(pen: Pen, hem: Vec2<F64>, foot: Vec2<F64>, offset: F64, color: Str) {
  pen.stroke_style = color
  line(pen, 0.055, [
    (hem.x + offset, hem.y + 0.13),
    (foot.x + offset, foot.y + 0.03),
    (foot.x + offset + 0.09, foot.y + 0.025),
  ])
}

fn paint_skirt(pen: Pen, outfit: Outfit, lean: F64, seconds: F64) {
  blown = lean * (0.13 + 0.018 * (seconds * 7.0).sin())
  (back, front) =
    (vec2(middle - 0.24 + blown * 0.7, 0.52), vec2(middle + 0.22 + blown, 0.52 + blown * 0.4))
  pen.fill_style = outfit.skirt
  pen.begin_path()
  pen.move_to(middle - 0.09, 1.3)
  pen.quadratic_curve_to(middle - 0.22, 1.08, back.x, back.y)
  pen.quadratic_curve_to(middle + blown, 0.45, front.x, front.y)
  pen.quadratic_curve_to(middle + 0.17 + blown * 0.2, 0.95, middle + 0.1, 1.3)
  pen.fill()

  pen.save()
  pen.clip()
  pen.stroke_style = "rgb(8 30 40 / 0.35)"
  for fold in [0.3, 0.58, 0.84] {
    hem = back + (front - back) * fold
    line(pen, 0.022, [(middle - 0.09 + 0.19 * fold, 1.22), (hem.x, 0.45)])
  }

  pen.stroke_style = "#e9b54c"
  pen.line_width = 0.022
  pen.begin_path()
  pen.move_to(back.x, back.y + 0.07)
  pen.quadratic_curve_to(middle + blown, 0.52, front.x, front.y + 0.07)
  pen.stroke()
  pen.restore()
}

fn paint_blouse(pen: Pen, outfit: Outfit) {
  pen.stroke_style = shaded_skin
  line(pen, 0.06, [(middle, 1.68), (middle - 0.02, 1.8)])
  pen.fill_style = blouse
  pen.begin_path()
  pen.move_to(middle - 0.09, 1.28)
  pen.bezier_curve_to(middle - 0.1, 1.45, middle - 0.15, 1.68, middle - 0.04, 1.72)
  pen.line_to(middle + 0.05, 1.71)
  pen.bezier_curve_to(middle + 0.17, 1.55, middle + 0.14, 1.48, middle + 0.1, 1.28)
  pen.fill()
  pen.fill_style = outfit.scarf
  polygon(pen, [
    (middle - 0.1, 1.32),
    (middle + 0.11, 1.32),
    (middle + 0.115, 1.24),
    (middle - 0.115, 1.24),
  ])
}

fn paint_head(pen: Pen, outfit: Outfit) {
  (x, y) = (middle - 0.025, 1.85)
  pen.fill_style = skin
  oval(pen, x + 0.005, y, 0.082, 0.098)
  polygon(pen, [(x + 0.08, y + 0.02), (x + 0.105, y - 0.02), (x + 0.07, y - 0.035)])
  pen.fill_style = "#2b1a16"
  oval(pen, x + 0.052, y + 0.012, 0.008, 0.009)
  pen.fill_style = outfit.hair
  oval(pen, x - 0.1, y - 0.045, 0.045, 0.048)
  pen.fill_style = outfit.scarf
  pen.begin_path()
  pen.move_to(x + 0.075, y + 0.055)
  pen.bezier_curve_to(x + 0.02, y + 0.16, x - 0.17, y + 0.1, x - 0.085, y - 0.06)
  pen.line_to(x - 0.04, y - 0.075)
  pen.quadratic_curve_to(x - 0.01, y + 0.03, x + 0.075, y + 0.055)
  pen.fill()
}

// The elbow is wherever it has to be for both bones to keep their length.
fn paint_arm(pen: Pen, shoulder: Vec2<F64>, hand: Vec2<F64>, arm_color: Str, sleeve_color: Str) {
  reach = hand - shoulder
  bend = max(arm_bone * arm_bone - reach.dot(reach) / 4.0, 0.0).sqrt()
  elbow = shoulder + reach / 2.0 + vec2(reach.y, -reach.x).normalize_or_zero() * bend
  cuff = shoulder + (elbow - shoulder) * 0.62
  pen.stroke_style = arm_color
  line(pen, 0.056, [(shoulder.x, shoulder.y), (elbow.x, elbow.y), (hand.x, hand.y)])
  pen.fill_style = arm_color
  oval(pen, hand.x, hand.y, 0.038, 0.042)
  pen.stroke_style = sleeve_color
  line(pen, 0.092, [(shoulder.x, shoulder.y - 0.01), (cuff.x, cuff.y)])
}

// A ribbon hangs in still air, and streams out as the wind rises.
fn paint_ribbon(pen: Pen, knot: Vec2<F64>, length: F64, lean: F64, seconds: F64) {
  links = 10
  var end = knot
  for link in 0..links {
    along = F64(link) / F64(links)
    angle = lean * 1.05 + lean * 0.5 * along * (along * 7.0 - seconds * 11.0).sin()
    next = end + vec2(angle.sin(), -angle.cos()) * (length / F64(links))
    line(pen, 0.04 - 0.022 * along, [(end.x, end.y), (next.x, next.y)])
    end = next
  }
}
