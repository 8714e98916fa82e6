// The kinds of weather. Each is a fixed hand of gusts that's dealt in a new order every evening, so
// one evening brings about as much useful wind as the next.
import random { Rng }
import ./span { Span, span }

const surge_seconds = 2.6
const lull_speeds = span(0.2, 0.7)

// A stretch of time in which the wind keeps to about one speed, in m/s.
pub data Spell { speed: F64, seconds: F64 }

// A gust with a surge rises to that speed for a moment, at some point.
pub data Gust { speed: F64, seconds: F64, surge: F64? }

fn gust(speed: F64, seconds: F64, surge: F64? = none) -> Gust { Gust { speed, seconds, surge } }

const gentle_gusts: List<Gust> = [
  gust(2.7, 9.0), gust(2.9, 7.0), gust(2.6, 8.0, surge: 5.2), gust(2.8, 8.0, surge: 5.6),
  gust(2.7, 7.0), gust(5.2, 4.0),
]

const fitful_gusts: List<Gust> = [
  gust(2.6, 6.0), gust(2.7, 5.0), gust(2.5, 7.0, surge: 4.8), gust(2.6, 5.0, surge: 5.2),
  gust(1.4, 3.0), gust(2.7, 6.0),
]

const light_gusts: List<Gust> = [
  gust(1.7, 8.0), gust(1.8, 6.0, surge: 3.4), gust(1.7, 7.0, surge: 3.0), gust(3.1, 5.0),
  gust(1.9, 6.0), gust(1.8, 5.0, surge: 4.4), gust(2.8, 3.0),
]

const blustery_gusts: List<Gust> = [
  gust(5.2, 7.0), gust(2.6, 3.0, surge: 5.4), gust(5.0, 7.0, surge: 8.4), gust(5.5, 6.0),
  gust(8.2, 4.0), gust(5.3, 6.0, surge: 8.6), gust(5.3, 6.0, surge: 8.2),
]

const stormy_gusts: List<Gust> = [
  gust(3.1, 7.0, surge: 6.0), gust(3.0, 6.0, surge: 6.8), gust(6.4, 3.0), gust(3.2, 5.0),
  gust(3.0, 7.0, surge: 5.6), gust(3.1, 5.5), gust(3.2, 6.0, surge: 7.6),
]

pub table Weather | lull_seconds: Span | gusts: List<Gust> {
  gentle          | span(3.0, 5.5)     | gentle_gusts
  fitful          | span(4.5, 8.5)     | fitful_gusts
  light           | span(3.0, 5.0)     | light_gusts
  blustery        | span(2.5, 5.0)     | blustery_gusts
  stormy          | span(2.0, 3.5)     | stormy_gusts
}

// Each crop has its usual weather, and can also be played in a wind that needs all three heights.
pub type WindKind = usual | shifting

// Six of these gusts and their lulls just fill a shifting evening, so wherever it begins, each
// height gets its share.
const shifting_gust_seconds = 5.2
const shifting_lull_seconds = span(3.15, 3.35)

pub fn Weather.deal(self, edit rng: Rng) -> List<Spell> {
  deal_hand(@gusts, @lull_seconds, edit rng)
}

// Two gusts at each of these speeds.
pub fn deal_shifting(speeds: [F64], edit rng: Rng) -> List<Spell> {
  gusts = (speeds + speeds).map(speed => gust(speed, shifting_gust_seconds))
  deal_hand(gusts, shifting_lull_seconds, edit rng)
}

// Every gust once, with a lull before each.
fn deal_hand(take gusts: List<Gust>, lull_seconds: Span, edit rng: Rng) -> List<Spell> {
  var spells = List<Spell>()
  rng.shuffle(edit gusts)
  for next in gusts {
    spells.push(Spell { speed: lull_speeds.at(rng.float()), seconds: lull_seconds.at(rng.float()) })

    spells.append(next.spells(edit rng))
  }

  spells
}

fn Gust.spells(self, edit rng: Rng) -> List<Spell> {
  surge = @surge else return [Spell { speed: @speed, seconds: @seconds }]
  lead = @seconds * span(0.3, 0.7).at(rng.float())
  [
    Spell { speed: @speed, seconds: lead },
    Spell { speed: surge, seconds: surge_seconds },
    Spell { speed: @speed, seconds: @seconds - lead },
  ]
}
