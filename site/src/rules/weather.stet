// The kinds of weather. Each is a fixed hand of gusts that's dealt in a new order every evening, so
// one evening brings about as much useful wind as the next.
import random { Rng }
import ./span { Span, span }

const surge_seconds = 2.6
const lull_speeds = span(0.2, 0.7)

// A stretch of time in which the wind keeps to about one speed, in m/s.
pub data Spell { speed: F64, seconds: F64 }

// A gust with a surge rises to that speed for a moment, at some point.
pub data Gust { speed: F64, seconds: F64, surge: F64? }

fn gust(speed: F64, seconds: F64, surge: F64? = none) -> Gust { Gust { speed, seconds, surge } }

const gentle_gusts: List<Gust> = [
  gust(2.3, 9.0), gust(2.5, 7.0), gust(2.2, 8.0, surge: 4.6), gust(2.6, 8.0, surge: 5.0),
  gust(2.4, 7.0), gust(4.6, 4.0),
]

const fitful_gusts: List<Gust> = [
  gust(2.3, 6.0),
  gust(2.4, 5.0),
  gust(2.1, 7.0),
  gust(2.5, 5.0, surge: 4.8),
  gust(1.2, 4.0),
  gust(2.3, 6.0),
]

const light_gusts: List<Gust> = [
  gust(1.6, 8.0), gust(1.7, 6.0, surge: 3.2), gust(1.5, 7.0, surge: 2.8), gust(2.9, 5.0),
  gust(1.7, 6.0), gust(1.6, 5.0, surge: 4.2), gust(2.6, 3.0),
]

const blustery_gusts: List<Gust> = [
  gust(4.6, 7.0), gust(2.4, 4.0, surge: 4.6), gust(4.4, 7.0, surge: 7.6), gust(4.8, 6.0),
  gust(2.6, 5.0), gust(4.5, 6.0, surge: 7.8), gust(4.7, 6.0),
]

const stormy_gusts: List<Gust> = [
  gust(2.7, 6.0, surge: 6.0), gust(2.5, 5.0, surge: 6.8), gust(6.4, 4.0), gust(2.8, 4.0),
  gust(2.6, 6.0, surge: 5.4), gust(5.6, 3.0, surge: 7.4), gust(2.7, 4.5),
  gust(2.6, 5.0, surge: 6.2),
]

pub table Weather | lull_seconds: Span | gusts: List<Gust> {
  gentle          | span(3.0, 5.5)     | gentle_gusts
  fitful          | span(4.5, 8.5)     | fitful_gusts
  light           | span(3.0, 5.0)     | light_gusts
  blustery        | span(2.5, 5.0)     | blustery_gusts
  stormy          | span(2.0, 3.5)     | stormy_gusts
}

// Every gust once, with a lull before each.
pub fn Weather.deal(self, edit rng: Rng) -> List<Spell> {
  var gusts = @gusts, spells = List<Spell>()
  rng.shuffle(edit gusts)
  for next in gusts {
    spells.push(Spell {
      speed: lull_speeds.at(rng.float()),
      seconds: @lull_seconds.at(rng.float()),
    })

    spells.append(next.spells(edit rng))
  }

  spells
}

fn Gust.spells(self, edit rng: Rng) -> List<Spell> {
  surge = @surge else return [Spell { speed: @speed, seconds: @seconds }]
  lead = @seconds * span(0.3, 0.7).at(rng.float())
  [
    Spell { speed: @speed, seconds: lead },
    Spell { speed: surge, seconds: surge_seconds },
    Spell { speed: @speed, seconds: @seconds - lead },
  ]
}
