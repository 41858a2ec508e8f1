// Short animations for the news. Each depends only on its age, so none needs any state.
import browser
import math { tau }
import ../play/newsreel { news_seconds }
import ../play/point { Point, middle_of, middle_of_slot }
import ../play/round { Round }
import ../rules/game { reunion_reward }
import ./brush { Pen, at, cream, gold, ink }

pub fn draw_on_ground(pen: Pen, round: Round) {
  for news in round.news.items {
    :reunited(_, way) = news.what else continue
    fading(pen, round.seconds - news.at, news_seconds, _ => {
      brush.path(pen, gold, 0.3, way.map(middle_of))
      brush.path(pen, cream, 0.1, way.map(middle_of))
    })
  }
}

pub fn draw_in_air(pen: Pen, round: Round) {
  tractor = round.tractor.pose(round.game.maze).position
  for news in round.news.items {
    age = round.seconds - news.at
    match news.what {
      :opened(slot) => fading(pen, age, 0.7, part => scatter_seed(pen, middle_of_slot(slot), part))
      :reunited(pair, _) => fading(pen, age, news_seconds, part => {
        for number in [pair.first, pair.second] {
          hearts(pen, round.walkers[number].position, part)
        }

        shout(pen, gold, "+{reunion_reward} tokens", tractor, part)
      })
      :trapped(families, _) => fading(pen, age, news_seconds, part => {
        shout(pen, cream, "Trapped!", round.walkers[families[0]].position, part)
      })
      :out_of_tokens => fading(pen, age, 1.0, part => shout(pen, cream, "No tokens", tractor, part))
      :out_of_reach => {}
    }
  }
}

// Calls `draw` with how much of its time has gone, from 0 to 1, and fades it out toward the end.
fn fading(pen: Pen, age: F64, seconds: F64, draw: fn(F64)) {
  require seconds <= news_seconds

  if age >= seconds { return }
  pen.global_alpha = min(1.0, 3.0 * (1.0 - age / seconds))
  draw(age / seconds)
  pen.global_alpha = 1
}

fn shout(pen: Pen, color: Str, text: Str, above: Point, part: F64) {
  brush.label(pen, color, text, above.shifted(0.0, 0.65 + 0.5 * part), 0.42, outline: ink)
}

fn scatter_seed(pen: Pen, middle: Point, part: F64) {
  for seed in 0..12 {
    (angle, distance) = (F64(seed) * tau / 12.0, part.sqrt() * (0.5 + 0.25 * F64(seed % 2)))
    brush.dot(
      pen,
      gold,
      middle.x + distance * angle.cos(),
      middle.y + distance * angle.sin(),
      0.055,
    )
  }
}

fn hearts(pen: Pen, above: Point, part: F64) {
  for (x, speed) in [(-0.3, 0.7), (-0.05, 1.2), (0.2, 0.9)] {
    at(
      pen,
      above.shifted(x + 0.05 * (12.0 * part * speed).sin(), 0.3 + speed * part.sqrt()),
      () => {
        pen.fill_style = "#f0365e"
        pen.begin_path()
        pen.move_to(0, -0.1)
        pen.bezier_curve_to(-0.24, 0.06, -0.07, 0.2, 0, 0.07)
        pen.bezier_curve_to(0.07, 0.2, 0.24, 0.06, 0, -0.1)
        pen.fill()
      },
    )
  }
}
