// The tutor's rules, across the top of the picture. The one that's in use lights up, and those that
// stop a run turn red.
import ./cast { ActorId, Cast, Paint, Pose }
import ./evaluate { Definition }
import ./formula { Call }
import ./geometry { Rect, Span }
import ./lettering { text_width }
import ./palette
import ./runs { Ending }
import ./story { Beat }

const font_size = 18
const card_height = 34
const padding = 12

pub type Legend {
  pub readonly actors: Cast,
  pub readonly bottom: Int,
  definition: read Definition,
  cards: List<ActorId>,  // one for each rule
}

pub fn Legend.new(definition: Definition, x: Int, y: Int, width: Int) -> Legend {
  widths = definition.rules.map(rule => min(text_width(rule.text, font_size) + 2 * padding, width))
  places = geometry.flow(widths, Rect { x, y, width, height: card_height }, 10)

  var actors = Cast {}, cards = List<ActorId>()
  for position, rule in definition.rules {
    area = places[position]
    size = lettering.fitting_size(rule.text, area.width - 2 * padding, font_size)
    cards.push(actors.add(:card, Pose { area, paint: palette.plain }, 0))
    words = Pose { area: area.resized(area.width, size), paint: palette.pen(palette.ink) }
    _ = actors.add(:words(rule.text), words, 0)
  }

  Legend { actors, bottom: places.last()?.bottom() else y, definition, cards }
}

pub fn Legend.follow(edit self, beats: [Beat], ending: Ending, ending_span: Span) {
  for beat in beats {
    calls: List<Call> = if beat.action is :open(call) | :close(call, _) | :fold(call, _) {
      [call]
    } else {
      []
    }

    @light_only(calls, palette.in_use, beat.span.part(0, 30))
  }

  @light_only(ending.culprits(), palette.stopped, ending_span.part(0, 50))
}

// Paints the rules that apply to `calls`, and makes the others plain.
fn Legend.light_only(edit self, calls: [Call], paint: Paint, span: Span) {
  // A call whose conditions can't be worked out has no rule to light.
  lit = Set.of(calls.filter_map(call => @definition.find_rule(call) catch _ { none }))
  for rule, card in @cards {
    @actors.repaint(card, if lit.has(rule) { paint } else { palette.plain }, span)
  }
}
