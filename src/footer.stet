// The verdict at the foot of the picture, with the chain of a circular definition.
import ./cast { Cast, Color, Paint, Pose }
import ./formula { Call }
import ./geometry { Rect, Span }
import ./labels
import ./lettering { text_width }
import ./palette
import ./verdict { Verdict }

const link_size = 17
const link_height = 32
const longest_chain = 60  // The terminal gets a longer one in full.

// `area` is the room that's been used so far. Everything fades in during `span`.
pub type Footer { pub readonly actors: Cast = Cast {}, pub readonly area: Rect, span: Span }

pub fn Footer.new(outcome: Verdict, x: Int, y: Int, width: Int, span: Span) -> Footer {
  var footer = Footer { area: Rect { x, y, width, height: 0 }, span }
  footer.add_headline(outcome.headline, if outcome.has_answer { palette.ink } else { palette.red })
  footer.add_sentence(outcome.detail)
  if not outcome.chain.is_empty() { footer.add_chain(outcome.chain) }
  footer
}

fn Footer.next_line(edit self, height: Int) -> Rect {
  line = Rect { ..@area, y: @area.bottom() + height / 3, height }
  @area.height = line.bottom() - @area.y
  line
}

fn Footer.add_words(edit self, text: Text, area: Rect, color: Color) {
  _ = @actors.fade_in(:words(text), Pose { area, paint: palette.pen(color) }, @span)
}

// The answer is written in full, so a long one takes several lines.
fn Footer.add_headline(edit self, headline: Str, color: Color) {
  size = max(lettering.fitting_size(headline, @area.width, 28), 15)
  for chars in headline.char_list().chunks(lettering.fitting_chars(@area.width, size)) {
    text = chars.map(char => "{char}").join("")
    @add_words(text, Rect { ..@next_line(size), width: text_width(text, size) }, color)
  }
}

fn Footer.add_sentence(edit self, text: Text) {
  area = @next_line(lettering.prose_size(text, @area.width, 19))
  _ = @actors.fade_in(:sentence(text), Pose { area, paint: palette.pen(palette.ink) }, @span)
}

// Draws each call on a card, with an arrow from the one before.
fn Footer.add_chain(edit self, chain: [Call]) {
  links = links_of(chain)
  arrow_width = 26
  var widths = links.map(link => min(arrow_width + text_width(link, link_size) + 20, @area.width))
  widths[0] -= arrow_width
  for position, place in geometry.flow(widths, @next_line(link_height), 6) {
    indent = if position == 0 { 0 } else { arrow_width }
    card = Rect { ..place, x: place.x + indent, width: place.width - indent }
    is_the_repeat = position == 0 or position == links.size - 1
    paint: Paint = if is_the_repeat { palette.culprit } else { palette.stopped }
    _ = @actors.fade_in(:card, Pose { area: card, paint }, @span)

    size = lettering.fitting_size(links[position], card.width - 20, link_size)
    ink = if is_the_repeat { palette.white } else { palette.ink }
    @add_words(links[position], card.resized(card.width, size), ink)
    if position > 0 {
      @add_words("→", Rect { ..place, width: indent - 6 }.resized(0, 22), palette.red)
    }

    @area.height = place.bottom() - @area.y
  }
}

fn links_of(chain: [Call]) -> List<Text> {
  if chain.size <= longest_chain { return chain.map(call => labels.of_call(call)) }
  kept = longest_chain / 4
  gap = "{(chain.size - 2 * kept).with_commas()} more calls"
  links_of(chain.first_items(kept)) + [gap] + links_of(chain.last_items(kept))
}
