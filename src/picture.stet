// Puts the whole animation together: the title, the two runs side by side, and the verdict.
import markup
import ./evaluate { Definition }
import ./footer { Footer }
import ./formula { Formula }
import ./geometry { Rect, Span }
import ./labels
import ./legend { Legend }
import ./lettering
import ./palette
import ./panel { Panel }
import ./runs { BothRuns }
import ./smil { Playback }
import ./story { Beat }
import ./verdict { Verdict }

const margin = 26
const gutter = 28
const inner_width = 2 * panel.width + gutter
const title_bottom = 64

const opening_pause = 900  // milliseconds
const ending_time = 2000
const pause_before_loop = 7000

const style: Html = embed "style.html"

pub fn draw(
  typed: Formula,
  definition: Definition,
  both: BothRuns,
  outcome: Verdict,
  max_shown: Int,
  playback: Playback,
) -> Text {
  var rules = Legend(definition, margin, title_bottom, inner_width)
  left = Rect { x: margin, y: rules.bottom + 24, width: panel.width, height: panel.height }
  right = Rect { ..left, x: left.right() + gutter }
  full_scale = max(both.first.calls, both.second.calls)

  first_beats = story.beats_of(definition, both.first, max_shown, opening_pause)
  first_ending = ending_after(first_beats)
  second_beats = story.beats_of(definition, both.second, max_shown, first_ending.end)
  ending = ending_after(second_beats)

  var first = Panel(definition, both.first, first_beats, left, full_scale)
  var second = Panel(definition, both.second, second_beats, right, full_scale)
  first.perform(first_beats, first_ending)
  second.perform(second_beats, ending)
  if both.first.ending is :answered(_) {
    first.show_recap(first_ending.part(40, 100))
    second.show_recap(ending.part(40, 100))
  }

  rules.follow(first_beats, both.first.ending, first_ending)
  rules.follow(second_beats, both.second.ending, ending)

  footer = Footer(outcome, margin, left.bottom() + 10, inner_width, ending)

  title = typed.title else "What is {labels.of_call(typed.question)}?"
  (width, height) = (inner_width + 2 * margin, footer.area.bottom() + margin)
  svg: Html = """
    <svg xmlns="http://www.w3.org/2000/svg" viewBox="0 0 {width} {height}" role="img">
    <title>{title}</title>
    <desc>{outcome.headline}. {outcome.detail}</desc>
    {style}
    <rect width="{width}" height="{height}" fill="{smil.css(palette.paper)}">{playback.clock(ending.end + pause_before_loop)}</rect>
    <text class="title" x="{margin}" y="36" font-size="{lettering.prose_size(title, inner_width, 28, is_bold: true)}">{title}</text>
    {playback.draw(rules.actors)}
    {first.draw(playback)}
    {second.draw(playback)}
    {playback.draw(footer.actors)}</svg>

    """
  svg.xml()
}

fn ending_after(beats: [Beat]) -> Span {
  start = beats[beats.size - 1].span.end
  Span { start, end: start + ending_time }
}
