// The two sets of answers side by side, with the gap for each choice.
import ../../share/comparison { Contrast, Gap }
import ../../share/plan { MainOutcome }
import ../../share/sides { Pair, Side }
import ../../share/tally { Tally }
import ./plan_facts { either_of }
import ./typed { Typed }
import ./wordings { SideLabel }

// `chosen_id` is the reader's own answer.
pub view Chart(counts: Tally, outcome: MainOutcome?, chosen_id: Int?) {
  live main = outcome.map(it => comparison.main_outcome(counts, it))
  live choices = comparison.choices(counts)
  live abandonment = comparison.abandonment(counts)
  live extent = axis_extent(@choices.map(it => it.gap) + [@abandonment.gap, @main?.gap])

  <div class="card chart">
    <Headings title="Answers" wholes={counts.answered()} verb="answered" extent={@extent}/>
    <ul aria-label="Answers">
      if outcome is some(planned) and @main is some(main) {
        <Line contrast={main} extent={@extent} is_main={true}>
          <span class="badge primary">"Main outcome"</span>
          <small class="parts">
            {either_of(comparison.parts_of(counts, planned).map(it => it.label))}
          </small>
        </Line>
      }
      for i, choice in @choices key i {
        <Line contrast={choice} extent={@extent}>
          if chosen_id == counts.choices[i].id { <span class="badge">"Your answer"</span> }
        </Line>
      }
    </ul>
    <Headings title="No answer" wholes={counts.started()} verb="started" extent={@extent}/>
    <ul class="abandoned" aria-label="No answer">
      <Line contrast={@abandonment} extent={@extent}/>
    </ul>
  </div>
}

view Headings(title: Str, wholes: Pair<Int>, verb: Str, extent: F64) {
  <div class="line headings">
    <h2 class="label">{title}</h2>
    for side in Side.all key side {
      <div>
        <SideLabel side={side}/> <small class="whole">
          "{wholes.at(side).with_commas()} {verb}"
        </small>
      </div>
    }
    <div class="gap">
      <b>"Gap"</b>
      <small class="axis" aria-hidden="true">
        <span>"← more with A"</span><span>"more with B →"</span>
      </small>
      <Scale extent={extent}/>
    </div>
  </div>
}

view Scale(extent: F64) {
  <small class="scale" aria-hidden="true">
    for points in ticks(extent) {
      <span style.left="{position(F64(points), extent)}%">{signed(points)}</span>
    }
  </small>
}

view Line(contrast: Contrast, extent: F64, is_main: Bool = false, children: view() = view() {}) {
  <li class="line" class.main={is_main}>
    <div class="label">
      <span class="name"><Typed text={contrast.label}/></span>
      children()
    </div>
    for side in Side.all key side { <Bar share={contrast.shares.at(side)} side={side}/> }
    <div class="gap" role="group" aria-label="Gap">
      if contrast.gap is some(gap) {
        <span class="points">{signed(gap.points)}</span>
        <small class="ends">"{to_one_decimal(gap.low)} to {to_one_decimal(gap.high)}"</small>
        <GapPlot gap={gap} extent={extent}/>
      } else {
        <span class="points">"–"</span>
      }
    </div>
  </li>
}

view Bar(share: comparison.Share, side: Side) {
  <div class="share side-{side.name}" role="group" aria-label="Wording {side.letter}">
    <span class="percent">
      if share.percent() is some(percent) { "{percent}%" } else { "–" }
    </span>
    <small class="people">{share.people.with_noun("person", "people")}</small>
    <div class="track"><div class="bar" style.width="{share.percent() else 0}%"></div></div>
  </div>
}

view GapPlot(gap: Gap, extent: F64) {
  live from = position(gap.low, extent)
  live to = position(gap.high, extent)

  <div
    class="plot"
    class.side-a={gap.more_with() is some(:a)}
    class.side-b={gap.more_with() is some(:b)}
    class.clear={gap.is_clear}
    role="img"
    aria-label={range_text(gap)}
    data-tip={range_text(gap)}
  >
    <div class="range" style.left="{@from}%" style.width="{@to - @from}%"></div>
    <div class="dot" style.left="{position(gap.unrounded, extent)}%"></div>
  </div>
}

// All the gaps share one axis, which runs this many points each way from zero.
fn axis_extent(gaps: [Gap?]) -> F64 {
  reaches = gaps.filter_map(it => it).map(gap => max(-gap.low, gap.high))
  ((reaches.max() else 100.0) / 25.0).ceil() * 25.0
}

// The round numbers on that axis. A phone has room for seven.
fn ticks(extent: F64) -> List<Int> {
  step = if extent <= 25.0 { 10 } else if extent <= 75.0 { 25 } else { 50 }
  List.filled_by(7, i => (i - 3) * step).filter(points => F64(points.abs()) <= extent)
}

expect ticks(25.0) == [-20, -10, 0, 10, 20]
expect ticks(50.0) == [-50, -25, 0, 25, 50]

// How far along the axis a gap is, as a percentage of its width.
fn position(points: F64, extent: F64) -> F64 { 50.0 + 50.0 * points / extent }

fn range_text(gap: Gap) -> Text {
  verdict = if gap.is_clear { "Unlikely to be chance" } else { "Could be chance" }
  "{verdict}. The likely range is {gap.low.to_fixed(1)} to {gap.high.to_fixed(1)} points."
}

fn signed(points: Int) -> Text {
  if points > 0 { "+{points}" } else if points < 0 { "−{-points}" } else { "0" }
}

fn to_one_decimal(points: F64) -> Text { points.to_fixed(1).replace("-", "−") }
