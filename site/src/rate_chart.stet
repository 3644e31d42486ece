// Each line's raw rate beside its fair rate, as bars on one scale that starts at zero.
import icons { Icon }
import locale
import ../../share/sampling { few_pieces }
import ../../src/ranking { LineRates, Placed }
import ../../src/explanations { Reversal }
import ../../src/periods { Basis }
import ./wording { count_text, coverage_text, pieces_text, place_text, rate_text, share_text }

const divisions = 5

pub view RateChart(lines: [LineRates], reversals: [Reversal], basis: Basis) {
  live top = scale_top(lines.flat_map(line => [line.raw.rate, line.fair?.rate else line.raw.rate]))

  <section class="wide" id="rates">
    <h2>"Fault rates by pieces {basis.name}"</h2>
    <p class="row legend">
      <span><i class="raw"></i><b>"Raw"</b>", with the work it was given"</span>
      <span><i class="fair"></i><b>"Fair"</b>", with the workshop's mix"</span>
    </p>
    <ol>
      for line in lines {
        <LineBars line={line} top={@top} rivals={rivals_of(line.name, reversals)} basis={basis}/>
      }
    </ol>
    <div class="axis" aria-hidden="true">
      for tick in 0..=divisions {
        <span>{locale.percent(@top * F64(tick) / F64(divisions), max_decimals: 2)}</span>
      }
    </div>
  </section>
}

// The lowest round rate that none of these is above.
fn scale_top(rates: [F64]) -> F64 {
  tops = [0.001, 0.0025, 0.005, 0.01, 0.025, 0.05, 0.1, 0.15, 0.25, 0.5]
  tops.first_where(top => rates.all(rate => rate <= top)) else 1.0
}

// The lines that this one changes order with.
fn rivals_of(line: Str, reversals: [Reversal]) -> List<Text> {
  beaten = reversals.filter(it => it.better.line == line).map(it => it.worse.line)
  beaten + reversals.filter(it => it.worse.line == line).map(it => it.better.line)
}

view LineBars(line: LineRates, top: F64, rivals: List<Text>, basis: Basis) {
  <li>
    <div class="name">
      <strong>{line.name}</strong>
      <small class="muted">{count_text(line.count, basis)}</small>
    </div>
    <div class="plot">
      <Bar kind="raw" placed={line.raw} top={top}/>
      if line.fair is some(fair) {
        <Bar kind="fair" placed={fair} top={top}/>
        <small class="muted coverage">
          "Coverage: "
          <b>{coverage_text(line.coverage)}</b>
          " of its {pieces_text(basis)} are of products in the mix"
        </small>
        if line.scarce_share is some(share) {
          <small class="warning few-pieces">
            <b>{share_text(share)}</b>
            " of the mix rests on fewer than {few_pieces} examined pieces per product"
          </small>
        }
      } else {
        <small class="muted missing">"No fair rate"</small>
      }
      if not rivals.is_empty() {
        <span class="badge warning">
          <Icon name={icons.arrow_up_down}/>"Swaps with {locale.list(rivals)}"
        </span>
      }
    </div>
  </li>
}

view Bar(kind: Literal, placed: Placed, top: F64) {
  <div class="bar {kind}" style.width="{(placed.rate / top * 1000.0).round() / 10.0}%">
    <span class="sr-only">{kind}</span>
    <span class="figure">
      <b>{rate_text(placed.rate)}</b>" "<small class="muted">{place_text(placed.place)}</small>
    </span>
  </div>
}
