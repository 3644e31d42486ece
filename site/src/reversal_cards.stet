// A card for each pair of lines whose order reverses, which names the product to blame.
import ../../src/explanations { Reversal, Side }
import ../../src/periods { Basis }
import ./wording { count_rate_text, coverage_text, pieces_text, rate_text, share_text }

pub view ReversalCards(reversals: [Reversal], basis: Basis) {
  <section id="reversals">
    <h2>"Why the order reverses"</h2>
    <p class="muted work">
      match basis {
        :examined => "A line's work is the pieces that were examined on it."
        :made => "A line's work is the pieces that it made, of the products that were checked on it."
      }
    </p>
    for reversal in reversals key (reversal.better.line, reversal.worse.line) {
      <ReversalCard reversal={reversal} basis={basis}/>
    }
  </section>
}

view ReversalCard(reversal: Reversal, basis: Basis) {
  Reversal { better, worse, product, .. } = reversal

  <article class="card">
    <figure>
      <figcaption>
        <span class="better">{better.line}</span><span class="worse">{worse.line}</span>
      </figcaption>
      <Crossing better={better} worse={worse}/>
    </figure>
    <div class="stack">
      <h3><mark>{product}</mark>" made {better.line} look worse than {worse.line}"</h3>
      if reversal.covers_under_half {
        <p class="caveat"><strong>"{better.line} {caveat(reversal, basis)}"</strong></p>
      }
      <p class="why">{explanation(reversal)}</p>
      <dl>
        <ShareBar side={better} product={product}/>
        <ShareBar side={worse} product={product}/>
      </dl>
      if reversal.could_be_chance {
        <small class="muted chance">
          "The fair rates are close enough to be chance. More tallies would help to settle it."
        </small>
      }
    </div>
  </article>
}

// Finishes a sentence about the better line, if the mix covers under half of either's pieces.
pub fn caveat(reversal: Reversal, basis: Basis) -> Text {
  Reversal { better, worse, .. } = reversal
  "does better only on the products that all the compared lines share. Those cover {coverage_text(better.coverage)} of {better.line}'s {pieces_text(basis)} and {coverage_text(worse.coverage)} of {worse.line}'s."
}

fn explanation(reversal: Reversal) -> Text {
  (better, worse) = (reversal.better.line, reversal.worse.line)
  easier_rate = reversal.easier_rate
    else return "Harder work doesn't explain this one. This product did most to put {better} behind, but the workshop's mix favors what {better} does well."

  "It's difficult work, and {better} had more of it. There {rate_text(reversal.rate)} of it was faulty, against {rate_text(easier_rate)} for the kind of work that {worse} had instead."
}

view ShareBar(side: Side, product: Str) {
  <dt>{side.line}</dt>
  <dd class="track" aria-hidden="true">
    <div style.width="{(side.share * 100.0).round()}%"></div>
  </dd>
  <dd class="share">
    if side.count is some(count) {
      "{share_text(side.share)} of its work, {count_rate_text(count)} faulty"
    } else {
      "{product} not checked"
    }
  </dd>
}

// Draws the two lines crossing on their way from raw to fair. A higher rate is higher up.
view Crossing(better: Side, worse: Side) {
  low = min(worse.raw, better.fair)
  high = max(better.raw, worse.fair)

  <svg
    viewBox="0 0 300 155"
    role="img"
    aria-label="{better.line} goes from {rate_text(better.raw)} to {rate_text(better.fair)}, and {worse.line} from {rate_text(worse.raw)} to {rate_text(worse.fair)}"
  >
    <path class="post" d="M60 12V132M240 12V132"/>
    <text class="caption" x="60" y="150">"Raw"</text>
    <text class="caption" x="240" y="150">"Fair"</text>
    <Slope side={worse} low={low} high={high} is_better={false}/>
    <Slope side={better} low={low} high={high} is_better={true}/>
  </svg>
}

// The better line starts above the other and ends below it. So if its labels go that way too, and
// the other's the opposite way, they can't overlap.
view Slope(side: Side, low: F64, high: F64, is_better: Bool) {
  (start, end) = (height_of(side.raw, low, high), height_of(side.fair, low, high))
  (start_shift, end_shift) = if is_better { (-3, 11) } else { (11, -3) }

  <g class={if is_better { "better" } else { "worse" }}>
    <line x1="60" y1={start} x2="240" y2={end}/>
    <circle cx="60" cy={start} r="4"/>
    <circle cx="240" cy={end} r="4"/>
    <text x="52" y={start + start_shift} text-anchor="end">{rate_text(side.raw)}</text>
    <text x="248" y={end + end_shift}>{rate_text(side.fair)}</text>
  </g>
}

fn height_of(rate: F64, low: F64, high: F64) -> Int {
  120 - ((rate - low) / (high - low) * 100.0).round().to_int_clamped(0, 100)
}
