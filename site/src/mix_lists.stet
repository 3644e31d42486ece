// Which products the fair rates use, and which they leave out.
import locale
import ../../src/comparison { Overview }
import ../../src/left_out { LeftOut }
import ./wording { share_text }

pub view MixLists(found: Overview) {
  live pieces = found.mix.sum(portion => portion.output)

  <section>
    <h2>"The workshop's mix"</h2>
    <p class="muted">
      if found.mix.is_empty() {
        "No product was checked on all of these lines."
      } else if found.basis is :made {
        "The products that were checked on every compared line, by the pieces made in the whole workshop."
      } else {
        "The products that every compared line has made, by the pieces examined in the whole workshop."
      }
    </p>
    <ul class="list" id="mix">
      for portion in found.mix key portion.product {
        <li>
          <div>{portion.product}</div>
          <span class="number">{share_text(F64(portion.output) / F64(@pieces))}</span>
        </li>
      }
    </ul>
    if not found.left_out.is_empty() {
      <h3>"Left out of the fair rates"</h3>
      <ul class="list" id="left-out">
        for it in found.left_out {
          <li><div><span>{it.product}</span><small>{reason(it, found.lines.size)}</small></div></li>
        }
      </ul>
    }
  </section>
}

fn reason(left_out: LeftOut, line_count: Int) -> Text {
  LeftOut { unchecked_on, not_made_on, made_unchecked_on, .. } = left_out
  unknown =
    unchecked_on.filter(line => not not_made_on.has(line) and not made_unchecked_on.has(line))
  var parts = List<Text>()
  if not made_unchecked_on.is_empty() {
    parts.push("Made but not checked on {locale.list(made_unchecked_on)}")
  }

  if not not_made_on.is_empty() { parts.push("Not made on {none_of(not_made_on, line_count)}") }
  if not unknown.is_empty() { parts.push("Not checked on {none_of(unknown, line_count)}") }
  parts.join(" · ")
}

fn none_of(lines: [Text], line_count: Int) -> Text {
  if 1 < line_count <= lines.size { "any of these lines" } else { locale.list(lines, :disjunction) }
}
