// The first screen, which compares the lines. Its choices are kept in the address, so that a link
// shows a colleague the same comparison.
import icons { Icon }
import router
import ../../share/calendar { Week }
import ../../src/comparison { Overview }
import ../../src/line_choices { LineChoice }
import ../../src/periods { Basis, Period, WeekCount }
import ./breakdown_dialog { BreakdownDialog }
import ./incomplete_weeks { IncompleteWeeks }
import ./layout { Shell }
import ./mix_lists { MixLists }
import ./product_table { ProductTable }
import ./rate_chart { RateChart }
import ./reversal_cards { ReversalCards, caveat }
import ./week_stepper { WeekStepper }
import ./wording { dates_text }

// `without` has the ids of the lines that are set aside, with spaces between them. `product` and
// `line` have those of the count whose tallies are open.
view CompareScreen(
  edit through: Week? = none,
  edit weeks: WeekCount = 4,
  edit without: Text = "",
  edit pieces: Basis = :examined,
  product: Text? = none,
  line: Text? = none,
) at "/" in Shell {
  live found = await Server.comparison.overview(@through, @weeks, ids_in(@without), basis: @pieces)

  <title>"Compare lines"</title>
  <header>
    <hgroup><h1>"Compare lines"</h1><p>{period_text(@found.period)}</p></hgroup>
    <div class="segmented" role="group" aria-label="Length of the period">
      for count in week_counts {
        <button aria-pressed={@weeks == count} on.click={@weeks = count}>
          {count.with_noun("week", "weeks")}
        </button>
      }
    </div>
    <WeekStepper
      week={@found.period.last}
      this_week={@found.period.this_week}
      on.step={@through = value}
    />
  </header>
  <div class="row">
    <div class="segmented" role="group" aria-label="Kind of pieces">
      for basis in Basis.all {
        <button aria-pressed={@pieces == basis} on.click={@pieces = basis}>
          "By pieces {basis.name}"
        </button>
      }
    </div>
  </div>
  if @found.choices.is_empty() and @found.incomplete.is_empty() {
    <div class="empty">
      <p>"A quality lead begins by listing the workshop's lines and products."</p>
      <a class="button" href="/workshop">"Open the workshop"</a>
    </div>
  } else {
    <LinePicker
      choices={@found.choices}
      skips_weeks={not @found.incomplete.is_empty()}
      without={edit @without}
    />
    if not @found.incomplete.is_empty() {
      <IncompleteWeeks weeks={@found.incomplete} this_week={@found.period.this_week}/>
    }
    <Results found={@found}/>
  }

  // It's outside the results, since it stays open if the period's last tally goes.
  if product is some(product_id) {
    <BreakdownDialog
      product_id={product_id}
      line_id={line}
      through={@through}
      week_count={@weeks}
      basis={@pieces}
      period={@found.period}
      on.close={router.return_to(without_count(router.url))}
    />
  }
}

const week_counts: List<WeekCount> = [1, 4, 13, 52]

fn ids_in(text: Str) -> List<Text> {
  text.split(' ').list().filter(id => not id.is_empty()).map(id => Text(id))
}

// Compare's address from before a count was opened. It has to be just that for closing to go Back.
fn without_count(address: Str) -> Href {
  query = address.cut('#').0.cut('?').1 else ""
  kept = query.split('&').list().filter(it => it.cut('=').0 is not "product" | "line")
  Href.on_this_site(if kept.is_empty() { "/" } else { "/?{kept.join("&")}" }) else "/"
}

fn period_text(period: Period) -> Text {
  dates = dates_text(period.first, period.last)
  if period.open_weeks == 0 { return dates }
  "{dates} · {period.open_weeks.with_noun("week is", "weeks are")} still open"
}

view LinePicker(choices: [LineChoice], skips_weeks: Bool, edit without: Text) {
  fn set_compared(id: Text, is_compared: Bool) {
    var ids = ids_in(@without).filter(other => other != id)
    if not is_compared { ids.push(id) }
    @without = ids.join(" ")
  }

  <div class="row picker" role="group" aria-label="Lines to compare">
    for line in choices {
      has_tallies = line.status is not :unchecked
      <label>
        <input
          type="checkbox"
          checked={has_tallies and not ids_in(@without).has(line.id)}
          disabled={not has_tallies}
          on.change={set_compared(line.id, checked)}
        />
        if has_tallies {
          "{line.name}"
        } else if skips_weeks {
          <span class="muted">"{line.name} (no tallies in complete weeks)"</span>
        } else {
          <span class="muted">"{line.name} (no tallies)"</span>
        }
      </label>
    }
  </div>
}

view Results(found: Overview) {
  has_no_tallies = found.choices.all(line => line.status is :unchecked)

  if has_no_tallies and not found.incomplete.is_empty() {
    <p class="empty">
      "There are no rates by pieces made, since each week that has tallies in this period lacks a figure."
    </p>
  } else if has_no_tallies {
    <div class="empty">
      <p>"Nothing was checked in this period."</p>
      <a class="button" href="/tallies">"Report a tally"</a>
    </div>
  } else if found.lines.is_empty() {
    <p class="empty">"Tick the lines that you'd like to compare."</p>
  } else {
    <Verdict found={found}/>
    <div class="columns">
      <RateChart lines={found.lines} reversals={found.reversals} basis={found.basis}/>
      <MixLists found={found}/>
    </div>
    if not found.reversals.is_empty() {
      <ReversalCards reversals={found.reversals} basis={found.basis}/>
    }
    <ProductTable
      products={found.products}
      lines={found.lines.map(line => choice_named(found, line.name))}
      basis={found.basis}
    />
  }
}

fn choice_named(found: Overview, name: Str) -> LineChoice {
  found.choices.first_where(it => it.name == name) else panic("a compared line is a choice")
}

view Verdict(found: Overview) {
  if found.reversals.first() is some(first) {
    others = found.reversals.size - 1
    <p class="alert warning" id="verdict">
      <Icon name={icons.arrow_up_down}/>
      <span>
        <strong>
          "{first.better.line} looks worse than {first.worse.line}, "
          if first.covers_under_half {
            "and {caveat(first, found.basis)} "
          } else {
            "but does better with the same mix. "
          }
        </strong>
        if first.could_be_chance { "That could still be chance. " }
        if others > 0 {
          "{others.with_noun("more pair reverses", "more pairs reverse")} too. "
        }
        <a href="#reversals">"See why"</a>
      </span>
    </p>
  } else {
    <p class="alert" id="verdict">
      <Icon name={icons.info}/>
      if found.lines.size == 1 {
        "It takes two lines to make a comparison."
      } else if found.mix.is_empty() {
        "These lines have no product in common, so they can't be compared fairly. Try unticking one."
      } else {
        "No pair of lines changes order when they're given the same mix."
      }
    </p>
  }
}
