// The weeks that a comparison by pieces made leaves out, with the figures that each lacks.
import ../../share/calendar { Week, week_name }
import ../../src/periods { IncompleteWeek }
import ./week_links { week_link }
import ./wording { complete_weeks_text, dates_text }

pub view IncompleteWeeks(weeks: [IncompleteWeek], this_week: Week) {
  <section id="incomplete">
    <h2>"{weeks.size.with_noun("week is", "weeks are")} left out"</h2>
    <p class="muted">{complete_weeks_text}</p>
    <ul class="list">
      for it in weeks {
        <li>
          <div>
            <span>
              <a href={week_link(:made, it.week, this_week)}>{week_name(it.week)}</a>
              " ({dates_text(it.week, it.week)}): {it.missing.size.with_noun("figure", "figures")} missing"
            </span>
            <small>{it.missing.map(((line, product)) => "{line}'s {product}").join(", ")}</small>
          </div>
        </li>
      }
    </ul>
  </section>
}
