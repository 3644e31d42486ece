import tasks
import server/scenarios { anonymous, kill, start }
import ../share/calendar { last_week, next_week, this_week, week_before }
import ./helpers/accounts { invited, joined, signed_in }
import ./helpers/samples { norths_figures, sampled_workshop }
import ./helpers/workshop {
  add_tally, closing_call, entry_id, figures_of, retire, saving_call, set_figure,
}
import ./main { play }

with scenarios

test "one save enters, changes and clears a line's figures, and they outlast a crash" {
  play(() => {
    (lea, ann) = (sampled_workshop(), joined("ann"))
    saver = if each(true, false) { lea } else { signed_in("admin") }
    saver.send(saving_call(saver, "North", [
      ("Mugs", 100_000_000), ("Teapots", none), ("Vases", 0),
    ]))
    kill()
    start([])
    expect figures_of(ann, "North") == ["Mugs 100000000", "Vases 0"]
    expect figures_of(ann, "South") == ["Mugs 24000", "Teapots 6000"]
    expect figures_of(ann, "North", week: this_week) == []
    expect anonymous().send(Server.figures.of_line(last_week, entry_id(ann, "North"))) fails e
      and e.kind is :signed_out
  })
}

test "a checker can't save a figure, and nobody can for next week or for what isn't listed" {
  play(() => {
    lea = sampled_workshop()
    expect set_figure(joined("ann"), "North", "Mugs", 3000) fails e
      and e.message == "Only a quality lead can change the figures."
    expect set_figure(lea, "North", "Mugs", 3000, week: next_week) fails e
      and e.message == "Week 10 hasn't begun yet."
    expect set_figure(lea, "Mugs", "Mugs", 3000) fails e and e.kind is :not_found
    expect set_figure(lea, "North", "South", 3000) fails e and e.kind is :not_found
    expect lea.send(saving_call(lea, "North", [("Mugs", 1), ("Mugs", 2)])) fails e
      and e.message == "A product has one figure at most."
    expect figures_of(lea, "North") == norths_figures
    expect figures_of(lea, "North", week: next_week) == []
  })
}

test "a save with one impossible figure saves none" {
  (teapots, status) = each(("-1", 400), ("1.5", 400), ("100000001", 400), ("100000000", 200))
  play(() => {
    lea = sampled_workshop()
    body = `{"week":"2027-02-22","line_id":"NORTH","changes":[{"product_id":"MUGS","seen":2000,"typed":3000},{"product_id":"TEAPOTS","seen":8000,"typed":TYPED}]}`
      .replace("NORTH", entry_id(lea, "North"))
      .replace("MUGS", entry_id(lea, "Mugs"))
      .replace("TEAPOTS", entry_id(lea, "Teapots"))
      .replace("TYPED", teapots)
    expect lea.post("/_calls/figures/save", body).status() == status
    expect (figures_of(lea, "North") == norths_figures) == (status == 400)
  })
}

test "what's retired takes a new figure only to go with a tally of that week, and keeps its old ones" {
  retired = each("North", "Vases")
  play(() => {
    lea = sampled_workshop()
    add_tally(lea, "North", "Vases", 10, 0)
    add_tally(lea, "South", "Vases", 10, 0, week: last_week)
    set_figure(lea, "North", "Vases", 5, week: week_before)
    retire(lea, retired)
    expect lea.send(saving_call(lea, "North", [("Mugs", 3000), ("Vases", 0)])) fails e
      and e.message == "{retired} has been retired."
    expect figures_of(lea, "North") == norths_figures

    set_figure(lea, "North", "Vases", 70, week: this_week)
    expect figures_of(lea, "North", week: this_week) == ["Vases 70"]
    set_figure(lea, "North", "Vases", 6, week: week_before)
    expect figures_of(lea, "North", week: week_before) == ["Vases 6"]
    set_figure(lea, "North", "Vases", none, week: week_before)
    expect set_figure(lea, "North", "Vases", 6, week: week_before) fails e
      and e.message == "{retired} has been retired."
  })
}

test "a save is refused over someone else's change to a figure that it changes, and to no other" {
  play(() => {
    (lea, (max, _)) = (sampled_workshop(), invited("max", :lead))
    clashing = saving_call(max, "North", [("Vases", 1), ("Mugs", each(some(3000), none))])
    beside = saving_call(max, "North", [("Mugs", 2000), ("Teapots", 9000)])
    set_figure(lea, "North", "Mugs", 2500)
    expect max.send(clashing) fails e
      and e.message == "Someone else has just changed the figure for Mugs, so nothing was saved."
    expect figures_of(lea, "North") == ["Mugs 2500", "Teapots 8000"]
    max.send(beside)
    expect figures_of(lea, "North") == ["Mugs 2500", "Teapots 9000"]
  })
}

test "of three leads who save the same figures at once, just one's are saved" {
  set_time_limit(3m)
  play(() => {
    leads = [sampled_workshop(), invited("max", :lead).0, signed_in("admin")]
    saves = List.filled_by(3, at => {
      leads[at].new_call(saving_call(leads[at], "North", [("Mugs", at), ("Vases", at)]))
    })

    statuses = simulate(only: [], () => tasks.map_index(3, at => saves[at].send().status()))
    expect statuses.sorted() == [200, 400, 400]
    winner = statuses.find(200) else never
    expect figures_of(leads[0], "North") == ["Mugs {winner}", "Teapots 8000", "Vases {winner}"]
  })
}

test "nobody enters, changes or clears a figure in a closed week" {
  play(() => {
    lea = sampled_workshop()
    lea.send(closing_call(lea, week: last_week))
    for saver in [lea, signed_in("admin")] {
      for (product, figure) in [("Vases", some(1)), ("Mugs", some(1)), ("Mugs", none)] {
        expect set_figure(saver, "North", product, figure) fails e
          and e.message == "Week 8 is closed, so its figures are final."
      }
    }

    expect figures_of(lea, "North") == norths_figures
  })
}

test "a figure never causes a tally to be refused" {
  play(() => {
    lea = sampled_workshop()
    set_figure(lea, "North", "Vases", 0)
    add_tally(lea, "North", "Vases", 10, 1, week: last_week)
    add_tally(lea, "North", "Mugs", 5000, 1, week: last_week)
    expect lea.send(Server.weeks.summary(last_week)).totals.tallies == 6
  })
}
