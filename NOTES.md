# Notes

## Rules that always hold

### Who may see and do what
- A **visitor** can only sign in or choose a password. Nobody joins without an invitation.
- A **checker** sees the products, the lines, the weeks, the figures and the pooled counts, an open week's
  included. They report tallies, and see, amend and withdraw their own. They aren't told who reported any
  other, when, or what its note says.
- A **quality lead** may do all that a checker may. Only a lead lists the products and lines, sees every
  tally and its checker, enters, changes or clears figures, closes weeks, and invites and disables checkers.
- An **admin** may do all that a lead may, and gives out roles.
- Nobody, in any role, reports, amends or withdraws a tally that isn't their own.

### Weeks
- Tallies and figures only change in a week that's open. They can be added late, but not before it has begun.
- Closing a week is final, even for an admin and even if the week isn't over, and it closes no other.
- If Compare mentions no open week for a period whose weeks have all begun, all of them are closed.
- **Midnight on Sunday** never drops what's being typed, or saves it in a week other than the one that its
  form names. If that week has been closed since it turned, the person is told, and nothing is saved.
  - A screen that's showing the current week moves on, and Still to check with it.
  - A tally's form stays on the week in which it was begun, even through a reload, once it has a count or a
    note. Spaces alone aren't a note. When it's sent, or its counts and note are emptied, the form is the new
    week's, with no line or product chosen.
  - An open amendment stays until it's saved or cancelled, even if its tally is withdrawn elsewhere.
  - A question about withdrawing is dropped, with a notice, and the tally stays.

### Tallies and figures
- Each is for a listed product on a listed line. Those can be retired, but never leave the list.
- A tally has from 1 to 1,000,000 pieces, and never more faulty ones than were examined. Several for the same
  product and line add up.
- A *figure* is how many pieces of a product a line made in a week: a whole number from 0 to 100,000,000,
  with one at most for each. Zero means "not made", which isn't having no figure.
- A save of figures is all or nothing. It's refused if someone else has meanwhile changed one that it changes.
- A retired line or product takes no new tally, and no new figure except to go with a tally of that week.
  Its old ones can still be changed or removed.
- A figure never causes a tally to be refused.
- A week is *complete* when every tally in it has a figure for its line and product, as in a week with no tallies.

### The comparison
- By pieces examined, which is the default, figures play no part. A line's *output* of a product is then the
  pieces examined.
- By pieces made, only complete weeks count, for tallies and figures alike. The others are listed, with their
  missing figures. An output is the sum of the figures, or the pieces examined if that's more. So if the
  figures are just the pieces examined, both ways give the same rates, pairs and named products.
- A product's rate, on a line or in the whole workshop, is its pooled faulty over examined. One that wasn't
  checked on a line is never counted or shown as faultless there, however much of it was made.
- A line's *raw rate* averages its rates by its own output, over all the products that were checked on it.
  So a product that's left out of the mix can be why a pair reverses.
- A line's *fair rate* averages them by the *mix*, which is the same for every compared line.
  - The mix has just the products that were checked on every compared line, which is what SPEC.md means by
    "made". Every other product is listed as left out, unless it's retired and has no output in those weeks.
  - A product's weight is its output on every line, checked or not. That includes a line that's retired, or
    that isn't compared because it's set aside or has no tallies in those weeks.
- A pair of lines is highlighted exactly when its raw order and its fair order are opposite, by however
  little. A tie isn't an order.
- A line's **coverage** is the share of all its output, checked or not, that is of products in the mix. The
  chart gives it with each fair rate, as "just under 50%" if it would round up to half. If either of two lines
  has under half, one is never said to do better than the other, except "only on the products that all the
  compared lines share", with both coverages.
- The product to **blame** for a reversal had faults on the better line. Unless it's called difficult work,
  that line also made it worse than the other did. It comes from the first of these cases that fits, and a
  tie goes to the first by name. A share is of the line's output of the products that were checked on it.
  1. Over half of the raw gap would go if the better line made each product as well as the other did. The app
     says that harder work doesn't explain it, and names the product where doing worse added most to the raw rate.
  2. The harder products together added at least half of the raw gap. The *easier rate* is that of the work
     that the other line had a larger share of, by the better line's own rates, or by the other's for what
     wasn't checked there. A product is *harder* if the better line had a larger share of it, and its rate there
     is above the easier rate. What it added is the extra share times the extra rate. The app blames the one
     that added most, as difficult work.
  3. The app says that harder work doesn't explain it, and chooses the product as in the first case.
- Rounding never decides an order, or whether something is under, over or exactly half.

### The tallies behind a count
- A count in the product table opens a list, whose total is always that count, with each tally counted once.
  So it has just the table's weeks, and the whole workshop's includes lines that are set aside or retired.
- A lead's list has each tally. A checker's has each of their own, and of everyone else's only the total for
  each week and line, as "Other checkers".
- Nothing can be changed from it.

### Searches and filters
- No row is hidden by a search or a filter that can't be seen and cleared.

## Other rules that a user would notice

### Names
- When a line or a product is added or renamed, its name is trimmed, each run of white space is saved as one
  plain space, and zero-width spaces (U+200B, U+2060 and U+FEFF) are dropped. It's then refused if it matches
  another of its kind, read in the same way and ignoring case.
- Two saved names that already match in that way are counted apart, and either can be renamed, retired or restored.
- Renaming a line or a product renames it in closed weeks too, and no record is kept.
- Two people may share a name, and the filter by checker then takes them for one.

### Weeks, tallies and figures
- A week runs from Monday to Sunday, in the server's time zone.
- Compare counts as open every week of its period that has begun and isn't closed, with tallies or without.
- Weeks lists every week from the earliest that has a tally or a figure or is closed, up to the current one,
  and shows which aren't complete.
- If the server's clock is set back, a later week that has tallies is still listed and counted. One that has
  only figures is listed, and they count by pieces made.
- A lead is warned before closing a week, and refused if its tallies or figures have changed since their screen
  showed them. An incomplete week can be closed, and the warning says how many figures it lacks, and that it will
  never count by pieces made.
- An amended tally shows what it first said, including its note.
- A lead whose figure is overtaken while they type is shown the other one, and has to choose "Keep mine" before
  a save can replace it. A figure that's being typed doesn't outlast a reload.
- A figure that was changed and then changed back counts as unchanged, for a save and for a closing.
- Still to check leaves out whatever has a figure of zero that week, and shows the others' figures.

### Compare
- With no tally, a cell that has output reads "Made but not checked", and the left-out list names every line that
  has some, compared or not. A line's cell reads "Not made" if its figures add up to zero, and "Not checked" if it
  has none. The whole workshop's cell never reads "Not made": with no tally and no output, it reads "Not checked".
- A line's output is marked "More examined than made" by the period's sums, and not week by week. The whole
  workshop's is never marked.
- A rate that rests on fewer than 30 examined pieces is marked, but counts in full. So is a line's fair rate if
  any product of the mix has that few there, with the share of the mix that those products make up together.
- A reversal has a warning about chance if its fair gap is inside a 95% margin of error.
- A list of tallies has the latest week first, and within a week the latest report. Amending a tally doesn't move
  it. In a checker's list, each week ends with "Other checkers", in the order of the lines' names.
- A cell with no tally opens nothing. An open list follows changes, renaming included, and stays open to say so
  if its last tally goes.
- An open list is in Compare's address, so a link or a reload shows it. Close, Escape and Back all give Compare
  back as it was.

### Tables
- The search, the filters and the choice of columns appear on Made in a week with over ten rows, and on Tallies
  for a lead in a week with any. They then stay, with what's chosen, until that screen is left. "Rows per page"
  is only there while a table has over ten rows.
- A search keeps a row exactly when the whole of what's typed, trimmed and ignoring case, is within the text of
  one of its cells. That includes the columns that a tablet or the Columns button hides, but not the buttons.
  Accents count. Any kind of space matches any other, and a run of them in a cell counts as the one that's shown.
