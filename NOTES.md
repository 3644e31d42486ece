# Notes

## Rules that always hold

### Who may see and do what
- A **visitor** can only sign in or choose a password. Nobody joins without an invitation.
- A **checker** sees the products, the lines, the weeks, the pooled counts and the figures. They
  report tallies, and see, amend and withdraw their own. They aren't told who reported any other,
  when, or what its note says.
- A **quality lead** may do all that a checker may. They also list the products and lines, see every
  tally and its checker, enter figures, close weeks, and invite and disable checkers.
- An **admin** may do all that a lead may, and gives out roles.

### Tallies
- Only a lead changes the list of products and lines.
- Nobody reports a tally in someone else's name, or amends or withdraws someone else's. Nor does a
  lead, even if that checker has left.
- Once a week is closed, no tally in it is added, amended or withdrawn.
- Only a lead closes a week, and that closes no other. Closing is final, even for an admin, and even
  if the week isn't over.
- If Compare mentions no open week for a period whose weeks have all begun, that period's tallies and
  figures can never change.
- A tally has at least one piece, and never more faulty pieces than examined ones.
- A tally is for a listed product on a listed line, and neither ever leaves the list.
- The week's turning never drops what's being typed, or saves it in a week other than the one that its
  form names.

### Figures
- A *figure* is how many pieces of a listed product a listed line made in a week: a whole number from
  0 to 100,000,000, with one at most for each. Zero means "not made", which isn't having no figure.
- Only a lead or an admin enters, changes or clears one, and only in an open week that has begun. A
  closed week's figures never change.
- A save is all or nothing. It's refused if someone else has meanwhile changed a figure that it changes.
- A retired line or product takes no new figure, except to go with a tally of that week. Its old ones
  can be changed or cleared.
- A figure never causes a tally to be refused.
- A week is *complete* when every tally in it has a figure for its line and product.

### The comparison
- By pieces examined, which is the default, figures play no part. A line's *output* of a product is
  then the pieces examined.
- By pieces made, only complete weeks count, for tallies and figures alike. The others are listed, with
  their missing figures. An output is the sum of the figures, or the pieces examined if that's more.
- If the figures are just the pieces examined, both ways give the same rates, pairs and named products.
- A line's rate for a product is its pooled faulty over examined. Its raw rate averages those rates
  by its own output, over the products that were checked on it.
- The fair comparison uses just the products that every compared line has made.
- Every other product is listed as left out, unless it's retired and has no output in those weeks.
- A product that wasn't checked on a line is never counted or shown as faultless there, however much
  of it was made.
- Every compared line is given the same mix, which is the whole workshop's. A product's weight is the
  output of every line, checked or not. In choosing the mix's products, a line has "made" one only once
  a piece of it was examined there.
- A raw rate includes the products that are left out, so one of those can be why a pair reverses.
- A pair of lines is highlighted exactly when its raw order and its fair order are opposite. A tie
  isn't an order, and rounding never decides one.
- The product that's named for a reversal had faults on the better line. Unless it's called difficult
  work, that line also made it worse than the other did.
- A line's coverage is the share of all its output, checked or not, that is of products in the mix. If
  either of two lines has under half, one is never said to do better than the other, except "only on
  the products that all the compared lines share", with both coverages. Exactly half isn't under half,
  and rounding never decides.

### The tallies behind a count
- A count in the product table opens a list, whose total is always that count, with each tally counted once.
- It has just the weeks that the table counts. The whole workshop's includes lines that are set aside or retired.
- A lead's list has each tally. A checker's has each of their own, and pools everyone else's: it has only
  their total for each week and line, with no checker, time or note.
- Nothing can be changed from it.

### Searches and filters
- No row is hidden by a search or a filter that can't be seen and cleared.

## Other rules that a user would notice
- When a line or a product is added or renamed, its name is trimmed, each run of white space is saved
  as one plain space, and zero-width spaces (U+200B, U+2060 and U+FEFF) are dropped. It's then refused
  if it matches another of its kind, read in the same way and ignoring case.
- Two saved names that already match in that way are counted apart, and either can be renamed,
  retired or restored.
- A line or a product is retired, and never deleted. Renaming one renames it in closed weeks too, and
  no record is kept.
- Two people may share a name.
- Checkers see an open week's pooled counts as they come.
- A week runs from Monday to Sunday, in the server's time zone. A tally can be reported late, for any
  week that's still open, but not for one that hasn't begun.
- Compare counts every week of its period that has begun and isn't closed, with tallies or without.
- Weeks lists every week from the earliest that has a tally or a figure or is closed, up to the current
  one, and shows which aren't complete.
- If the server's clock is set back, a later week that has tallies is still listed and counted. One
  that has only figures is listed, and they count by pieces made.
- A screen that's showing the current week moves on when the week turns.
- But once a count or a note is typed, the tally's form stays on the week in which it was begun, even
  through a reload. When it's sent, or its counts and note are emptied, the form is the new week's, with
  no line or product chosen. Spaces alone aren't a note. Still to check moves on with the screen.
- An open amendment stays until it's saved or cancelled, even if its tally is withdrawn elsewhere. If
  the week of either form has been closed since it turned, the checker is told, and nothing is saved.
- A tally has at most 1,000,000 pieces. Several for the same product and line add up.
- An amended tally shows what it first said, including its note. A withdrawn one is gone.
- A figure that was changed and then changed back counts as unchanged, for a save and for a closing.
- A lead whose figure is overtaken while they type is shown the other one, and has to choose "Keep mine"
  before a save can replace it. A figure that's being typed doesn't outlast a reload.
- Still to check leaves out whatever has a figure of zero that week, and shows the others' figures.
- A lead is warned before closing a week. An incomplete one can be closed, and the warning says how many
  figures it lacks, and that it will never count by pieces made.
- A week isn't closed if its tallies or its figures have changed since the lead's screen showed them.
- The product that's named for a reversal comes from the first of these that fits. A share is of the
  line's output of the products that were checked on it.
  1. Over half of the raw gap would go if the better line made each product as well as the other
     did. The app says that harder work doesn't explain it, and names the product where doing worse
     added most to the raw rate.
  2. The harder products together added at least half of the raw gap. Exactly half is enough, and
     rounding never decides. A product is *harder* if the better line had a larger share of it, and it
     fails more often there than those that the other had instead. Those go by the better line's own
     rates too, or by the other's if they weren't checked there. What it added is the extra share times
     the extra rate. The app blames the one that added most, as difficult work.
  3. The app says that harder work doesn't explain it, and chooses the product as in the first case.
- A line with no tallies in the chosen weeks isn't compared. Its output still counts toward the
  workshop's mix, as does that of a line that's set aside or retired.
- A week with no tallies is complete, so its figures count by pieces made.
- An output is marked "More examined than made" by the period's sums, and not week by week.
- Output with no tally reads "Made but not checked", and the left-out list names every line that has
  some, compared or not. With no tally, figures that add up to zero read "Not made", and no figure
  reads "Not checked".
- The whole workshop's rate for a product is its pooled faulty over examined, either way.
- The chart gives the coverage of each line that has a fair rate. One that would round up to half
  reads "just under 50%".
- A product's rate is marked if it rests on fewer than 30 examined pieces. It still counts in full.
- A fair rate is marked on the chart if any product of the mix has fewer than 30 examined pieces on that
  line, with the share of the mix that those products make up together. They still count in full.
- A reversal is shown however small it is, with a warning if its fair gap is inside a 95% margin of
  error. That margin takes each examined piece for an independent sample.
- A list of tallies has the latest week first, and within a week the latest report. Amending a tally
  doesn't move it. In a checker's list, each week ends with "Other checkers", in the order of the lines' names.
- A cell with no tally opens nothing. An open list follows changes, renaming included, and stays open to
  say so if its last tally goes.
- An open list is in Compare's address, so a link or a reload shows it. Close, Escape and Back all give
  Compare back as it was.
- The search, the filters and the choice of columns appear on Made in a week with over ten rows, and on
  Tallies for a lead in a week with any. They then stay, with what's chosen, until that screen is left.
- A search also reads the columns that a tablet or the Columns button hides. Accents count. Any kind of
  space matches any other, and a run of them in a cell counts as the one that's shown.
