# Notes

## Open questions
- **Should Weeks list the weeks before the first that has a tally or is closed?** It doesn't, though
  Compare counts them as open, since a checker can still report in them. So a new workshop reads
  "4 weeks are still open", and Weeks lists one. A lead can step back to the others on Tallies, and
  close them there.

## Rules that always hold

### Who may see and do what
- A **visitor** can only sign in or choose a password. Nobody joins without an invitation.
- A **checker** sees the products, the lines, the weeks and the pooled counts. They report tallies,
  and see, amend and withdraw their own. They aren't told who reported any other, when, or what its
  note says.
- A **quality lead** may do all that a checker may. They also list the products and lines, see every
  tally and its checker, close weeks, and invite and disable checkers.
- An **admin** may do all that a lead may, and gives out roles.

### Tallies
- Only a lead changes the list of products and lines.
- Nobody reports a tally in someone else's name, or amends or withdraws someone else's. Nor does a
  lead, even if that checker has left.
- Once a week is closed, no tally in it is added, amended or withdrawn.
- Only a lead closes a week, and that closes no other. Closing is final, even for an admin, and even
  if the week isn't over.
- If Compare mentions no open week for a period whose weeks have all begun, that period's tallies can
  never change.
- A tally has at least one piece, and never more faulty pieces than examined ones.
- A tally is for a listed product on a listed line, and neither ever leaves the list.

### The comparison
- The fair comparison uses just the products that every compared line has made.
- Every other product is listed as left out, unless it's retired and has no tallies in those weeks.
- A product that wasn't checked on a line is never counted or shown as faultless there.
- Every compared line is given the same mix, which is the whole workshop's. It goes by pieces
  examined, and a line has "made" a product once a piece of it was examined there.
- A raw rate includes the products that are left out, so one of those can be why a pair reverses.
- A pair of lines is highlighted exactly when its raw order and its fair order are opposite. A tie
  isn't an order, and rounding never decides one.
- The product that's named for a reversal had faults on the better line.
- A line's coverage is the share of its examined pieces that are of products in the mix. If either
  of two lines has under half, one is never said to do better than the other, except "only on the
  products that all the compared lines share", with both coverages. Exactly half isn't under half,
  and rounding never decides.

## Other rules that a user would notice
- When a line or a product is added or renamed, its name is trimmed, each run of white space is saved
  as one plain space, and zero-width spaces (U+200B, U+2060 and U+FEFF) are dropped. It's then refused
  if it matches another of its kind, read in the same way and ignoring case.
- Two saved names that already match in that way are counted apart, and either can be renamed,
  retired or restored.
- A line or a product is retired, and never deleted. Renaming one renames it in closed weeks too, and
  no record is kept.
- Two people may share a name.
- Checkers see an open week's pooled counts as they come.
- A week runs from Monday to Sunday, in the server's time zone. A tally can be reported late, for any
  week that's still open, but not for one that hasn't begun.
- Compare counts every week of its period that has begun and isn't closed, with tallies or without.
- Weeks lists every week from the earliest that has a tally or is closed, up to the current one.
- If the server's clock is set back, a later week that has tallies is still listed and counted.
- A screen that's showing the current week moves on when the week turns.
- A tally has at most 1,000,000 pieces. Several for the same product and line add up.
- An amended tally shows what it first said, including its note. A withdrawn one is gone.
- A lead is warned before closing a week.
- A week isn't closed if its tallies have changed since the lead's screen showed them.
- The product that's named for a reversal comes from the first of these that fits.
  1. Over half of the raw gap would go if the better line made each product as well as the other
     did. The app says that harder work doesn't explain it, and names the product where doing worse
     added most to the raw rate.
  2. The better line had a larger share of a product that fails more often there than those that the
     other had instead. Those go by the better line's own rates too, or by the other's if they
     weren't checked there. The app blames the one that added most to the raw rate, as difficult work.
  3. The app says that harder work doesn't explain it, and names the product whose faults did most
     to open the raw gap.
- A line with no tallies in the chosen weeks isn't compared. One that's set aside still counts toward
  the workshop's mix.
- The chart gives the coverage of each line that has a fair rate. One that would round up to half
  reads "just under 50%".
- A product's rate is marked if it rests on fewer than 30 pieces. It still counts in full.
- A fair rate is marked on the chart if any product of the mix has fewer than 30 pieces on that line,
  with the share of the mix that those products make up together. They still count in full.
- A reversal is shown however small it is, with a warning if its fair gap is inside a 95% margin of
  error. That margin takes each piece for an independent sample.
