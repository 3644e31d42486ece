# Reviews

## 2027-01-08, at e3de435
Three bugs, all in the page. No saved data was lost, and no rate, pair or total was wrong.

### Bugs, worst first
**1. Made hides figures, and missing ones, behind a search that's no longer shown.**
- Input: last week has 12 figures, for four products on East, North and South. This week has East's Mugs
  800, North's Mugs 900, and a tally of South's Teapots with no figure. On Made, go to last week, search
  for "North", and press "A week later".
- Right: all three of this week's rows, with South's Teapots as "Missing". Or else the search is still in
  view, and can be cleared. NOTES.md has everyone see the figures, and README.md has Made name the missing ones.
- Seen: just "North, Mugs, 900". There's no search box, count of rows or other sign that any are hidden, so
  the week looks complete, though the warning on closing counts a missing figure. A figure that's then
  saved for South's Teapots doesn't appear either. Pressing Made doesn't bring the rows back. A reload does.

**2. A tally or an amendment that's being typed is thrown away when the week turns.**
- Input: at 23:55 on Sunday, a checker on Tallies fills in North, Teapots, 200, 7 and a note, and hasn't
  sent it by midnight. Or they have Amend open, and have changed the faulty pieces from 1 to 8.
- Right: what they typed can still be sent, since that week is still open. NOTES.md has the screen move on,
  but not that it drops a night shift's count. Figures that are begun on Sunday night are kept.
- Seen: the form goes blank with no message, and is blank under "A week earlier" too. The Amend dialog closes
  with no message, as it does after a save, and nothing is saved. "A week earlier" then opens it again
  unasked, with 1 in it.

**3. The whole workshop's cell reads "Not checked" for a product that no line made.**
- Input: in a complete week, every line has a figure of 0 for Vases, and no tally of them. Compare by pieces made.
- Right: "Not made". NOTES.md: "With no tally, figures that add up to zero read 'Not made'".
- Seen: the row reads "Not checked" for the whole workshop, and "Not made" for each line.

### Known gaps that could hurt a user, for the owner to decide
Each is as NOTES.md or README.md says, and each was tried.
- **Nobody can remove a leaver's mistake.** A disabled checker's 1,000,000 faulty of 1,000,000 put North's
  fair rate at 99.94%, and even an admin is refused. It counts in every period that has that week.
- **Figures that are half entered can change the verdict, with no warning.** A week with no tallies is
  complete. Last week North made 2,000 Mugs at 1% faulty, and 8,000 Teapots at 10%. One figure of
  30,000 for its Mugs in the new week took its raw rate from 8.20% to 2.80%, and the reversal went.
- **Renaming rewrites a closed week, and leaves no record.** After three renames, a closed week's "North looks
  worse than South" read "South looks worse than North".
- **A wrong figure can go unmarked.** 500 examined against a figure of 0 is marked "More examined than made"
  for that week alone, but not over four weeks if another has enough. The whole workshop's output never is.
- **"Other checkers" can be one tally.** In the ticket's first case, checker A's list shows B's 30 of 50 as
  that row. In a workshop with two checkers, A knows whose it is.
- **Look-alike names are counted apart.** "Mug", "Ｍｕｇ" and "Mug" with a soft hyphen were all accepted, and
  so was a name that's just U+3164, which is drawn as a blank.

### Tried, and found right
- On the built server, 1,500 random comparisons of 1,941 tallies, both ways and with lines set aside, against
  exact fractions: rates, coverages, left-out products, 1,111 reversed pairs, and the order and totals of a
  lead's and a checker's lists. The product to blame was read against its rule, and not modeled.
- A visitor, a checker and a lead overreaching, eight callers after one name or one figure, a kill and a
  restart, a second server on the same data, a misspelled TZ, odd names, and the calendar's first and last weeks.
- Size: 20 lines and 200 products with 60,000 tallies and a year's figures compare in 0.1 s, and 10 lines
  with 5,000 products in 4 s. 60,000 tallies behind one count are sent in 0.3 s. Six callers comparing at
  once held up a new tally by 0.1 s at most.
- In scenes, mostly in Chromium: the figures' form while another lead changes, adds, renames or retires
  things, and with 1,100 products; numbers typed in English and German; a lost reply and a second press.
  Also an open list on a phone, with two lines unticked, after a double press, offline, across a restart,
  and while its lead is demoted or disabled.
