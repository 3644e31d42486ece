# Reviews
The bugs below have since been fixed, apart from the first review's third, where the whole workshop's cell
reads "Not checked". So have the second review's first two gaps, in the rule for blame.

## 2027-01-08, at e3de435
Three bugs, all in the page. No saved data was lost, and no rate, pair or total was wrong.

### Bugs, worst first
**1. Made hides figures, and missing ones, behind a search that's no longer shown.**
- Input: last week has 12 figures, for four products on East, North and South. This week has East's Mugs
  800, North's Mugs 900, and a tally of South's Teapots with no figure. On Made, go to last week, search
  for "North", and press "A week later".
- Right: all three of this week's rows, with South's Teapots as "Missing". Or else the search is still in
  view, and can be cleared. NOTES.md has everyone see the figures, and README.md has Made name the missing ones.
- Seen: just "North, Mugs, 900". There's no search box, count of rows or other sign that any are hidden, so
  the week looks complete, though the warning on closing counts a missing figure. A figure that's then
  saved for South's Teapots doesn't appear either. Pressing Made doesn't bring the rows back. A reload does.

**2. A tally or an amendment that's being typed is thrown away when the week turns.**
- Input: at 23:55 on Sunday, a checker on Tallies fills in North, Teapots, 200, 7 and a note, and hasn't
  sent it by midnight. Or they have Amend open, and have changed the faulty pieces from 1 to 8.
- Right: what they typed can still be sent, since that week is still open. NOTES.md has the screen move on,
  but not that it drops a night shift's count. Figures that are begun on Sunday night are kept.
- Seen: the form goes blank with no message, and is blank under "A week earlier" too. The Amend dialog closes
  with no message, as it does after a save, and nothing is saved. "A week earlier" then opens it again
  unasked, with 1 in it.

**3. The whole workshop's cell reads "Not checked" for a product that no line made.**
- Input: in a complete week, every line has a figure of 0 for Vases, and no tally of them. Compare by pieces made.
- Right: "Not made". NOTES.md: "With no tally, figures that add up to zero read 'Not made'".
- Seen: the row reads "Not checked" for the whole workshop, and "Not made" for each line.

### Known gaps that could hurt a user, for the owner to decide
Each is as NOTES.md or README.md says, and each was tried.
- **Nobody can remove a leaver's mistake.** A disabled checker's 1,000,000 faulty of 1,000,000 put North's
  fair rate at 99.94%, and even an admin is refused. It counts in every period that has that week.
- **Figures that are half entered can change the verdict, with no warning.** A week with no tallies is
  complete. Last week North made 2,000 Mugs at 1% faulty, and 8,000 Teapots at 10%. One figure of
  30,000 for its Mugs in the new week took its raw rate from 8.20% to 2.80%, and the reversal went.
- **Renaming rewrites a closed week, and leaves no record.** After three renames, a closed week's "North looks
  worse than South" read "South looks worse than North".
- **A wrong figure can go unmarked.** 500 examined against a figure of 0 is marked "More examined than made"
  for that week alone, but not over four weeks if another has enough. The whole workshop's output never is.
- **"Other checkers" can be one tally.** In the ticket's first case, checker A's list shows B's 30 of 50 as
  that row. In a workshop with two checkers, A knows whose it is.
- **Look-alike names are counted apart.** "Mug", "Ｍｕｇ" and "Mug" with a soft hyphen were all accepted, and
  so was a name that's just U+3164, which is drawn as a blank.

### Tried, and found right
- On the built server, 1,500 random comparisons of 1,941 tallies, both ways and with lines set aside, against
  exact fractions: rates, coverages, left-out products, 1,111 reversed pairs, and the order and totals of a
  lead's and a checker's lists. The product to blame was read against its rule, and not modeled.
- A visitor, a checker and a lead overreaching, eight callers after one name or one figure, a kill and a
  restart, a second server on the same data, a misspelled TZ, odd names, and the calendar's first and last weeks.
- Size: 20 lines and 200 products with 60,000 tallies and a year's figures compare in 0.1 s, and 10 lines
  with 5,000 products in 4 s. 60,000 tallies behind one count are sent in 0.3 s. Six callers comparing at
  once held up a new tally by 0.1 s at most.
- In scenes, mostly in Chromium: the figures' form while another lead changes, adds, renames or retires
  things, and with 1,100 products; numbers typed in English and German; a lost reply and a second press.
  Also an open list on a phone, with two lines unticked, after a double press, offline, across a restart,
  and while its lead is demoted or disabled.

## 2027-01-08, a second look, at f686064
This looked where the review above didn't: the product to blame, accounts, mail, upgrades, and the page in a
large workshop. Two small bugs, both in the search on Tallies. No saved data was lost, and no rate or pair
was wrong. The code hasn't changed, so the three bugs above are still open. Counts are faulty of examined.

### Bugs, worst first
**1. The search on Tallies matches text that isn't shown, and misses text that is.**
- Input: on Mar 1 at 9:00 AM, Line 1's Mugs are reported as 5 of 100. Line 2's are reported as 4 of 400, and
  amended to 8. A lead searches for "Line 2", then for "5.00%", and then for "Amended".
- Right: just Line 2's tally, with "1 tally: 400 examined, 8 faulty", since Line 1's row has no 2 in it.
  Then Line 1's, which shows "5.00%". Then Line 2's, which shows "Amended from 4 faulty of 400".
- Seen: "Line 2" lists both, with "2 tallies: 500 examined, 13 faulty". "5.00%" and "Amended" find nothing.
  "2027" and "0.05", which no row shows, do find tallies. On the built server, the rate and the year go the
  same way.

**2. A lead who is made a checker loses sight of their own tallies, behind a search that's no longer shown.**
- Input: a lead has reported North's Mugs and South's Mugs, and searches Tallies for "North". An admin then
  makes them a checker, while that screen is open.
- Right: both tallies, or a search that can be seen and cleared. NOTES.md has a checker see, amend and
  withdraw their own.
- Seen: just North's, and no search box. It's rare, but it's like bug 1 of the review above, on another screen.

### Known gaps that could hurt a user, for the owner to decide
Each was tried, and none breaks a rule in NOTES.md. The first two matter most, since SPEC.md asks which
difficult product made the better line look bad.
- **The product to blame can be the one that helped the line** (the rule's third case). North has Mugs 20 of
  200 and Teapots 50 of 1,000. South has Mugs 50 of 2,000 and Teapots 25 of 100. The card says "Teapots made
  North look worse than South", and "This product did most to put North behind". But North spoils 5% of its
  Teapots to South's 25%, and they lower its raw rate. With them the raw rates are 5.83% and 3.57%, and
  without them 10% and 2.5%. Mugs, the only product that North is worse at, aren't mentioned.
- **One piece can take the blame for a whole reversal** (its second case). Add North's Vases, 1 of 1, to those
  tallies. The card now says "Vases made North look worse than South. It's difficult work, and North had more
  of it." That piece is 0.08 of a gap of 2.34 points, and the pair reversed without it. The card gives
  "<1% of its work" and "100.00% faulty", but doesn't say that this is one piece.
- **One bad batch removes the warning about chance.** In README.md's example with South's Teapots at 20 of 200,
  the verdict says "That could still be chance". After one more tally of those, 50 of 50, it doesn't.
- **A lead can report under a checker's name.** A lead invited a second address of their own as "ann", and
  reported 90 of 100 from it. An admin's Tallies shows that as ann's, and the filter by checker has one "ann"
  with both accounts' tallies. Two real namesakes would be merged too, and nobody's name can be changed once
  they've joined. Each admin who's added by ADMIN_EMAIL is called "Admin".
- **A checker can correct a tally and leave no trace.** Withdrawing 30 of 50 and reporting 3 of 50 shows a
  lead nothing of the first, though amending it would have.
- **A reload loses a line's typed figures with no message.** A typed tally comes back after one.
- **An invitation that can't work still reads "invited".** So it does once the mail relay has refused the
  address, which only the log tells, once a week has passed, and after Disable and then Enable.

### Tried, and found right
- On the built server, 3,860 reversals in 1,300 random weeks, both ways, against a model written from NOTES.md:
  the product to blame in each of the rule's three cases, the easier rate, the order of the pairs, and the
  warning about chance, whose formula came from the code.
- Data saved by b124364, from before there were figures, with a closed week, a session and an open invitation,
  and then upgraded. A log that's cut short, has one bit changed or is missing stops the server, as does
  DATA_THERE with no data.
- Accounts: two admins demoting each other at once, 30 times; a lead inviting an admin's address or an
  invited lead's; ADMIN_EMAIL set to a checker's address, a disabled admin's and a new one. Also a mail that's
  deferred and then outlasts a kill, and an invitation's link under `stet run --watch`.
- In scenes: a second checker signing in on a shared tablet; a tally whose reply is lost or late, followed by a
  reload, another screen, another week or a changed count; a tally that arrives while Withdraw is asking;
  an amendment and a renaming that are overtaken; and addresses that don't parse.
- In Chromium on the built server: closing a list after "See why", columns that change order while Compare is
  open, Week 53, and five screens on a phone. With 40 lines and 1,000 products, or 100 and 200, each screen
  that lists them opens in under 6 s.

Not tried: the Dockerfile and out/backup. `stet release` passed, but its `--verify` and `stet deploy docker`
need extra tools that weren't installed.
