# Fair Defect Tallies

A workshop's checkers pool their inspection counts, and this app compares its production lines as if each had been given the same mix of easy and difficult products. That can turn the order around:

| | Faulty mugs | Faulty teapots | Raw rate | Fair rate |
|-|-|-|-|-|
| North | 2 of 200 (1%) | 80 of 800 (10%) | 8.2% | **5.5%** |
| South | 16 of 800 (2%) | 28 of 200 (14%) | **4.4%** | 8.0% |

North is better at both, and only looks worse because it got the teapots. The app charts both rates, highlights each such pair, names the product to blame, and warns when the gap could be chance, or the shared products cover under half of either line's work. It also marks a fair rate that rests on few pieces. Checkers see what's still to check, and can amend their own tallies until a quality lead closes the week.

Samples of one size hide who got the difficult work. So under Made, a lead records each week's *figures*: how many pieces of each product a line made. Compare can then go "By pieces made", over the weeks in which every tally has a figure. A week that's closed without them only ever counts "By pieces examined".

Was it one bad batch, or every week? Pressing a count in Compare's product table lists the tallies behind it. A lead sees each one. A checker sees their own, and everyone else's added up for each week and line. NOTES.md has the rules.

On Tallies and on Made, a search keeps a row exactly when the whole of what's typed, trimmed and ignoring case, is within the text of one of its cells, as a wide screen shows them. Buttons don't count. Words aren't matched one by one, so use the filters to combine a line with a product.

## Starting it
It's written in Stet. Its tests and `stet run --watch` need Node 22.15 or later. Its scripts need Python 3, and some tests need Chromium, unless you pass `--skip-without-chromium`.

    ADMIN_EMAIL=you@example.com ADMIN_PASSWORD=a-long-password stet run --watch

Open http://127.0.0.1:8081 and sign in with those. List your lines and products under Workshop, and invite leads and checkers under People. `stet run` prints each invitation in place of mailing it. The server also starts with no settings, but nobody can sign in until it's been given an admin. Admins can demote or disable each other.

A line's or a product's name is refused if it differs from another of its kind only in case, in the length or kind of its white space, or in zero-width spaces. Other look-alikes aren't caught, such as a Cyrillic "о" for a Latin "o" or a soft hyphen, and their tallies are counted apart.

## What's proved, and what's only tested
Run `stet prove --thorough`, and then `stet test --thorough --scripts`. These limits apply to every proof below:
- The proofs cover what the server saves and sends. The page, signing in and giving out roles are only tested, and so is working out the current week from the clock.
- They take Stet's libraries on trust, including the store and the rounding of an exact fraction to the number that's sent. They say nothing of a call that panics.

**Proved for every change to the saved data** (src/state.stet):
- Nobody adds, amends or withdraws a tally that isn't their own.
- Only a lead or an admin enters, changes or clears a figure.
- Only a lead or an admin closes a week, and it stays closed.
- A closed week's tallies and figures never change, though their lines and products can still be renamed.
- Only a lead or an admin changes the products and lines, and none ever leaves the list.
- A tally or a figure is for a listed product on a listed line.
- Only a lead or an admin sets someone else's name.

**Proved of tallies, figures and closings** (src/tallies.stet, src/figures.stet, src/weeks.stet):

| Proved | Only tested |
|-|-|
| A tally is accepted exactly when its week has begun and is open, and its line and product are listed and not retired | |
| A checker can amend or withdraw a tally exactly when it's their own, its week is open, and it hasn't changed since they saw it. They can't move it to a retired line or product | The time that an amendment is stamped with |
| A lead or an admin can close a week exactly when it has begun and is open, and the summary of it that they were sent is still current | That the summary's totals are right, and that any change to a tally or a figure makes it out of date |
| A lead or an admin can save figures exactly when the week has begun and is open, and each figure that they change is for a listed line and product, comes once, and is still what they saw. A new figure for a retired line or product also needs a tally of that week | That a refused save leaves nothing behind |
| Whatever is accepted is saved in full, as given, and changes nothing else. An amended tally keeps what it first said | That it outlasts a crash, and that a repeated request counts once |
| A figure is missing exactly when the week has a tally for that line and product, and no figure | That Made, Weeks, Compare and the warning on closing name or count the missing ones |
| A checker's list for a week has all of their own tallies and no others. A lead's has everyone's | The names, the rate and the first report that come with each. That no reply of any kind tells a checker who reported another's tally, when, or what its note says |

**Proved of the comparison** (src/comparison.stet, src/comparison_rules.stet). It uses three terms:
- A week is *complete* if none of its figures is missing.
- A line's *output* of a product is the pieces examined. By pieces made, it's the sum of the figures, or the pieces examined if that's more.
- The *mix* is the products that the fair rates use, each with a weight.

| Proved | Only tested |
|-|-|
| By pieces examined, all of the chosen weeks count, and no figure does. By pieces made, just the complete weeks count, and the others are listed | That both ways give the same rates, pairs and named products if the figures are just the pieces examined |
| Each tally of the weeks that count is counted exactly once, under its line and product, and no other tally is. By pieces made, so is each figure (src/pooling.stet) | That a figure of zero is told apart from no figure. "Not made" relies on that, and so does "More examined than made" where the figures are zero |
| If Compare counts no week of the period as open, every one that has begun is closed | The exact number of open weeks, and which weeks the Weeks screen lists |
| The compared lines are those that have tallies and aren't set aside | The reason that's given for a line that isn't compared |
| The mix has just the products that were checked on every compared line. Every other product is listed as left out, unless it's retired and has no output (src/fairness.stet) | |
| A left-out product is called "Made but not checked" on just the lines that have output of it and no tally | The lines that it's called "Not made" on |
| A product's weight is the whole workshop's output of it, checked or not, including the lines that aren't compared (src/fairness.stet) | |
| The counts and outputs in the product table are right, and so is each line's total count. A line's output is marked exactly when more was examined than made over the period. The whole workshop's is never marked | The rate beside each count |
| What wasn't checked on a line is never sent as a count, and is never part of a fair rate (src/fairness.stet) | The checkers' list of what's still to check |
| By pieces examined, a raw rate is the line's faulty over its examined. By pieces made, it's the line's rates for the products that were checked on it, averaged by its output of each. So what wasn't checked can't lower it (src/fairness.stet) | |
| A fair rate is the line's own rates, averaged with the mix's weights. A line that's at least as good as another at every product of the mix never gets the higher fair rate. A line with one rate for them all gets that rate (src/fairness.stet) | |
| A line is placed ahead of another exactly when its rate is lower, with no rounding. The lines come in the order of their fair places (src/ranking.stet) | |
| A pair is called reversed exactly when its raw and fair orders are opposite (src/explanations.stet) | The order of the pairs, and the warning about chance |
| A line's coverage is the share of its output that is of products in the mix. A reversed pair gets a warning exactly when either line's coverage is under half, with no rounding (src/explanations.stet) | |
| A line is marked for few pieces exactly when some product of the mix has fewer than 30 examined there (src/fairness.stet) | The share of the mix that's given with the mark |
| Each reversal names the product that the rule in NOTES.md picks, which had faults on the better line. If it's called difficult, its rate there is above the average for the work that the other line had instead, and the harder products together added at least half of the raw gap, with no rounding. If it isn't, its rate there is above the other line's (src/blame_rules.stet). There's always such a product (src/proofs/blame.stet) | Which of two products that tie is named |

**Proved of the tallies behind a count** (src/breakdown.stet, src/breakdown_rules.stet):

| Proved | Only tested |
|-|-|
| A list's rows add up to its total, and that's the table's count if both are asked for at the same moment. This holds for a line or the whole workshop, and by either kind of pieces (src/proofs/breakdown.stet) | That the page asks for the count that was pressed, and keeps both up to date |
| A lead's list has each tally behind the count exactly once, and nothing else. A checker's has each of their own exactly once. Each has its week, line, counts, time and note as they're saved | Their order, their rates, the checker's name, and what an amended one first said |
| In a checker's list, no other row has a checker, a time or a note | That those rows add up the others' tallies for each week and line, and tell nothing more about them |

**Checked at every save, and not proved:**
- A tally's counts are possible, and a figure is from 0 to 100,000,000.
- No two lines, or two products, share a name. The comparison and its lists go by name, so they rely on this to keep two lines or products apart, and to show each line and pair just once. Tidying a name's spaces, and refusing one that then matches another, are only tested.

**The tests.** Scenes read back the figures and drawings, measure whether long names fit, and try stale screens, lost replies, crashes and callers without the page. src/races.tests races a closing against a tally, an amendment and a withdrawal, starting them in all 24 orders, with a sample of the server's schedules for each. It also races a closing against a save of figures. src/midnight.tests checks generated typing, sending and closing around midnight on Sunday against a model. src/searching.tests checks generated searches against the text that's drawn, and that whatever a toolbar hides can be brought back. src/workshops.tests looks for panics in generated workshops. test/large_workshop.py gives the built server 20 lines, 200 products and 8,000 tallies with their figures, and checks its rates, its pairs and two lists of tallies both ways. slow/largest_workshops.sh, which the gate leaves out, tries 40 lines that each make 1,000 products, whose comparison takes about 2.5 s by pieces examined and 4 s by pieces made, 100 lines that each make 200, and 20,000 tallies behind one count, which are sent in about 0.2 s.

## The page's parts
It uses Stet's look, icons, avatar, data_table, dialog and toasts. The charts are drawn by hand, since Stet has no part for them. These might have fitted, and were left:
- combobox and its MultiSelect. A phone's own select needs no typing, and checkboxes show which lines are left out as well as which are in.
- tabs, since the buttons for the period and the kind of pieces are filters, and don't switch between panels.
- menus and tooltips. A row's few buttons fit beside it, and every figure is printed on its chart.
- data_table's Search, and so the Toolbar that holds it. It matches word by word, in the saved values and not in what the cells show. The filters and the choice of columns are still data_table's.
- data_table's grid. A tally's two counts have to be amended together, which a form does better. So do a line's figures, which are saved all or none, on a phone too.

## Putting it online
Stet's pages are experimental.

For a hosting service, run `stet release --verify --target x86_64-linux-gnu` and then `stet deploy docker`, which adds a Dockerfile and out/backup. Ship everything in out/, and give it these settings. `stet doc DEPLOY BACKUPS` has the rest.
- HOST=0.0.0.0 serves other machines, and PORT is 8080 by default. HOSTS lists the names that people call it by, separated by commas, such as notes.example.com or a router's nas.lan or nas.fritz.box. The server refuses any other, apart from an address or a local name such as localhost.
- STET_BEHIND_PROXY=https says that a proxy in front of it handles TLS. With no proxy, as on a local network, set it to `none`. Passwords and cookies then travel unencrypted.
- DATA is the folder that it saves in, which has to be on a disk that lasts. After the first start, set DATA_THERE=1, so that it won't start empty if that disk is missing. Back it up with `out/backup --from FOLDER --to NEW_FOLDER`, and never with cp.
- ADMIN_EMAIL and ADMIN_PASSWORD add an admin. Use an address that's yours, since its mail can reset the password. If no admin can sign in, a new address adds another.
- TZ is the workshop's time zone, such as Europe/Berlin, which decides when a week turns. Without it, the machine's is used.
- SMTP is the mail relay's HOST:PORT, and SMTP_LOGIN is user:password@HOST if it needs a login. MAIL_FROM is the sender's address, and SITE_URL is where a mail's links lead. Nobody can be invited without these.
