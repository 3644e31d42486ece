# Fair Defect Tallies

A workshop's checkers pool their inspection counts, and this app compares its production lines as if each had been given the same mix of easy and difficult products. That can turn the order around:

| | Faulty mugs | Faulty teapots | Raw rate | Fair rate |
|-|-|-|-|-|
| North | 2 of 200 (1%) | 80 of 800 (10%) | 8.2% | **5.5%** |
| South | 16 of 800 (2%) | 28 of 200 (14%) | **4.4%** | 8.0% |

North is better at both, and only looks worse because it got the teapots. The app charts both rates, highlights each such pair, names the product to blame, and warns when the gap could be chance. Checkers see what's still to check, and can amend their own tallies until a quality lead closes the week. NOTES.md has the rules, and the questions that the brief left open.

## Starting it
It's written in Stet. Its tests and `stet run --watch` need Node 22.15 or later, and one script needs Python 3.

    ADMIN_EMAIL=you@example.com ADMIN_PASSWORD=a-long-password stet run --watch

Open http://127.0.0.1:8081 and sign in with those. List your lines and products under Workshop, and invite leads and checkers under People. `stet run` prints each invitation in place of mailing it. The server also starts with no settings, but nobody can sign in until it's been given an admin. Admins can demote or disable each other.

## What's proved, and what's only tested
Run `stet prove --thorough`, and then `stet test --thorough --scripts`. The proofs take Stet's libraries on trust, and say nothing of a call that panics.

**Proved for every change to the saved data** (src/state.stet):
- Nobody adds, amends or withdraws a tally that isn't their own.
- A closed week's tallies never change. Only a lead or an admin closes a week, and it stays closed.
- Only a lead or an admin changes the products and lines, and none ever leaves the list.

**Proved for the function that decides:**

| Proved | Only tested |
|-|-|
| A checker is always let at their own tally while its week is open (src/access.stet) | That their change is then saved |
| A whole tally is given only to its checker, a lead or an admin (src/access.stet) | That no reply tells a checker who reported another's, or what its note says |
| The mix has just the products that every compared line has a count for, the rest are left out, and every line gets that same mix (src/fairness.stet) | Adding tallies up into those counts, choosing the weeks, lines and products, and each product's weight |
| There's no fair rate over a product that wasn't checked on the line, and one is zero only if the line had no fault in any product of the mix (src/fairness.stet) | The rate's exact value, against two separate models |
| Given the rates, a pair is found exactly when its raw and fair orders are opposite, with no rounding (src/reversals.stet) | Which product is blamed, and the warning about chance |

That a tally's counts are possible, and that its line and product are listed, is checked on every save.

Nothing about the page or signing in is proved. Scenes read back the figures and drawings, and try stale screens, races, lost replies, crashes and callers without the page. test/large_workshop.py gives the built server 20 lines, 200 products and 8,000 tallies.

## The page's parts
It uses Stet's look, icons, avatar, data_table, dialog and toasts. The charts are drawn by hand, since Stet has no part for them. These might have fitted, and were left:
- combobox and its MultiSelect. A phone's own select needs no typing, and checkboxes show which lines are left out as well as which are in.
- tabs, since the period's buttons are one filter among several, and don't switch between panels.
- menus and tooltips. A row's few buttons fit beside it, and every figure is printed on its chart.
- data_table's grid. A tally's two counts have to be amended together, which a form does better.

## Putting it online
Stet's pages are experimental.

For a hosting service, run `stet release --verify --target x86_64-linux-gnu` and then `stet deploy docker`, which adds a Dockerfile and out/backup. Ship everything in out/, and give it these settings. `stet doc DEPLOY BACKUPS` has the rest.
- HOST=0.0.0.0 serves other machines, and PORT is 8080 by default. HOSTS lists the names that people call it by, separated by commas, such as notes.example.com or a router's nas.lan or nas.fritz.box. The server refuses any other, apart from an address or a local name such as localhost.
- STET_BEHIND_PROXY=https says that a proxy in front of it handles TLS. With no proxy, as on a local network, set it to `none`. Passwords and cookies then travel unencrypted.
- DATA is the folder that it saves in, which has to be on a disk that lasts. After the first start, set DATA_THERE=1, so that it won't start empty if that disk is missing. Back it up with `out/backup --from FOLDER --to NEW_FOLDER`, and never with cp.
- ADMIN_EMAIL and ADMIN_PASSWORD add an admin. Use an address that's yours, since its mail can reset the password. If no admin can sign in, a new address adds another.
- TZ is the workshop's time zone, such as Europe/Berlin, which decides when a week turns. Without it, the machine's is used.
- SMTP is the mail relay's HOST:PORT, and SMTP_LOGIN is user:password@HOST if it needs a login. MAIL_FROM is the sender's address, and SITE_URL is where a mail's links lead. Nobody can be invited without these.
