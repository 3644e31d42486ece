# Fair Defect Tallies

This is a web app for a workshop that wants to know which of its production lines does the best work. Checkers report how many pieces they examined and how many were faulty. The app pools those tallies, and compares the lines as if each had been given the same mix of easy and difficult products. That can turn the order around:

| | Faulty mugs | Faulty teapots | Raw rate | Fair rate |
|-|-|-|-|-|
| North | 2 of 200 (1%) | 80 of 800 (10%) | 8.2% | **5.5%** |
| South | 16 of 800 (2%) | 28 of 200 (14%) | **4.4%** | 8.0% |

North is better at both, and only looks worse because it got the teapots. The app charts both rates, highlights each such pair of lines, and names the product to blame.

## Trying it
The app is written in Stet, and you need `stet` and Node 22.15 or later. These steps enter the table above.

1. Start the server from this folder.

       ADMIN_EMAIL=you@example.com ADMIN_PASSWORD=a-long-password stet run --watch

2. Open http://127.0.0.1:8081, and sign in with that email address and password.
3. Press **Workshop**. Add the lines North and South, and the products Mugs and Teapots.
4. Press **Tallies**. For each of these rows, fill in the form and press **Add tally**.

   | Line | Product | Pieces examined | Faulty pieces |
   |-|-|-|-|
   | North | Mugs | 200 | 2 |
   | North | Teapots | 800 | 80 |
   | South | Mugs | 800 | 16 |
   | South | Teapots | 200 | 28 |

5. Press **Compare**. The verdict above the chart reads:

   > North looks worse than South, but does better with the same mix. That could still be chance. See why

The chart gives North 8.20% raw and 5.50% fair, and South 4.40% and 8.00%. The card below it says "Teapots made North look worse than South".

## Using it in a workshop
- **Invite the others under People.** A checker reports tallies. A quality lead also keeps the lists, enters figures and closes weeks. An admin also gives out roles, and admins can demote or disable each other. `stet run` prints each invitation in place of mailing it.
- **Report under Tallies,** which also lists what's still to check that week. Checkers can amend or withdraw their own tallies until a lead closes the week.
- **Read the result under Compare.** It warns when a gap could be chance, when the shared products cover under half of a line's work, and when a rate rests on few pieces. To see whether it was one bad batch, press a count in the product table, which lists the tallies behind it.
- **Record what was made under Made,** since samples of one size hide who got the difficult work. A lead enters each week's *figures*, which say how many pieces of each product a line made. Compare can then go "By pieces made", over the weeks in which every tally has a figure.
- **Close a week under Weeks** once it's all in. That can't be undone.

NOTES.md has the exact rules.

## Its limits
- Nobody can remove a wrong tally whose checker has left, not even an admin. It counts in every period that has its week.
- Withdrawing a tally leaves no trace on any screen, although amending one does.
- One bad batch can remove the warning about chance, since that takes each examined piece for an independent sample.
- A checker sees everyone else's tallies added up as "Other checkers", but that row can be a single tally. In a small workshop, they may know whose it is.
- An invitation that can no longer work, such as one that's over a week old, still reads "invited" under People.
- Names that only look alike, as with a Cyrillic "о" for a Latin "o" or a soft hyphen, are accepted, and their tallies are counted apart.

## What's proved, and what's only tested
To check it all, run `stet prove --thorough`, and then `stet test --thorough --scripts`. The scripts need Python 3. Some tests need Chromium, unless you pass `--skip-without-chromium`.

The proofs cover what the server saves and sends. They take Stet's libraries on trust, including its store and its rounding, and they say nothing of a call that panics.

**These are proved of the saved data.**
- Nobody adds, amends or withdraws a tally that isn't their own. Only a lead or an admin changes the products, the lines or the figures, closes a week, or sets someone else's name.
- A closed week stays closed, and its tallies and figures never change.
- Every tally and figure is for a listed product on a listed line, and neither ever leaves the list.
- A change to tallies or figures, or a closing, is accepted exactly when the rules on roles, weeks, lines and products allow it, and the caller saw the latest of what it replaces. For a closing, that's the week's summary. The change is then saved as given, and nothing else changes.
- A checker's list for a week has all of their own tallies and no others. A lead's has everyone's.

**These are proved of the comparison.**
- Each tally of the chosen weeks is counted exactly once. By pieces made, that goes for just the complete weeks, and for their figures too.
- The compared lines, the mix and its weights, the products that are left out, the raw and fair rates, the coverages, and the product table's counts and outputs are as NOTES.md defines them. The lines are placed in the order of their exact rates.
- What wasn't checked never counts as faultless. A line that's at least as good as another at every product of the mix never gets the higher fair rate.
- A pair is called reversed exactly when its raw and fair orders are opposite, and is sent with a warning exactly when either coverage is under half. A line is marked for few pieces exactly when a product of the mix has under 30 examined there.
- There's always a product to blame. It's one that the rule in NOTES.md picks, and it had faults on the better line.
- If Compare counts no week of its period as open, every one that has begun is closed.
- The tallies behind a count add up to that count, if both are asked for at the same moment. A lead gets each of them once. A checker gets each of their own once, and no other row has a checker, a time or a note.

**These are checked at every save, and not proved.** A tally's counts and a figure are within their limits. No two lines or products share a name, which the comparison relies on to keep them apart.

**The rest is only tested,** including:
- the whole page, with its searches and what it does at midnight on Sunday;
- signing in, giving out roles, tidying names, and working out the current week;
- that a change outlasts a crash, counts once if it's sent twice, and leaves nothing behind if it's refused;
- that a week's summary is right, and that any change to its tallies or figures makes it out of date;
- that no reply of any kind tells a checker who reported another's tally, when, or what its note says;
- the warning about chance, the order of the pairs, and which of two products that tie is blamed;
- the rate beside each count, and the names, the order and each row of "Other checkers" in a list of tallies;
- Still to check, the lists of weeks and of missing figures, and where "Not made" is shown.

Most tests are scenes that run the real page against the real server, with stale screens, lost replies, crashes and races. Others compare generated workshops with plain models. test/large_workshop.py gives the built server 8,000 tallies. slow/largest_workshops.sh, which you run by hand, goes up to 40 lines that each make 1,000 products, whose comparison takes a few seconds. AGENTS.md says where the claims and the tests are.

## The page's parts
The page uses Stet's look, icons, avatar, data_table, dialog and toasts. The charts are drawn by hand, since Stet has no part for them. These parts might have fitted, and were left:
- It has no combobox or MultiSelect, since a phone's own select needs no typing, and checkboxes show which lines are left out as well as which are in.
- It has no tabs, since the buttons for the period and the kind of pieces are filters, and don't switch between panels.
- It has no menus or tooltips, since a row's few buttons fit beside it, and every rate is printed on its chart.
- It has its own search and toolbar, since data_table's search goes word by word through the saved values, and not by what the cells show. The filters and the choice of columns are still data_table's.
- It doesn't use data_table's grid. A tally's two counts are amended together, and a line's figures are saved all or none, which a form does better, on a phone too.

## Putting it online
Stet's pages are experimental.

For a hosting service, run `stet release --verify --target x86_64-linux-gnu` and then `stet deploy docker`, which adds a Dockerfile and out/backup. Ship everything in out/, and give it these settings. `stet doc DEPLOY BACKUPS` has the rest.
- HOST=0.0.0.0 serves other machines, and PORT is 8080 by default. HOSTS lists the names that people call it by, separated by commas, such as notes.example.com or a router's nas.lan or nas.fritz.box. The server refuses any other, apart from an address or a local name such as localhost.
- STET_BEHIND_PROXY=https says that a proxy in front of it handles TLS. With no proxy, as on a local network, set it to `none`. Passwords and cookies then travel unencrypted.
- DATA is the folder that it saves in, which has to be on a disk that lasts. After the first start, set DATA_THERE=1, so that it won't start empty if that disk is missing. Back it up with `out/backup --from FOLDER --to NEW_FOLDER`, and never with cp.
- ADMIN_EMAIL and ADMIN_PASSWORD add an admin, without whom nobody can sign in. Use an address that's yours, since its mail can reset the password. If no admin can sign in, a new address adds another.
- TZ is the workshop's time zone, such as Europe/Berlin, which decides when a week turns. Without it, the machine's is used.
- SMTP is the mail relay's HOST:PORT, and SMTP_LOGIN is user:password@HOST if it needs a login. MAIL_FROM is the sender's address, and SITE_URL is where a mail's links lead. Nobody can be invited without these.
