@import "stet/look";

/* The build works out the page's colors from this one. `stet doc PAGE-PARTS.look` has the other settings, and the classes. */
@palette { color: #1f5fa8 }

.account { display: flex; align-items: center; gap: .5rem; color: inherit; text-decoration: none }
.short-form { max-width: 30rem }
.emblem { width: 2.5rem; height: 2.5rem; color: var(--primary-text) }
.list > li { column-gap: .5rem }
.list small { white-space: normal }

/* A name may be one long word. */
main :is(p, h3, dt, label, figcaption, .list) { overflow-wrap: anywhere }

/* A tablet has no room for the names beside the menu. */
@media (40rem < width < 64rem) {
  .brand span, .account .wide-only { display: none }
}

.entrance { padding-top: 10vh }
.sign-in { width: 100%; max-width: 24rem; margin-inline: auto }
.signed-out { visibility: hidden }
.sign-in-again { width: 26rem; border: 0; background: none; box-shadow: none }
.sign-in-again[open] { display: grid; gap: 1rem }
.sign-in-again > .row { order: -1 }
.sign-in-again::backdrop { background: var(--background) }

/* A table's cell that gives way on a tablet, so that its row's button stays in view. */
.may-wrap, .may-wrap .status { white-space: normal }
