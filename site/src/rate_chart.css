section { --name-width: 10rem; --figure-width: 5.5rem }

.legend { --gap: .25rem 1.25rem; color: var(--muted-foreground) }
.legend b { color: var(--foreground) }
.legend i { display: inline-block; width: .8rem; height: .8rem; margin-inline-end: .4rem; border-radius: 2px; vertical-align: -1px }

/* The stripes tell the two kinds of bar apart without color, as on a printout. */
.raw { background: repeating-linear-gradient(135deg, var(--input) 0 2px, var(--accent) 2px 5px) }
.fair { background: var(--chart-1) }
.raw, .fair { print-color-adjust: exact }

ol { margin-bottom: 0; padding: 0; list-style: none }
li { display: grid; grid-template-columns: var(--name-width) 1fr; margin: 0 }
.name { display: grid; align-content: start; padding: 1rem .75rem 0 0; overflow-wrap: anywhere }
.badge { justify-self: start; height: auto; margin-left: .3rem; white-space: normal; overflow-wrap: anywhere }

.plot {
  display: grid;
  gap: .25rem;
  align-self: stretch;
  align-content: center;
  margin-right: var(--figure-width);
  padding-block: .9rem;
  border-right: 1px solid var(--border);
  background: linear-gradient(to right, var(--border) 1px, transparent 1px) 0 0 / 20% 100%;
}

.bar { position: relative; height: 1.35rem; border-radius: 0 3px 3px 0 }
.figure { position: absolute; left: calc(100% + 2px); padding-inline: .3rem; background: var(--background); white-space: nowrap }
.plot > small { justify-self: start; margin-left: 1px; padding-inline: .4rem; background: var(--background) }

.axis { display: flex; justify-content: space-between; margin: .25rem var(--figure-width) 0 var(--name-width) }
.axis span { display: flex; justify-content: center; width: 0; color: var(--muted-foreground); font-size: .75rem; white-space: nowrap }

@media (width < 40rem) {
  li { grid-template-columns: 1fr }
  .name { display: flex; flex-wrap: wrap; gap: 0 .5rem; align-items: baseline; padding-top: .75rem }
  .plot { padding-block: .4rem }
  .axis { margin-left: 0 }
}
