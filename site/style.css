@import "stet/look";

@palette { color: #1d6b4d; gray: warm }

:root {
  --radius: 6px;
  --font-heading: Charter, "Bitstream Charter", "Iowan Old Style", Cambria, Georgia, "Liberation Serif", serif;
}

/* Each thing that can become of a cost has one color, wherever it's drawn. The causes that cut
   something which the project did use are warm, and the rest are quiet. In Needs a look, a cut has its
   cause's color, and each other kind of line is named here by data-check. */
[data-fate="claimed"], [data-check="held_claim"] { --fate: light-dark(#23825d, #4cb68a) }
[data-fate="claimed_twice"], [data-check="twin"] { --fate: light-dark(#c93a2e, #f0756a) }
[data-fate="over_ceiling"] { --fate: light-dark(#d9822b, #eda55c) }
[data-fate="over_limit"] { --fate: light-dark(#a4508b, #d48bbf) }
[data-fate="no_hours"] { --fate: light-dark(#b8960c, #e0c84a) }
[data-check="adjustment"] { --fate: light-dark(#6a55c2, #a595ec) }
[data-fate="other_grants"] { --fate: light-dark(#4f82b3, #7aa9d6) }
[data-fate="other_work"] { --fate: light-dark(#b9ad97, #8c8370) }
[data-fate="other_period"], [data-check="lapsed_share"] { --fate: light-dark(#a9a3c4, #77719a) }
[data-fate="outside_period"], [data-check="estimate"] { --fate: light-dark(#8b9196, #6d747a) }
[data-fate="rounding"], [data-check="slip"] { --fate: light-dark(#5d5a55, #b5b1aa) }

body { font-variant-numeric: tabular-nums }
h1 { font-size: 2rem; line-height: 1.15; letter-spacing: -0.01em }
h1, h2 { overflow-wrap: anywhere }

.brand { font: 700 1.4rem var(--font-heading) }
.brand img { width: 1.6rem; height: 1.6rem }
.brand small { font: italic 400 0.9rem var(--font-heading); color: var(--muted-foreground); white-space: nowrap }

.eyebrow {
  font-size: 0.75rem;
  font-weight: 600;
  letter-spacing: 0.07em;
  text-transform: uppercase;
  color: var(--primary-text);
}

.headline { color: var(--muted-foreground) }
.headline strong { font: 600 1.5rem var(--font-heading); color: var(--foreground) }

.fate { white-space: nowrap }

.fate::before {
  content: "";
  display: inline-block;
  width: 0.65em;
  height: 0.65em;
  margin-inline-end: 0.5em;
  border-radius: 2px;
  background: var(--fate);
}

td.wrap { padding-block: 0.55rem }

/* Each part of a bar grows in proportion to its amount. */
.bar { display: flex; width: 100%; min-width: 6rem; height: 0.55rem; border-radius: 3px; overflow: hidden; background: var(--accent) }
.bar i { flex-basis: 0; background: var(--fate, transparent) }

main:focus-visible { outline: none }
main h2, dialog h2 { font-family: var(--font-heading); font-size: 1.35rem }
.stats dd:first-of-type { font-family: var(--font-heading) }
.unbroken { white-space: nowrap }

.running-total { margin: auto 0 0; padding: 0.8rem 0.6rem 0; border-block-start: 1px solid var(--border) }
.running-total dd { margin: 0; font: 600 1.35rem var(--font-heading); color: var(--primary-text) }
.tools { --gap: 0.1rem; flex-wrap: nowrap; margin-block-start: 0 }

.lines td small { display: block; color: var(--muted-foreground) }
.lines .bar { min-width: 12rem }

.legend { display: flex; flex-wrap: wrap; gap: 0.2rem 1.2rem; font-size: 0.8rem; color: var(--muted-foreground) }

.timesheet { max-height: 36rem }
.timesheet :is(td, th) { padding-inline: 0.45rem }
.timesheet th, .timesheet th * { white-space: normal; overflow-wrap: anywhere }
.timesheet td.derived { background: var(--muted) }
.timesheet tr:has(.badge.danger) { --row-background: var(--destructive-soft) }

/* A click gives the grid the focus, and the browser would scroll all of it into view, so that the
   second click of a pair landed on another month. With this margin it's always in view already. */
.timesheet:hover, .timesheet:hover table { scroll-margin-block: 200vh }

/* The grid says why it turned down an entry in a line beneath it, which may be out of sight. */
.timesheet + .grid-news:not(:empty) {
  position: sticky;
  bottom: 0;
  z-index: 3;
  max-width: none;
  padding: 0.6rem 0.8rem;
  background: var(--secondary);
  color: var(--foreground);
}

.timesheet:has(input) + .grid-news:not(:empty) { background: var(--destructive-soft); color: var(--destructive) }

/* The warning stays in view, since the change that couldn't be saved may be far down the screen.
   On a phone it's below the first of the frame's two bars. */
.unsaved { position: sticky; top: calc(var(--look-bars) / 2); z-index: 5; display: flex; align-items: center; gap: 1rem; max-width: none }
.unsaved p { flex: 1; margin: 0; max-width: none }
html:has(.unsaved) { scroll-padding-top: 10rem }

/* Fields side by side, as far as there's room. */
.pair { display: grid; grid-template-columns: repeat(auto-fit, minmax(11rem, 1fr)); gap: 1rem; align-items: start }

.part-months { grid-template-columns: repeat(auto-fill, minmax(min(22rem, 100%), 1fr)) }
.part-months:empty { display: none }
.part-months input, .period-share input { max-width: 8rem }

.period-share .alert { margin-block-start: 0.75rem }

.notes { margin: 0; color: var(--muted-foreground) }

.conclusion {
  display: flex;
  justify-content: space-between;
  align-items: baseline;
  gap: 1rem;
  max-width: none;
  padding: 0.7rem 1rem;
  background: var(--selected);
  print-color-adjust: exact;
}

.conclusion b { font: 700 1.4rem var(--font-heading); white-space: nowrap }

/* Eight labels don't fit along the bottom of a phone, so only the current one shows. */
@media screen and (max-width: 30rem) {
  .shell nav a:not([aria-current]) span { position: absolute; width: 1px; overflow: hidden; opacity: 0 }
  .timesheet + .grid-news:not(:empty) { bottom: 3.5rem }
}

@media print {
  .screen-only, .shell > header, .toasts { display: none }
}

.checks .fate { white-space: normal }
