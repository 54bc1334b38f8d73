@import "stet/look";

/* Blueprint blue for what's settled, and hard-hat yellow for what's missing. */
@palette { color: #17508c }

:root {
  --radius: 0.5rem;
  --signal: #ffc629;
  --on-signal: #231a00;
  --signal-edge: light-dark(#946200, #ffc629);
  --ready: light-dark(#15733f, #5fd38d);
}

.brand svg {
  box-sizing: content-box;
  padding: 0.3rem;
  border-radius: var(--radius);
  background: var(--signal);
  color: var(--on-signal);
}

.me { display: flex; align-items: center; gap: 0.5rem; color: inherit; line-height: 1.2; text-decoration: none }
.me .wide-only, .me small { max-width: 25vw; overflow: hidden; text-overflow: ellipsis }
.me small { display: block; color: var(--muted-foreground) }
.wide-form { max-width: none }

/* Signing in */
.gate { display: grid; place-items: center; min-height: 100dvh; padding: 1rem }
.sign-in { width: 100%; max-width: 24rem; margin-inline: auto }
.signed-out { visibility: hidden }
.sign-in-again { width: 26rem; border: 0; background: none; box-shadow: none }
.sign-in-again[open] { display: grid; gap: 1rem }
.sign-in-again > .row { order: -1 }
.sign-in-again::backdrop { background: var(--background) }
fieldset[name=code] { display: contents }

/* Shared by several screens */
main { overflow-wrap: break-word }

/* These show what people have typed. With only break-word, a flex or grid item grows to fit a long link. */
h1, hgroup, .order, .crew-list li > div, .facts dd, .site-card .town { overflow-wrap: anywhere }

.halves, .pair { display: grid; gap: 1rem; align-items: start }
.halves { grid-template-columns: repeat(auto-fill, minmax(min(26rem, 100%), 1fr)) }
.pair { grid-template-columns: repeat(auto-fit, minmax(min(11rem, 100%), 1fr)) }
.count-row > span { flex: 1 }
.count-row > input { flex: none; width: 5rem }
.kind-choices { --gap: 0.375rem; flex-wrap: wrap }
.phone, .work-progress { white-space: nowrap }
.work-progress progress { width: 5rem }
.work { white-space: pre-line }
.lasting { display: flex; align-items: start; gap: 0.75rem; scroll-margin-block: 5rem } /* to clear the bars */
.lasting > p { flex: 1; max-width: none; margin: 0; overflow-wrap: anywhere }
.change { margin: 0 }
.change .badge { background: var(--signal); color: var(--on-signal); print-color-adjust: exact }

.needs { display: flex; flex-wrap: wrap; gap: 0.375rem; margin: 0; padding: 0; list-style: none }
.needs li {
  display: flex;
  align-items: center;
  gap: 0.375rem;
  margin: 0;
  padding: 0.2rem 0.55rem;
  border-radius: var(--radius);
  background: var(--muted);
  font-weight: 500;
}

.facts { display: flex; flex-wrap: wrap; gap: 1rem 2.5rem; margin: 0 }
.facts dt { margin-bottom: 0.25rem; color: var(--muted-foreground); font-size: 0.8125rem; font-weight: 400 }
.facts dd { margin: 0 }
.figures dd { font-size: 1.5rem; font-weight: 650; line-height: 1.1 }
.kind { display: inline-flex; align-items: center; gap: 0.5rem; vertical-align: middle; font-weight: 500 }
.week-picker { --gap: 0.25rem; font-weight: 600 }

.with-aside { display: grid; grid-template-columns: minmax(0, 1fr); gap: 2rem; padding-top: 0.75rem; align-items: start }
@media screen and (min-width: 62rem) { .with-aside { grid-template-columns: minmax(0, 1fr) 23rem } }
.card h3 { margin: 0; overflow-wrap: anywhere }
.card h3 a { color: inherit; text-decoration: none }
.card h3 a:hover { text-decoration: underline }
.site-day { column-gap: 0.5rem }
.site-day > strong { width: 6.5rem }
.site-day .outlook { flex: 1 1 12rem }
.site-card { --gap: 0.75rem }
@media print { .screen-only { display: none } }
