@import "stet/look";

@palette { color: #5a54d6 }

/* The sky has the same colors in light and dark mode, apart from the hours that aren't dark. */
:root {
  --night: #141938;
  --moonlit: light-dark(#eeedf3, #3b3c47);
  --window: #6f68ee;
  --amber: #f5b942;
  --starlight: #e9ebff;
  --moonlight: #f6e7b4;
}

/* People type links and long names, so any word breaks where it would otherwise widen the page. */
body { overflow-wrap: anywhere }
.week, .sketch { overflow-wrap: normal }  /* These have fixed columns, and cut a target short. */

/* A letter with hundreds of marks on it can't be broken, so that's cut off. */
.shell > main, .news > div { overflow-x: clip }

.shell > header, .shell > header nav { background: var(--night) }
.shell > header nav a:is([aria-current], :hover) { background: #ffffff1c }
.alert, .legend { max-width: none }
.news, .request, .shortfall { align-items: center }

/* The calendar and the tables need more width than the look gives a page, and a form needs less. */
@media (width >= 48rem) {
  .shell > main.flow { max-width: 88rem; padding-inline: 2rem }
  .shell > main.flow:has(> form:not(.fill, .apply-plan)) { max-width: 46rem }
  .shell > main.flow > form { max-width: none }
  .shell > header { padding-inline: max(2rem, 50% - 42rem) }
}

.field-pair { display: grid; grid-template-columns: 1fr 1fr; gap: 1rem }
.news > div { flex: 1; min-width: 0 }
.news p { margin-block: .15rem }
.request, .shortfall { flex-wrap: wrap }
.request > span, .shortfall > span { flex: 1 1 14rem }
.request > button:not(.primary) { background: var(--background) }
.refusal { padding: 4rem 1rem; text-align: center }

/* A long name is cut short, and the rest of the header keeps its room. */
.shell > header > :is(.brand, nav) { flex: none }
.shell > header > .row { flex: 0 1 auto; flex-wrap: nowrap; min-width: 0 }
.account { display: flex; min-width: 0; align-items: center; gap: .5rem; color: inherit; text-decoration: none }
.account > .wide-only { overflow: hidden; text-overflow: ellipsis; white-space: nowrap }

.with-aside { display: grid; grid-template-columns: minmax(0, 1fr) 19rem; gap: 1.5rem; align-items: start }
.hour-panel > button { height: auto; padding-block: .35rem; white-space: normal }
.with-aside > aside .card { padding: 1rem; --gap: .7rem }
main > header select { width: auto; max-width: min(26rem, 100vw - 3rem); text-overflow: ellipsis }

.brief-list { display: grid; gap: .45rem; margin: 0; padding: 0; list-style: none }
.brief-list > li { display: flex; flex-wrap: wrap; align-items: center; gap: .3rem .5rem; margin: 0 }
.brief-list > li > a { flex: 1 1 8rem }
.brief-list > li > :is(.badge, button) { margin-inline-start: auto }
.suggestions { font-size: .8rem; font-variant-numeric: tabular-nums }
h3 > a, .brief-list a { color: inherit; text-decoration: none }
.brief-list a:hover { text-decoration: underline }

@media (width < 64rem) {
  .with-aside { grid-template-columns: minmax(0, 1fr) }
  .hour-panel { position: fixed; inset: auto .5rem 4.5rem; z-index: 2; max-height: 60dvh; overflow: auto; box-shadow: 0 4px 32px #0008 }
}

/* Each project has a color, which is pale enough to carry dark text. */
.project-0 { --project: #7dd3fc }
.project-1 { --project: #f9a8d4 }
.project-2 { --project: #bef264 }
.project-3 { --project: #fdba74 }
.project-4 { --project: #c4b5fd }
.project-5 { --project: #5eead4 }
.project-6 { --project: #fde047 }
.project-7 { --project: #fc9a9a }
.dot { display: inline-block; flex: none; width: .7em; height: .7em; border-radius: 50%; background: var(--project); box-shadow: inset 0 0 0 1px #0003 }
:is(h3, b, div) > .dot { margin-inline-end: .3em }

.science-case { max-width: 44rem; white-space: pre-line }
.project-name { display: grid; padding-block: .2rem }
.project-columns { --column-width: 24rem }
.project-columns h2:not(:first-child) { margin-top: 1rem }
.review-queue, .project-columns .stack { --gap: .5rem }

/* The new totals are in the last column, so names and headings wrap to keep it in view. */
@media (48rem <= width < 60rem) {
  .plan-table th button { height: auto; white-space: normal; text-align: inherit }
}

.progress { position: relative; display: block; width: 100%; height: .5rem; border-radius: 1rem; overflow: hidden; background: var(--moonlit) }
.progress > span { position: absolute; inset-block: 0 }
.progress-cell { display: grid; grid-template-columns: minmax(5rem, 1fr) 4.2rem; align-items: center; gap: .6rem }
.booked { background: var(--project) }
.observed { z-index: 1; background: oklch(from var(--project) .55 c h) }

/* A dark hour's color says what it means to the chosen project. */
.sky-reserved { background: var(--project); color: var(--night) }
.sky-clear { background: #0f7764; color: white }
.sky-shared { background: #3a41a0; color: white }
.sky-protected { background: repeating-linear-gradient(135deg, #5c4512 0 6px, #43330f 6px 12px); color: var(--starlight) }
.sky-standoff { background: repeating-linear-gradient(135deg, #8a2038 0 6px, #69182b 6px 12px); color: var(--starlight) }
.sky-outside { background: var(--night); color: #959bc2 }
.sky-missed { background: light-dark(#c5c6d3, #25262f); color: light-dark(#4b4d60, #9a9cb0) }

.legend { display: flex; flex-wrap: wrap; gap: .4rem 1.1rem; font-size: .8rem; color: var(--muted-foreground) }
.legend > span { display: flex; align-items: center; gap: .4rem }
.legend i { width: 1rem; height: 1rem; border-radius: 3px }

.porch {
  min-height: 100dvh;
  display: grid;
  grid-template-columns: repeat(auto-fit, minmax(min(18rem, 100%), 25rem));
  place-content: center;
  align-items: center;
  gap: 2rem 5rem;
  padding: 1.5rem;
  background:
    radial-gradient(circle at 20% 30%, #fffa 0 1px, transparent 1.5px) 0 0 / 173px 211px,
    radial-gradient(circle at 70% 80%, #fff6 0 1px, transparent 1.5px) 0 0 / 257px 139px,
    radial-gradient(circle at 40% 60%, #fffc 0 1.2px, transparent 2px) 0 0 / 419px 367px,
    linear-gradient(#070a1e, var(--night) 65%, #3a2a55 92%, #8a4a3c);
}
.porch > hgroup { display: grid; gap: .75rem; font-size: 1.05rem }
.porch > hgroup svg { width: 3rem; height: 3rem; color: var(--moonlight) }
.porch-title { font-size: 2.6rem; font-weight: 650; line-height: 1.1; color: var(--starlight) }

.sign-in { width: 100%; max-width: 24rem; margin-inline: auto }
.signed-out { visibility: hidden }
.sign-in-again { width: 26rem; border: 0; background: none; box-shadow: none }
.sign-in-again[open] { display: grid; gap: 1rem }
.sign-in-again > .row { order: -1 }
.sign-in-again::backdrop { background: var(--background) }
fieldset[name=code] { display: contents }
