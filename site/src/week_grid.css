.week { display: grid; grid-template-columns: auto repeat(7, minmax(0, 1fr)); gap: 3px }
.night { display: flex; flex-wrap: wrap; align-items: center; justify-content: center; gap: 0 .35rem; padding: .25rem 0 }
.night small { color: var(--muted-foreground) }
.night[aria-current] :is(small, b) { color: var(--primary-text); font-weight: 650 }
.clock { padding-inline-end: .3rem; font-size: .72rem; color: var(--muted-foreground); font-variant-numeric: tabular-nums }
.moonlit { background: var(--moonlit) }
.week .moonlit { min-height: 1.25rem; border-radius: 5px }

.cell { display: block; min-height: 2.4rem; padding: .25rem .45rem; border-radius: 5px; font-size: .72rem; line-height: 1.25 }
.cell:hover { filter: brightness(1.1) }
.cell[aria-pressed=true] { outline: 3px solid var(--amber); outline-offset: 0; z-index: 1 }
.lines { display: grid; grid-template-columns: minmax(0, 1fr); text-align: start }
.name { overflow: hidden; text-overflow: ellipsis; white-space: nowrap }
.rival { display: flex; align-items: center; gap: .25rem }
.rival .name { flex: 1 }
.rival b { font-weight: 500; font-variant-numeric: tabular-nums }
.rival :global(svg) { width: .7rem; height: .7rem; flex: none }
.dependent { color: var(--moonlight) }
.more { opacity: .75 }

@media (width < 48rem) {
  .night { flex-direction: column }
  .night small { font-size: .65rem }
  .cell { padding: .2rem; font-size: .62rem }
  .rival { gap: 2px }
}
