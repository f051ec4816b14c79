.sketch { display: flex; gap: 2px; user-select: none; font-size: .75rem }
.night { flex: 1; min-width: 0; display: grid; grid-template-rows: 3.6rem repeat(12, 1.6rem); gap: 2px }
.monday { margin-inline-start: 4px }
.date { display: flex; flex-direction: column; align-items: center }
.date small, .oclock { color: var(--muted-foreground); font-size: .7rem }
.oclock { place-self: center }

.hour { display: grid; place-content: center; min-height: 0; border-radius: 3px; background: var(--moonlit) }
.hour.is-dark { background: var(--night) }
.hour:is([aria-pressed=true], .marked) { background: color-mix(in oklab, var(--window) 35%, var(--moonlit)) }
.hour.is-dark:is([aria-pressed=true], .marked) { background: var(--window) }
.of-darkness .hour.hour:is([aria-pressed=true], .marked) { background: var(--night) }
.hour[aria-disabled=true] { cursor: not-allowed; opacity: .35 }
.hour.reserved { opacity: 1 }
.hour.reserved::after { content: ""; width: 6px; height: 6px; border-radius: 50%; background: white }
.hour.changed { box-shadow: inset 0 -3px var(--amber) }
.hour.dragged, button.hour[aria-disabled=false]:hover { box-shadow: inset 0 0 0 2px var(--amber) }

/* A phone has a row for each night. */
@media (width < 48rem) {
  .sketch { flex-direction: column }
  .night { grid-template: 1.9rem / 3.4rem repeat(12, 1fr) }
  .monday { margin: 6px 0 0 }
  .date { flex-direction: row; justify-content: space-between; padding-inline-end: 2px }
}
