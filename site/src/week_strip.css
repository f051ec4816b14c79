.strip { display: grid; grid-template-columns: repeat(8, minmax(4.6rem, 1fr)); gap: 2px; overflow-x: auto }
button { display: grid; grid-template-columns: 1fr; gap: .2rem; padding: .25rem; border: 2px solid transparent; border-radius: 9px; font-size: .75rem }
button:hover { border-color: var(--border) }
button[aria-pressed=true] { border-color: var(--primary); background: none; font-weight: 650 }
button > span:first-child { display: flex; align-items: center; justify-content: space-between }
.thumbnail { display: grid; grid-template: repeat(12, 4px) / repeat(7, 1fr); column-gap: 1px; border-radius: 4px; overflow: hidden; background: var(--moonlit) }
