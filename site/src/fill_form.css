.fill { max-width: none; display: flex; flex-flow: row wrap; align-items: end; gap: 1rem }
.fill > :global(hgroup) { flex: 1 1 18rem; align-self: center }
.fill > button { align-self: end }
