.fill { max-width: none; display: flex; flex-flow: row wrap; align-items: end; gap: 1rem }
.fill > :global(hgroup) { flex: 1 1 18rem; align-self: center }
.fill > button { align-self: end }
.save-bar { position: sticky; bottom: 1rem; padding-block: .6rem; box-shadow: 0 4px 24px #0004 }

@media (width < 48rem) {
  .save-bar { bottom: 4.5rem }
}
