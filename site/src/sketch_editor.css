.fill { max-width: none; display: flex; flex-flow: row wrap; align-items: end; gap: 1rem }
.fill > :global(hgroup) { flex: 1 1 18rem; align-self: center }
.fill > button { align-self: end }
.unsuitable { scroll-margin-block: 4rem 11rem }
.unsuitable > div { flex: 1; min-width: 0 }
.unsuitable ul { display: grid; grid-template-columns: repeat(auto-fill, 12rem); max-height: 12rem; overflow-y: auto; margin: .4rem 0 0; padding: 0; list-style: none }
.unsuitable li { margin: 0; font-weight: 600 }
.save-bar { position: sticky; bottom: 1rem; padding-block: .6rem; box-shadow: 0 4px 24px #0004 }

@media (width < 48rem) {
  .save-bar { bottom: 4.5rem }
}
