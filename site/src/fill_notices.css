.unsuitable { scroll-margin-block: 4rem 11rem }
.unsuitable > div { flex: 1; min-width: 0 }
.unsuitable ul { display: grid; grid-template-columns: repeat(auto-fill, 12rem); max-height: 12rem; overflow-y: auto; margin: .4rem 0 0; padding: 0; list-style: none }
.unsuitable li { margin: 0; font-weight: 600 }
