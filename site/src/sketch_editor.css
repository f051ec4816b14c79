.save-bar { position: sticky; bottom: 1rem; padding-block: .6rem; box-shadow: 0 4px 24px #0004 }

@media (width < 48rem) {
  .save-bar { bottom: 4.5rem }
}
