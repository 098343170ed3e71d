/* Changes for small screens, touch and reduced motion. */
@media (max-aspect-ratio: 1/1), (max-width: 34rem) {
  .game {
    grid-template:
      "title" auto
      "water" min(42%, 100vw)
      "notebook" minmax(0, 1fr)
      / minmax(0, 1fr);
    height: max(100dvh, 34rem);
  }
}

@media (max-width: 56rem), (max-height: 36rem) {
  .pool header { padding: 0.15rem 0.8rem }
  .pool h1 { font-size: 1rem }
  .pool header p { font-size: 0.75rem }
  .notebook { --margin: 0.8rem }
  .notebook h2 { font-size: 1.15rem }
  .welcome h2, .verdict > header h2 { font-size: 1.45rem }
  .notebook .calls { gap: 0.4rem; padding-top: 0.4rem }
  .calls + .leaves { padding-top: 0.4rem }
  .notebook footer { padding-block: 0.3rem }
  .notebook footer button { height: 2.6rem; padding-inline: 0.6rem }
  .riser { min-height: 2.6rem; gap: 0.35rem; padding: 0 0.35rem; font-size: 0.9rem }
  .pages { grid-template-columns: repeat(auto-fill, minmax(min(4.2rem, 22%), 1fr)); gap: 0.4rem }
  .page b { font-size: 0.85rem; line-height: 1.2 }
  .guessing { gap: 0.6rem }
  .guess { gap: 0.4rem }
  .guess :is(button, input) { height: 2.6rem }
  .guess .primary { padding-inline: 0.5rem }
  .stepper button { width: 2.6rem }
  .stepper input { width: 3.6rem; padding-inline: 0 }
  .keys { display: none }
  .toasts { --toasts-inset: auto 0.8rem 3.3rem auto }
  .toast { padding-block: 0.25rem; font-size: 0.85rem; line-height: 1.25 }
  .stars { justify-content: space-between; gap: 0.3rem }
  .stars li { gap: 0.2rem; font-size: 0.78rem }
  .stars svg { width: 1rem; height: 1rem }
}

/* A narrow notebook makes room for long names, and for a footer of three buttons. */
@container (max-width: 26rem) {
  .risers { gap: 0.3rem }
  .riser { gap: 0.2rem; padding: 0 0.2rem; font-size: 0.88rem }
  .riser .letter { width: 1.3rem; height: 1.3rem }
  .notebook :is(.riser, .page) .long { font-size: 0.72rem; line-height: 1.05 }
  .notebook .keys { padding-inline: 0 }
  .keys > kbd:nth-child(n + 4) { margin-left: 0.5rem }
  .notebook .crowded { gap: 0.3rem }
  .notebook .crowded button { padding-inline: 0.45rem; font-size: 0.92rem }
  .notebook .crowded button:last-child { line-height: 1.1; white-space: normal }
}

@media (hover: none) {
  .keys { display: none }
}

@media (prefers-reduced-motion: reduce) {
  .page.fresh, .refusal p, .verdict { animation: none }
}
