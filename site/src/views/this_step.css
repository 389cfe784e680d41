/* There's room for the longest sentence, so that the buttons below don't move from step to step. */
.sentence { min-height: 5.4em; margin: 0; font: 1.125rem/1.35 var(--font-heading); }
