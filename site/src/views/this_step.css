/* There's room for three lines, so that the buttons below seldom move from step to step. */
.sentence { min-height: 4.05em; margin: 0; font: 1.125rem/1.35 var(--font-heading); }

.agreement {
  min-height: 2.7em;
  margin: 0.4rem 0 0;
  padding-left: 0.6rem;
  border-left: 3px solid var(--tone);
  color: var(--tone);
  font-size: 0.875rem;
  line-height: 1.35;
  align-content: center;
}
