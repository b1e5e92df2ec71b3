figure { display: flex; flex: 1; flex-direction: column; justify-content: center; margin: 0 }
svg { width: 100%; max-height: max(8rem, 100svh - 39rem) }
ellipse { fill: var(--rule) }

figcaption {
  position: relative;
  align-self: flex-end;
  max-width: 15rem;
  padding: 0.45rem 0.8rem;
  border-radius: 12px;
  background: light-dark(#f3e6c8, #3b362f);
  color: var(--foreground);
  font: italic 0.95rem / 1.3 var(--font-heading);
}

figcaption::after {
  content: "";
  position: absolute;
  top: calc(100% - 1px);
  right: 5.5rem;
  width: 14px;
  height: 12px;
  background: inherit;
  clip-path: polygon(0 0, 100% 0, 0 100%);
}

/* In a small window, the next step's button stays in view with the bench. */
@media (max-width: 52rem), (max-height: 41rem) {
  figure { order: 1; margin-top: 0.75rem }
}
