blockquote {
  margin: auto 0;
  padding: 0;
  border: 0;
  color: var(--foreground);
  font: italic clamp(1.1rem, 2.4vw, 1.9rem) / 1.25 var(--font-heading);
  text-align: center;
  text-wrap: balance;
}

.tally { display: flex; justify-content: center; gap: 0.5rem; font-size: 2rem; line-height: 1 }
.ahead { color: var(--input) }
.cleared { color: var(--success) }
.missed { color: var(--destructive) }
