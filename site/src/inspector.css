.inspector {
  display: grid;
  grid-template-columns: minmax(0, 1fr);
  gap: 6px;
  padding: 8px;
  border-radius: var(--radius);
  background: var(--panel);
}

.line {
  display: flex;
  align-items: center;
  gap: 6px;
}

select, .arrows button, .amount input {
  flex: 1;
  min-width: 0;
}

.amount span {
  width: 4.25rem;
  font-size: 0.9rem;
}

.amount input {
  padding-inline: 0;
  text-align: center;
  appearance: textfield;
}

.amount input::-webkit-inner-spin-button {
  appearance: none;
}

/* Two quick taps are two steps, and not a zoom. */
button {
  touch-action: manipulation;
}
