.notice {
  position: absolute;
  top: 55%;
  left: 50%;
  translate: -50% -50%;
  display: grid;
  gap: 10px;
  width: min(30rem, 90%);
  padding: 20px 24px;
  border-radius: 16px;
  background: rgb(24 20 17 / 0.92);
  box-shadow: 0 10px 40px rgb(0 0 0 / 0.4);
  text-align: center;
  text-wrap: balance;
}

h2 {
  color: var(--ginger);
  font-family: var(--font-heading);
  font-size: 1.8rem;
}

h2, p {
  margin: 0;
}

footer {
  display: flex;
  justify-content: center;
  gap: 8px;
  margin-top: 6px;
}

/* In a small room the card keeps low, so that she can be seen on the wardrobe. */
@container (max-width: 48rem) {
  .notice {
    top: auto;
    bottom: 8px;
    translate: -50% 0;
    gap: 2px;
    width: min(21rem, 96%);
    padding: 8px 10px 10px;
    font-size: 0.75rem;
  }

  h2 {
    font-size: 1.2rem;
  }
}

/* The card waits while she strolls to her cushion. */
@media (prefers-reduced-motion: no-preference) {
  .finish {
    animation: rise 0.4s 0.4s backwards;
  }
}

@keyframes rise {
  from {
    opacity: 0;
    transform: translateY(1rem);
  }
}
