.share {
  width: min(32rem, 94vw);
}

p {
  margin-block: 10px;
}

textarea {
  width: 100%;
  max-height: 6rem;
  font-family: monospace;
  font-size: 0.75rem;
  word-break: break-all;
}

#copied {
  color: var(--static);
}
