.dot {
  flex: none;
  display: inline-block;
  width: 0.625rem;
  height: 0.625rem;
  border-radius: 3px;
  background: var(--tape);
  box-shadow: inset 0 0 0 1px #0002;
  print-color-adjust: exact;
}
