.verdict h2 {
  justify-content: start;
  align-items: center;
  gap: 0.55rem;
  font-size: 1.15rem;
  letter-spacing: 0;
  text-transform: none;
  color: var(--color-flaw);
}

.verdict.fits h2 { color: var(--good); }

.slot-meter p {
  display: flex;
  justify-content: space-between;
  margin-bottom: 0.35rem;
  font-family: var(--mono);
}

.slot-meter .for-slot { color: var(--flaw); }

.bar { display: flex; height: 10px; background: var(--well); outline: 1px solid var(--line); }
.bar div { transition: width 0.2s; }
.used { background: #8f88b8; }
.fits .used { background: var(--good); }
.over { background: var(--slot-flaw); }

.reasons { display: grid; gap: 0.3rem; margin: 0; padding: 0; list-style: none; }
.reasons:empty { display: none; }
.reasons li { display: flex; align-items: baseline; gap: 0.55rem; margin: 0; }

.reasons li::before {
  content: "";
  flex: none;
  width: 0.75em;
  height: 0.75em;
  border: 2px solid var(--flaw);
}
