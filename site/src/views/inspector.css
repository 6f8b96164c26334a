.inspector {
  display: flex;
  align-items: center;
  gap: 0.75rem;
  height: 2.1rem;
  padding: 0 1rem;
  overflow: hidden;
  font-size: 0.9rem;
  line-height: 1.1;
  color: var(--muted-foreground);
  background: var(--panel);
  border-top: 1px solid var(--line);
}

code {
  flex: none;
  width: 8ch;
  padding: 0;
  font-family: var(--mono);
  white-space: nowrap;
  color: var(--foreground);
  background: none;
}

.flaw { color: var(--flaw); }
.previewing { color: var(--good); }
