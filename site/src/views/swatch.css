.swatch {
  flex: none;
  width: 1.5rem;
  min-width: 0;
  height: 1.5rem;
  min-height: 0;
  border-radius: 2px;
  box-shadow: inset 0 0 0 1px #ffffff1f;
}
