.choices { display: grid; grid-template-columns: auto auto; gap: 0.4rem; }
