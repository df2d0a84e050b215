.portrait {
  grid-row: span 2;
  width: var(--portrait-size, 2.4rem);
  border-radius: 50%;
  background: var(--portrait-ground, #8a6389);
}
