.portrait {
  flex: none;
  width: var(--portrait, 3rem);
  height: var(--portrait, 3rem);
  border: 1px solid var(--ink);
  border-radius: 50%;
}
