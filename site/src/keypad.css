.keypad { position: fixed; bottom: 0; display: grid; place-content: center }

/* The gaps are the buttons' own clear borders, so a thumb can't fall between two. */
.keypad button {
  display: grid;
  place-content: center;
  min-width: 0;
  min-height: 0;
  padding: 0;
  border: 2px solid transparent;
  border-radius: 0.7rem;
  background: var(--secondary) padding-box;
  font-size: 1.25rem;
  outline-offset: -2px;
  touch-action: manipulation;
  user-select: none;
}

@media (hover: hover) { .keypad button:hover { background-color: var(--border) } }
