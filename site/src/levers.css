.levers {
  display: flex;
  flex-wrap: wrap;
  align-items: end;
  gap: 0.25rem 1.25rem;
  padding: 0.25rem 1rem;
  color: var(--chalk);
  font-size: 0.82rem;
}

fieldset { display: flex; flex-direction: row; gap: 2px; margin: 0; padding: 0; border: 0; }
legend { margin-bottom: 0.2rem; padding: 0; color: inherit; font-size: inherit; font-weight: 500; }

label {
  position: relative;
  display: grid;
  grid-template-columns: 1fr;
  place-content: center;
  place-items: center;
  min-width: 3.1rem;
  height: 2.5rem;
  margin: 0;
  border-radius: 6px;
  background: rgb(255 255 255 / 0.12);
  color: white;
  font-weight: 700;
}
input { position: absolute; inset: 0; width: 100%; height: 100%; margin: 0; opacity: 0; cursor: pointer; }
label:hover { background: rgb(255 255 255 / 0.2); }
label:has(:checked) { background: white; color: var(--stage); }
label:has(:focus-visible) { outline: 2px solid white; outline-offset: 2px; }

/* It keeps its room while it's empty, so that the levers don't move from under the pointer. */
p { flex: 1 0 15rem; min-height: 1.5rem; margin: 0; }
