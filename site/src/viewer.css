.scroller { overflow: auto hidden; scrollbar-color: var(--chalk) transparent; scrollbar-width: thin; }

/* Once it's zoomed in, a drag pans the picture. */
.zoomed { overflow: hidden; }

.scroll-hint {
  position: absolute;
  bottom: 1rem;
  left: 1rem;
  display: flex;
  align-items: center;
  gap: 0.4rem;
  margin: 0;
  color: white;
  font-size: 0.82rem;
  font-weight: 600;
  pointer-events: none;
}
