.book-dialog { width: 34rem; }
.merge { margin-inline-end: auto; }

.beside-cover {
  display: grid;
  grid-template-columns: minmax(0, 1fr) 30%;
  align-items: center;
  gap: 1.25rem;
}

.emblems { display: grid; grid-template-columns: repeat(auto-fill, minmax(2.2rem, 1fr)); }

.emblems label {
  position: relative;
  display: grid;
  grid-template-columns: 1fr;
  place-content: center;
  justify-items: center;
  height: 2.2rem;
  border-radius: 0.4rem;
}

.emblems label:hover { background: var(--secondary); }
.emblems label:has(:checked) { background: var(--primary); color: var(--primary-foreground); }
.emblems label:has(:focus-visible) { outline: 2px solid var(--ring); outline-offset: 1px; }

.emblems input {
  position: absolute;
  inset: 0;
  width: 100%;
  height: 100%;
  margin: 0;
  opacity: 0;
  cursor: pointer;
}
