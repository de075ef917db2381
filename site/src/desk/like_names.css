ul { display: grid; gap: 0.5rem; margin: 0; padding: 0; list-style: none; }
li button { width: 100%; height: auto; padding-block: 0.5rem; white-space: normal; }
p, li button { overflow-wrap: anywhere; }
