figure { --wall: light-dark(#6f655c, #857a70); margin: 0 }
figure.hot { --wall: var(--primary) }

.roof {
  height: 1.9rem;
  background: var(--wall);
  clip-path: polygon(0 100%, 50% 12%, 70% 47%, 70% 0, 77% 0, 77% 60%, 100% 100%);
}

.walls {
  display: flex;
  flex-wrap: wrap-reverse;
  height: 7.25rem;
  margin: -1px 0.5rem 0;
  padding: 4px;
  border: 3px solid var(--wall);
  border-top: 0;
  background: var(--muted);
  print-color-adjust: exact;
}

.hot .walls {
  background: linear-gradient(var(--muted), color-mix(in srgb, #f80 22%, var(--muted)));
}

.bundle, .space { display: grid; padding: 2px }
.crowded .bundle, .crowded .space { padding: 0.5px }
.bundle::before, .space::before { content: ""; border-radius: 2px }
.space::before { border: 1px dashed var(--input); opacity: 0.55 }

/* The stripes are the boards, and the sticks that let air between them. */
.bundle::before {
  --shadow: color-mix(in srgb, var(--wood) 65%, black);
  background: repeating-linear-gradient(var(--wood) 0 4px, var(--shadow) 4px 5px);
}

figcaption {
  margin-top: 0.4rem;
  color: var(--muted-foreground);
  font-size: 0.85em;
  text-align: center;
}
