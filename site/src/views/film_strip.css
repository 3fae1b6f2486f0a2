.film-strip {
  --sprockets: repeating-linear-gradient(90deg, transparent 0 6px, #3a3e46 0 12px);
  display: flex;
  gap: 3px;
  margin: 0;
  padding: 12px 4px;
  border-radius: 4px;
  background: var(--sprockets) 0 4px / 100% 4px no-repeat, var(--sprockets) 0 calc(100% - 4px) / 100% 4px no-repeat #000;
  font: 0.75rem var(--mono);
}

li {
  display: grid;
  flex: 1;
  place-content: center;
  height: 2.2rem;
  margin: 0;
  border-radius: 2px;
  background: #22252b;
  color: var(--muted-foreground);
  text-align: center;
}

.middle { background: var(--side); color: #000; font-weight: 700 }
.gap { background: none; color: var(--bad); font-size: 0.7rem }
