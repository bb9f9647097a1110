figure { display: grid; gap: 0.6rem; margin: 0 }

.months { display: flex; gap: clamp(2px, 1vw, 0.9rem); margin: 0; padding: 0.3rem 3px 0; list-style: none; overflow-x: auto }
.months li { flex: 1 0 1.5rem; max-width: 6rem; margin: 0; text-align: center; color: var(--muted-foreground) }

.column { position: relative; display: flex; flex-direction: column-reverse; height: 8.5rem }
.column i { flex: none; background: var(--fate); transition: height 0.25s }
.column i[data-fate="other_work"], .column i[data-fate="outside_period"] { opacity: 0.5 }
.column b { position: absolute; inset-inline: -3px; border-block-start: 2px solid var(--foreground); transition: bottom 0.25s }

.column i[data-fate="claimed_twice"] {
  background: repeating-linear-gradient(135deg, var(--fate) 0 4px, color-mix(in srgb, var(--fate) 45%, transparent) 4px 7px);
}

.worked::before {
  content: "";
  display: inline-block;
  width: 1em;
  margin-inline-end: 0.5em;
  border-block-start: 2px solid var(--foreground);
  vertical-align: middle;
}
