.verdicts {
  display: grid;
  grid-template-columns: repeat(3, 1fr);
  gap: 0.375rem;
  padding: 0;
  list-style: none;
}

.verdicts li {
  display: grid;
  justify-items: center;
  padding: 0.5rem 0;
  border-radius: var(--radius);
  background: var(--paper);
}

.verdicts strong { display: flex; align-items: center; gap: 0.25rem; font-size: 1.375rem }
.verdicts small { font-size: 0.72rem }

.tags { display: flex; flex-wrap: wrap; gap: 0.25rem; max-height: 9rem; overflow-y: auto }

.tag {
  padding: 0.125rem 0.5rem;
  border-radius: 1rem;
  background: light-dark(#fbe6e2, #4a201c);
  color: light-dark(#9c211c, #ffb8b0);
  font-size: 0.8125rem;
  font-weight: 600;
}
