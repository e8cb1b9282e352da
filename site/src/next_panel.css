hgroup { flex: 1 1 10rem }
.hint { margin: 0; font-size: .8125rem }

.suggestions { display: grid; gap: .25rem; max-width: none; margin: 0; padding: 0; list-style: none }
.suggestions li { margin: 0 }
.suggestions button {
  display: flex;
  justify-content: space-between;
  width: 100%;
  padding: .25rem .5rem;
  border: 1px solid var(--border);
  border-radius: .4rem;
}
.suggestions button:hover { border-color: var(--input) }
.suggestions strong { color: var(--success) }
