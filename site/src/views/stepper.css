.stepper {
  display: inline-flex;
  flex: none;
  align-items: center;
  border: 1px solid var(--border);
  border-radius: 2rem;
  background: var(--paper);
  color: var(--muted-foreground);
}

button { border-radius: 50% }

input {
  width: 1.8rem;
  padding: 0;
  border: 0;
  background: none;
  box-shadow: none;
  color: var(--foreground);
  font-weight: 600;
  text-align: center;
}

@media (max-width: 600px) {
  button { width: 2.1rem; min-width: 0 }
  .stepper > :global(svg) { display: none }
}
