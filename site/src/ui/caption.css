/* There's room for two lines, so that a longer caption moves nothing in the middle of a drag. */
.caption {
  display: grid;
  place-content: center;
  min-height: 2lh;
  color: var(--muted-foreground);
  text-align: center;
  text-wrap: balance;
}

.refusal { color: var(--fault) }
