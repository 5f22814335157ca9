/* A diff is usually red and green. Orange and blue stay apart for far more people. */
.changes {
  --destructive: light-dark(#8a4a00, #f5b25c);
  --destructive-text: var(--destructive);
  --destructive-soft: light-dark(#fff3dd, #33260f);
  --success: light-dark(#1450b8, #8ab8ff);
  --success-text: var(--success);
  --success-soft: light-dark(#e8f0ff, #15253f);
}
