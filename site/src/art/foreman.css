.foreman {
  flex: none;
  overflow: hidden;
  border: 2px solid var(--ink);
  border-radius: 50%;
  background: #fff4c2;
}
