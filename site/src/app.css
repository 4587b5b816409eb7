.welcome {
  display: grid;
  grid-template-columns: repeat(auto-fit, minmax(min(24rem, 100%), 1fr));
  align-items: center;
  gap: 1.5rem;
  min-height: 100dvh;
  padding: 1rem;
}
.pitch {
  display: grid;
  align-content: center;
  align-self: stretch;
  gap: 1rem;
  padding: clamp(1.5rem, 6vw, 5rem);
  border-radius: calc(var(--radius) * 2);
  background: #14213d;
  color: #9cc0ff;
  font-size: 1.15rem;
}
.pitch :global(svg) { width: 2.5rem; height: 2.5rem }
.pitch p { margin: 0 }
.name {
  color: #fff;
  font-size: clamp(2rem, 4.5vw, 3.6rem);
  font-weight: 700;
  letter-spacing: -.02em;
  line-height: 1.05;
}
