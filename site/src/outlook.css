/* The panel is dark in both themes, so that its color can be read from across a room. */
.outlook {
  --ground: #14213d;
  --accent: #9cc0ff;
  display: grid;
  grid-template-columns: repeat(auto-fit, minmax(min(20rem, 100%), 1fr));
  overflow: hidden;
  border-radius: calc(var(--radius) * 1.6);
  background: var(--ground);
  color: #ffffffd9;
  transition: background-color .6s;
  print-color-adjust: exact;
}
.outlook[data-tone=close] { --ground: #6e3c00; --accent: #ffd684 }
.outlook[data-tone=late] { --ground: #7d1620; --accent: #ffc2c2 }
.outlook[data-tone=retreat] { --ground: #42227a; --accent: #dac6ff }
.outlook[data-tone=good] { --ground: #0d4a34; --accent: #9fecc8 }

.outlook > div {
  display: grid;
  align-content: start;
  gap: .3rem;
  margin: 0;
  padding: clamp(1.1rem, 2.5vw, 1.75rem);
}
.outlook > div + div { background: #ffffff12 }

h2, p, p:last-child { margin: 0 }
h2 {
  color: var(--accent);
  font-size: .78rem;
  font-weight: 650;
  letter-spacing: .08em;
  text-transform: uppercase;
}
b, .figure, .verdict { color: #fff }
.figure {
  font-size: clamp(2.2rem, 5vw, 3.4rem);
  font-weight: 700;
  letter-spacing: -.02em;
  line-height: 1.1;
}
.countdown {
  margin-bottom: .4rem;
  color: var(--accent);
  font-size: 1.4rem;
  font-weight: 600;
  font-variant-numeric: tabular-nums;
}
.verdict {
  margin-block: .2rem .5rem;
  font-size: 1.25rem;
  font-weight: 600;
  line-height: 1.25;
  overflow-wrap: anywhere;
}
