.changeovers {
  display: grid;
  grid-template-columns: repeat(auto-fill, minmax(min(26rem, 100%), 1fr));
  gap: 1rem;
  margin: 0;
  padding: 0;
  list-style: none;
}
li {
  position: relative;
  display: grid;
  align-content: start;
  gap: .3rem;
  margin: 0;
  overflow-wrap: anywhere;
}
li:hover { border-color: var(--primary) }
li > *, li h2 { margin: 0 }

/* The link covers its card. */
li a { color: inherit; font-size: 1.15rem; text-decoration: none }
li a::after { content: ""; position: absolute; inset: 0 }

li > .eyebrow { margin-top: 1rem }
.when { font-size: 1.7rem; font-weight: 700; letter-spacing: -.02em }
li > progress { width: 100%; margin-top: .5rem }
