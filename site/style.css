@import "stet/look";

@palette { color: #e0a84e; gray: warm }

:root {
  --font-heading: "Iowan Old Style", "Palatino Linotype", Palatino, Georgia, serif;
  --cream: #f4e6cc;
}

html, body { margin: 0; height: 100%; overflow: hidden; background: #120d0b; }
canvas { position: fixed; inset: 0; width: 100%; height: 100%; touch-action: none; }

main > header {
  position: fixed;
  inset: 0 0 auto;
  display: flex;
  align-items: center;
  gap: 1rem;
  min-height: 6vh;
  padding: 0 1rem;
  color: var(--cream);
  pointer-events: none;
}

h1 { margin: 0; font-size: 1.35rem; font-style: italic; font-weight: 500; white-space: nowrap; }

.no-gpu { position: fixed; inset: 45% auto auto 50%; translate: -50%; }
