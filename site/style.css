@import "stet/look";

/* The colors are those of the temple: saffron, marigold, kumkum, and the clay of its lamps. */
@palette { color: #b8430e; gray: warm }

:root {
  --marigold: #f59e0b;
  --kumkum: light-dark(#c1121f, #f4606c);
  --clay: light-dark(#9a3d12, #cf7440);
  --leaf: light-dark(#4d7c2a, #7fae54);
  --chosen: color-mix(in srgb, var(--primary) 8%, var(--card));
  --cream: light-dark(#fdf8ef, #191411);
  --font-heading: "Iowan Old Style", "Palatino Linotype", Palatino, Georgia, serif;
  --font-size: 16px;
  --radius: 0.65rem;
}

body { background: var(--cream) }

/* A garland of marigolds hangs under the top bar. */
.shell > header::after {
  content: "";
  position: absolute;
  inset: 100% 0 auto;
  height: 7px;
  background:
    radial-gradient(circle at 6px 0, var(--marigold) 5.5px, transparent 6px) 0 0 / 24px 7px,
    radial-gradient(circle at 18px 0, #e8690b 5.5px, transparent 6px) 0 0 / 24px 7px;
}
.waiting-count { min-width: 1.3rem; padding: 0 0.35rem; border-radius: 1rem; background: var(--primary); color: var(--primary-foreground); font-size: 0.75rem; line-height: 1.3rem; text-align: center }
@media (width < 48rem) {
  .shell nav a { position: relative }
  .waiting-count { position: absolute; inset-block-start: 0.1rem; inset-inline-start: calc(50% + 0.5rem); scale: 0.85 }
}
.brand { font-family: var(--font-heading); font-size: 1.15rem }
.me { height: auto; padding: 0.15rem 0.4rem }
.person { display: inline-flex; align-items: center; gap: 0.55rem; min-width: 0; max-width: 100% }
.person .name { overflow: hidden; text-overflow: ellipsis }
.person .avatar, .me .avatar { width: 1.9rem; height: 1.9rem; font-size: 0.7rem }
.message { max-width: 42rem; white-space: pre-wrap; overflow-wrap: anywhere; line-height: 1.55 }
.columns.top { align-items: start }
.empty.card { padding-block: 3rem }
h1 { overflow-wrap: anywhere }
.remark { padding: 0.7rem 0.9rem; border-radius: var(--radius); background: var(--muted) }
.remark > small { display: block; font-weight: 600; color: var(--muted-foreground) }
.remark > p { margin: 0 }
.slim { max-width: 30rem }

.clock-reminder { max-width: none; margin-bottom: 1.5rem }
.refusal { display: grid; justify-items: center; gap: 1.5rem; max-width: 36rem; margin: 4rem auto; padding-inline: 1rem; text-align: center }
.refusal h1 { margin: 0; font-size: 1.6rem }

.welcome { display: flex; flex-wrap: wrap; place-content: center; align-items: center; gap: 2rem 5rem; min-height: 100dvh; padding: 1.5rem }
.welcome > :first-child { display: grid; gap: 1rem; max-width: 26rem }
.welcome > :first-child > * { margin: 0 }
.welcome h1 { font-size: 2.4rem; line-height: 1.1 }
.welcome h1 + p { font-size: 1.1rem; color: var(--muted-foreground) }

.sign-in { width: 100%; max-width: 24rem }
.signed-out { visibility: hidden }
.sign-in-again { width: 26rem; border: 0; background: none; box-shadow: none }
.sign-in-again[open] { display: grid; gap: 1rem }
.sign-in-again > .row { order: -1 }
.sign-in-again::backdrop { background: var(--background) }
fieldset[name=code] { display: contents }
