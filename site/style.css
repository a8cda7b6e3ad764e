@import "stet/look";

@palette { color: #0b6b66; gray: warm }

:root {
  --radius: 10px;
  --font-size: 15px;
  --font-heading: "Iowan Old Style", "Palatino Linotype", Georgia, serif;
  --paper: light-dark(#f7f2e8, #161412);
  --night: #1d2142;
  --booked: light-dark(#3b3591, #6259d6);
  --gold: #f4b63f;
  --magenta: light-dark(#b81f5c, #ff7eae);
  --no-power: light-dark(#e9e5de, #0c0b0a);
  --hatching: repeating-linear-gradient(135deg, light-dark(#d5cdbd, #4a443c) 0 1px, var(--card) 1px 6px);
}

body { background: var(--paper) }
p, dl, ul, ol, figure { margin: 0 }

/* The stripes under the title are those of an aguayo, the Andean carrying cloth. */
.masthead {
  color: white;
  background: var(--night);

  &::after {
    content: "";
    display: block;
    height: 10px;
    background: repeating-linear-gradient(90deg,
      #c2255c 0 44px, #f4b63f 44px 50px, #ee6c2b 50px 62px, #fff4dc 62px 65px, #12998f 65px 97px,
      #fff4dc 97px 100px, #6a3fa0 100px 112px, #f4b63f 112px 118px);
  }

  h1 { display: flex; gap: 0.6rem; align-items: center; font-size: clamp(1.25rem, 4vw, 1.8rem) }
  h1 svg { color: var(--gold) }
  p { color: #c9cbe6 }
}

.masthead-row, main { max-width: 74rem; margin-inline: auto; padding: 1.25rem clamp(0.75rem, 3vw, 1.5rem) }
main { display: grid; grid-template-columns: minmax(0, 1fr); gap: 1.25rem; padding-bottom: 4rem }

.masthead-row, .screen-head, .banner {
  display: flex;
  flex-wrap: wrap;
  gap: 0.75rem 1.5rem;
  align-items: center;
  justify-content: space-between;
}

h2 { font-family: var(--font-heading); font-size: 1.55rem }
h3 { font-size: 1.12rem }

.banner { padding: 0.5rem 0.6rem 0.5rem 1rem; border-radius: var(--radius); background: light-dark(#fbe7b8, #3a2e12) }

.panel {
  display: grid;
  grid-template-columns: minmax(0, 1fr);
  gap: 0.8rem;
  align-content: start;
  padding: clamp(0.75rem, 2.5vw, 1.25rem);
  border: 1px solid var(--border);
  border-radius: calc(var(--radius) + 4px);
  background: var(--card);

  > p { color: var(--muted-foreground) }
}

.with-aside { display: grid; grid-template-columns: minmax(0, 1fr); gap: 1.25rem; align-items: start }
@media (min-width: 58rem) { .with-aside { grid-template-columns: minmax(0, 1fr) 22rem } }

.facts {
  display: grid;
  grid-template-columns: 1fr auto;
  gap: 0.4rem 1rem;
  align-items: baseline;

  dt { color: var(--muted-foreground); font-weight: normal }
  dd { margin: 0; font-weight: 600; text-align: end }
}

/* The grid of hours and the plan's timeline share these shades and their legend. */
.measure-speed {
  [data-shade="0"] { background: light-dark(#e3f1e4, #1d2f2c) }
  [data-shade="1"] { background: light-dark(#b7e0cd, #1d4741) }
  [data-shade="2"] { background: light-dark(#7cc7b4, #1a625a) }
  [data-shade="3"] { background: light-dark(#1f8379, #45b3a2); color: light-dark(white, black) }
  [data-shade="4"] { background: light-dark(#0b5c5c, #86dfc8); color: light-dark(white, black) }
}

.measure-drops {
  [data-shade="0"] { background: light-dark(#fdf1d6, #332b1b) }
  [data-shade="1"] { background: light-dark(#fbd79a, #59401a) }
  [data-shade="2"] { background: light-dark(#f4a56e, #854322) }
  [data-shade="3"] { background: light-dark(#c9444a, #e8766c); color: light-dark(white, black) }
  [data-shade="4"] { background: light-dark(#8f1d4b, #ff9db8); color: light-dark(white, black) }
}

.unknown { background: var(--hatching); color: var(--muted-foreground) }
.unpowered { background: var(--no-power) }
.thin { outline: 2px dotted var(--muted-foreground); outline-offset: -2px }

.legend {
  display: flex;
  flex-wrap: wrap;
  gap: 0.4rem 1.2rem;
  padding: 0;
  color: var(--muted-foreground);
  font-size: 0.82rem;

  li { display: flex; gap: 0.4rem; align-items: center; margin: 0 }
  i { display: block; width: 1rem; height: 1rem; border-radius: 3px }
  .ramp { display: flex; gap: 1px }
}

.screen { display: grid; grid-template-columns: minmax(0, 1fr); gap: 1.25rem; padding: 0 }

button.gold { color: var(--night); background: var(--gold); font-weight: 600 }
button.gold:hover { background: #ffcb66 }
.masthead button:not(.gold), .running button:not(.gold) {
  color: white;
  background: rgb(255 255 255 / 14%);

  &:hover { background: rgb(255 255 255 / 24%) }
}

.banner button { background: var(--card) }

.fields { display: grid; grid-template-columns: repeat(2, minmax(0, 1fr)); gap: 0.8rem; align-items: start }
.wide-choice { display: flex; width: 100%; > button { flex: 1 } }

/* Each row has a title over its details, and then its badges and buttons. */
.rows {
  padding: 0;

  > li { display: flex; flex-wrap: wrap; gap: 0.5rem 0.9rem; align-items: center; margin: 0 }
  > li + li { margin-top: 0.7rem; padding-top: 0.7rem; border-top: 1px solid var(--border) }
  > li > div { display: grid; flex: 1 1 13rem; min-width: 0; overflow-wrap: anywhere }
  small { color: var(--muted-foreground) }
}

@media screen { .printed { display: none } }

@media print {
  body { background: none; print-color-adjust: exact }
  .masthead, [role="tablist"], button:not(.square) { display: none }
  .rows > li { break-inside: avoid }
}
