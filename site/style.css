@import "stet/look";

/* Buttons are ink, so that green, amber and red only ever mean a project's health. */
@palette { color: #17553a; gray: warm; buttons: ink }

:root {
  --radius: 10px;
  --font-heading: "Iowan Old Style", Charter, Georgia, "Liberation Serif", serif;
  --rind: #12301f;
  --green: #279a55;
  --amber: #eba312;
  --red: #e64553;
  --rosy: #e6455322;
}

/* Each color has a shape too, for people who can't tell them apart. */
[data-color=green] { --color: var(--green); --shape: circle(50%) }
[data-color=amber] { --color: var(--amber); --shape: polygon(50% 0, 100% 100%, 0 100%) }
[data-color=red] { --color: var(--red); --shape: inset(4% round 15%) }
[data-color=none] { --color: #8c867c66; --shape: inset(40% 10%) }

h1 { font-size: 2.1rem; letter-spacing: -0.015em }
h2 { font-family: var(--font-heading); font-size: 1.4rem }
main :is(h1, h2, p, .name, .archive a, td.wrap), dialog :is(h2, p) { overflow-wrap: anywhere }
main form { max-width: none }
.stats { display: grid; grid-template-columns: repeat(auto-fit, minmax(9rem, 1fr)); column-gap: 1.5rem; margin-bottom: 0.5rem }
.stats dd:first-of-type { font-family: var(--font-heading); font-size: 2rem }

.shell > header { --sidebar: var(--rind); --accent: #ffffff1f; --secondary: #ffffff14; --muted-foreground: #b9cdbf; background: var(--rind) }
.shell > header .brand { font-family: var(--font-heading); font-size: 1.1rem; line-height: 1.1 }

.signed-out { visibility: hidden }
.sign-in { width: 100%; max-width: 24rem; margin-inline: auto }
.sign-in-again { width: 26rem; border: 0; background: none; box-shadow: none }
.sign-in-again[open] { display: grid; gap: 1rem }
.sign-in-again > .row { order: -1 }
.sign-in-again::backdrop { background: var(--background) }
fieldset[name=code] { display: contents }
