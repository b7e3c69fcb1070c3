/* A sign is the same colour by day and by night, so none of these follows the theme. */
.paint-yellow { --ground: #f9c823; --lead: #b3160f; --ink: #1f1a14; --shade: #fff3c2 }
.paint-blue { --ground: #14479c; --lead: #ffffff; --ink: #ffe27a; --shade: #081f4a }
.paint-red { --ground: #b91f18; --lead: #ffffff; --ink: #ffe9a3; --shade: #4f0906 }
.paint-green { --ground: #0c6238; --lead: #ffd92e; --ink: #ffffff; --shade: #04291a }
.paint-white { --ground: #fbf6e9; --lead: #14479c; --ink: #b3160f; --shade: #ecd08a }
.paint-black { --ground: #1b1815; --lead: #f5bd32; --ink: #fbf6e9; --shade: #7c1610 }

.board {
  container-type: inline-size;
  display: grid;
  width: 100%;
  border-radius: 6px;
  background: repeating-linear-gradient(178deg, #fff0 0 9px, #ffffff0a 11px 14px, #00000006 17px 19px), var(--ground);
  box-shadow: 0 0 0 1px #0002, 0 6px 14px -8px #0008;
  print-color-adjust: exact;
}

.face {
  display: grid;
  align-content: center;
  gap: 1.2cqw;
  min-height: 42cqw;
  margin: 2cqw;
  padding: 3cqw 1cqw;
  border: 0.7cqw solid var(--lead);
  border-radius: 1.5cqw;
}

p {
  min-height: 1.2em;
  margin: 0;
  color: var(--ink);
  font-family: var(--font-sign);
  font-weight: 800;
  line-height: 1.2;
  text-align: center;
  word-spacing: 0.12em;
  overflow-wrap: anywhere;
}

p:first-child { color: var(--lead); text-shadow: 0.05em 0.06em 0 var(--shade) }

/* A patch is boxed, and a repainted line is marked out with dashes, as with chalk. */
mark, .repainted { border-radius: 0.1em; background: color-mix(in srgb, var(--ground) 84%, white) }
mark { color: inherit; box-shadow: 0 0 0 0.05em var(--ground), 0 0 0 calc(0.05em + 2px) currentColor }
.repainted { outline: 2px dashed; outline-offset: -2px }

/* A gap is dotted round, and takes its width from the dropped word, which isn't drawn. */
.gap { display: inline-block; border-radius: 0.1em; outline: 2px dotted; outline-offset: -2px }
.gap::before { content: attr(data-word); visibility: hidden }

figure { display: grid; gap: 0.4rem; margin: 0 }
figcaption { margin: 0; color: var(--muted-foreground); font-size: 0.8rem; font-weight: 700; letter-spacing: 0.08em; text-transform: uppercase }
