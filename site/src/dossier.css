.sheet {
  display: grid;
  align-content: start;
  gap: 12px;
  padding: 18px;
  background: radial-gradient(ellipse at 30% 20%, var(--paper) 40%, #e8dab8);
  box-shadow: 0 2px 10px rgb(0 0 0 / 0.6);
  color: var(--ink);
  font-size: 0.95rem;
  line-height: 1.3;
}

.sheet :is(p, h2, h3, h4, blockquote, ol, li) {
  margin: 0;
}

hgroup p {
  color: var(--faded-ink);
  font: 700 0.75rem var(--typewriter);
  letter-spacing: 0.12em;
  text-transform: uppercase;
}

h2 {
  font-size: 1.55rem;
  line-height: 1.15;
}

blockquote {
  padding: 0 0 0 10px;
  border-left: 3px double var(--faded-ink);
  color: inherit;
  font: 0.82rem/1.3 var(--typewriter);
}

h3 {
  padding-top: 8px;
  border-top: 1px solid var(--rule);
  color: var(--red-ink);
  font-size: 1rem;
}

/* The route is drawn like a line diagram, with a ring for each station. */
.route {
  padding: 0;
  list-style: none;
  background: linear-gradient(var(--ink) 0 0) 5px 50% / 3px calc(100% - 20px) no-repeat;
}

.route li {
  position: relative;
  padding-left: 22px;
}

.route li::before {
  content: "";
  position: absolute;
  top: 3px;
  left: 0;
  width: 13px;
  height: 13px;
  border: 3px solid var(--ink);
  border-radius: 50%;
  background: var(--ink);
}

.terminus,
h4 {
  font-size: 0.95rem;
  font-weight: 700;
}

.connection {
  display: grid;
  grid-template-columns: 1fr 1fr;
  gap: 3px 6px;
  padding-block: 8px;
  outline: none;
}

.route .connection::before {
  top: 16px;
  background: var(--paper);
}

.connection header,
.answer {
  grid-column: 1 / -1;
}

.connection header {
  display: flex;
  align-items: center;
  justify-content: space-between;
  min-height: 28px;
}

.connection header button:disabled {
  background: rgb(102 88 68 / 0.16);
}

.blank {
  display: grid;
  align-content: start;
  justify-content: start;
  gap: 0;
  height: auto;
  padding: 4px 8px;
  border: 1px dashed var(--faded-ink);
  background: rgb(255 255 255 / 0.3);
  box-shadow: none;
  color: var(--ink);
  font-weight: 400;
  text-align: left;
  white-space: normal;
  opacity: 1;
}

.blank:hover:enabled {
  background: rgb(255 255 255 / 0.7);
}

.blank[aria-pressed="true"]:enabled {
  border: 1px solid var(--red-ink);
  background: #ffec9e;
}

.blank:disabled {
  border-color: var(--rule);
  background: none;
}

.blank small {
  color: inherit;
  font-size: 0.82rem;
}

.blank span {
  height: 1.5rem;
  color: var(--faded-ink);
  font-style: italic;
  line-height: 1.5rem;
}

.blank b {
  color: var(--red-ink);
  font-size: 1.3rem;
}

.blank .altered {
  justify-self: start;
  padding-inline: 5px;
  background: #ddcdee;
  font-style: italic;
}

.reply {
  font: 0.82rem/1.25 var(--typewriter);
}

.stamp {
  padding: 1px 7px;
  border: 2px solid;
  border-radius: 3px;
  color: var(--red-ink);
  font: 700 0.85rem var(--typewriter);
  text-transform: uppercase;
  rotate: -4deg;
  animation: stamp 0.25s ease-in;
}

.stamp.holds {
  color: #2b6043;
}

@keyframes stamp {
  from {
    scale: 2.5;
    opacity: 0;
  }
}
