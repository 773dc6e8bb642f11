.court { container-type: inline-size; padding: 0.8rem; background: var(--surround); color: white }
.called-off { filter: grayscale(1); opacity: 0.6 }

.lines {
  position: relative;
  display: grid;
  grid-template-columns: 1fr 1fr;
  height: clamp(7.5rem, 34cqw, 12rem);
  border: 2px solid white;
  font-size: clamp(0.875rem, 3.6cqw, 1.25rem);
}

/* The net. */
.lines::after { content: ""; position: absolute; inset: -0.5rem calc(50% - 2px); border-radius: 2px; background: #0b1c36 }

.half { display: grid; grid-template: 1fr 1fr / minmax(0, 1fr) 30%; min-width: 0; min-height: 0 }
.half + .half { grid-template-columns: 30% minmax(0, 1fr) }

.box { display: grid; place-items: center; min-height: 0; padding: 0.2rem; background: var(--court) }
.box + .box { border-top: 2px solid white }

.kitchen { display: grid; grid-area: 1 / 2 / 3; place-items: center; border-left: 2px solid white; background: var(--kitchen) }
.half + .half .kitchen { grid-column: 1; border-left: 0; border-right: 2px solid white }

.seat {
  display: -webkit-box;
  overflow: hidden;
  padding-inline: 0.4em;
  border-radius: 0.5em;
  font-weight: 600;
  line-height: 1.4;
  text-align: center;
  overflow-wrap: anywhere;
  -webkit-box-orient: vertical;
  -webkit-line-clamp: 2;
}

.points {
  display: grid;
  place-items: center;
  width: 1.8em;
  height: 1.8em;
  border-radius: 50%;
  background: var(--navy);
  font-size: 1.2em;
  font-weight: 800;
}

.me { background: white; color: var(--navy); font-weight: 800 }
.won { background: var(--ball); color: var(--navy) }
