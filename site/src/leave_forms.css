.leave-dialog form { margin-bottom: 0 }
.both-days { display: grid; gap: 1.25rem; align-items: start }
.warning-room { display: flex; flex-direction: column; min-height: 0 }

/* A warning may come during a press, so it mustn't move the form. The dialog hangs from a fixed
   top, and the warning has the room that's left under the buttons. */
@media screen {
  .leave-dialog[open] {
    --top: max(1rem, (100dvh - 34rem) / 2);
    display: flex;
    flex-direction: column;
    margin-top: var(--top);
    max-height: calc(100dvh - var(--top) - 1rem);
  }
}

/* Here the dialog itself may have to scroll, so the room is kept even while it's empty. */
@media screen and (height < 34rem) {
  .leave-dialog[open] { height: 100dvh }
  .warning-room { flex: 1 1 0; min-height: 4rem }
  .both-days { grid-template-columns: repeat(auto-fit, minmax(10rem, 1fr)) }
}
