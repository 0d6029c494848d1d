.until-shown { position: relative }
fieldset { display: block; min-width: 0; margin: 0; padding: 0; border: 0 }

/* The delays keep a quick reply from making the screen flicker. */
fieldset:disabled { opacity: .5; filter: grayscale(1); transition: opacity .1s .1s, filter .1s .1s }
@keyframes appear { from { opacity: 0 } }

/* This lies over the top, so that no room moves under a finger as it comes and goes. */
.waiting { position: absolute; inset: -2px -2px auto; z-index: 1; display: flex; align-items: center; justify-content: space-between; gap: 1rem; min-height: 4rem; padding-inline: 1rem; border: 1px solid var(--border); border-radius: var(--radius); background: var(--card); animation: appear .1s .1s backwards }
