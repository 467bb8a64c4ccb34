@import "stet/look";

html, body { margin: 0; height: 100%; overflow: hidden; background: #07090e; }
canvas { position: fixed; inset: 0; width: 100%; height: 100%; touch-action: none; cursor: grab; }
canvas:active { cursor: grabbing; }
.apology { position: fixed; inset: 45% 1rem auto; text-align: center; color: #ffa524; }

/* It has to fit within framing.stet's button_room, so its size doesn't follow the reader's font. */
.sound.icon { --side: 32px; width: var(--side); height: var(--side); min-width: 0; min-height: 0; padding: 0; font-size: 16px; }
@media (pointer: coarse) { .sound.icon { --side: 44px; } }
.sound { position: fixed; right: 6px; bottom: 6px; border: 2px solid #8a6230; border-radius: 50%; color: #ffbf5e; background: #14171d; }
