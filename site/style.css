@import "stet/look";

html, body { margin: 0; height: 100%; overflow: hidden; background: #07090e; }
canvas { position: fixed; inset: 0; width: 100%; height: 100%; touch-action: none; cursor: grab; }
canvas:active { cursor: grabbing; }
.apology { position: fixed; inset: 45% 1rem auto; text-align: center; color: #ffa524; }
.sound { position: fixed; right: 0.4rem; bottom: 0.4rem; border: 2px solid #8a6230; border-radius: 50%; color: #ffbf5e; background: #14171d; }
