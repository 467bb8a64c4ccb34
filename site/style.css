@import "stet/look";

html, body { margin: 0; height: 100%; overflow: hidden; background: #07090e; }
canvas { position: fixed; inset: 0; width: 100%; height: 100%; touch-action: none; }
.apology { position: fixed; inset: 45% 1rem auto; text-align: center; color: #ffa524; }
