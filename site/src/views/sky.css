/* The sky's `color` is that of its horizon. */
.sky {
  position: absolute;
  inset: 0 0 var(--ground) 0;
  overflow: hidden;
  background-image: linear-gradient(transparent 5%, currentcolor);
  transition: background-color 0.5s linear, color 0.5s linear;
}

.stars, .rain { position: absolute; inset: 0 }

.stars {
  background:
    radial-gradient(1px 1px at 20px 14px, #fff, transparent) 0 0 / 137px 61px,
    radial-gradient(1px 1px at 70px 33px, #fffc, transparent) 0 0 / 191px 47px,
    radial-gradient(1.5px 1.5px at 150px 22px, #fff, transparent) 0 0 / 263px 83px;
}

.sun {
  position: absolute;
  width: 30px;
  height: 30px;
  margin: -12px -15px;
  border-radius: 50%;
  background: #fff8e1;
  box-shadow: 0 0 16px 8px #ffe9a8cc, 0 0 70px 34px #ffcf7066;
  transition: left 0.5s linear, top 0.5s linear, opacity 0.5s linear;
}

svg { position: absolute; bottom: -1px; width: 100%; height: 70px; overflow: visible }
.mesas { fill: #2a1c2e; opacity: 0.38; transform: translateY(21px) scaleY(0.7) }
.near { fill: #1b1720 }
.lamp { fill: #ffd27a }
.lost .lamp { fill: #ff3b4a; animation: blink 1s steps(2, jump-none) infinite }
.pump { transform-origin: 744px 48px; animation: nod 2.2s ease-in-out infinite alternate }
.steam { fill: #fff; opacity: 0; animation: rise 3s linear infinite }
.late { animation-delay: -1.5s }

.rain {
  background:
    radial-gradient(90px 30px at 50% 0, #10141c 70%, transparent) 0 0 / 130px 100%,
    radial-gradient(120px 42px at 50% 0, #2a3140 70%, transparent) 60px 0 / 210px 100%;
}

.rain::before, .thunder::after { content: ""; position: absolute; inset: 0 }

.rain::before {
  inset: -40px;
  background:
    radial-gradient(1px 9px at 5px 10px, #cfe0ffb0, transparent) 0 0 / 17px 40px,
    radial-gradient(1px 7px at 9px 30px, #cfe0ff80, transparent) 0 0 / 29px 40px;
  transform: skewX(-14deg);
  animation: fall 0.35s linear infinite;
}

.thunder::after { background: #dfe8ff; opacity: 0; animation: flash 3.1s linear infinite }

@keyframes blink { to { opacity: 0.2 } }
@keyframes nod { from { rotate: -11deg } to { rotate: 11deg } }
@keyframes rise { from { opacity: 0.55 } to { translate: 10px -20px; opacity: 0 } }
@keyframes fall { to { translate: -10px 40px } }
@keyframes flash { 0%, 40%, 48% { opacity: 0 } 41% { opacity: 0.45 } }
