.stage { position: relative; align-self: start; overflow: hidden; border-radius: 14px; background: #2a4245 }

canvas { display: block; width: 100%; height: auto; aspect-ratio: 1000 / 640 }
