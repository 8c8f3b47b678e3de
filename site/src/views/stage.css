.stage { grid-area: stage; position: relative; min-height: 0; overflow: hidden; user-select: none }
canvas { position: absolute; inset: 0; width: 100%; height: 100% }
