.scenery { position: absolute; inset: 0; width: 100%; height: 100% }

.beam { fill: #f4ffd0; opacity: 0.07 }
.fern { fill: #2f6b48; opacity: 0.75 }
.fern.far { fill: #3d7d56; opacity: 0.5 }
.stem { stroke: #2f6b48; stroke-width: 2.5 }
.branch { fill: #6d4c31; stroke: #3d2a1a; stroke-width: 2 }
.grain { fill: none; stroke: #503621; stroke-width: 1.6; stroke-linecap: round }
.bank { fill: #5b8a3a }
.bank.far { fill: #3f6d35 }
.tuft { fill: none; stroke: #86b253; stroke-width: 1.4; stroke-linecap: round; opacity: 0.7 }
.stipe { fill: #d9d2b4 }
.cap { fill: #c79a5b }
