.doorway {
  width: 100%;
  border-radius: var(--radius);
  background: var(--sky);
  stroke: #3b3129;
  stroke-width: 1.2;
  stroke-linejoin: round;
}

.street { fill: #9aa3a6; }
.flight { fill: #e4cfae; }
.elevator { fill: #7fa8d6; }

.carry { color: var(--primary-text); }
.carry.long { color: light-dark(#b04a22, #f0a07c); }
.carry line { stroke: currentColor; stroke-width: 2; stroke-dasharray: 4 4; }
.carry text { fill: currentColor; stroke: none; font-size: 11px; font-weight: 600; text-anchor: middle; }
