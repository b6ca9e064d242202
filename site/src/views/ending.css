svg {
  --stir: 1.4s;
  display: block;
  width: 100%;
  border-radius: 10px;
  background: radial-gradient(90% 130% at 50% 0%, #7fb489, #2c5c45);
}

.bank { fill: #5b8a3a }
.heart { fill: #ff8fab; stroke: #a82b4b; animation: appear 0.6s both }
h2 { font-size: 1.7rem }
.result { display: flex; flex-wrap: wrap; align-items: center; gap: 4px 10px }
