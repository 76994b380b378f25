.ring-chart { flex: none; width: 100%; border-radius: 10px; background: #0003 }
