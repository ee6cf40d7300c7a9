.every-speed { padding-block: 0.9rem; }
.every-speed > header { margin: 0; }
.speeds { max-height: 26rem; margin-top: 0.75rem; white-space: nowrap; }
