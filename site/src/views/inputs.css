.inputs { display: grid; gap: 0.8rem; padding: 1rem }
.pair { display: grid; grid-template-columns: 1fr 1fr; gap: 0.6rem }
.switch { align-self: center }
.handshake { gap: 0.2rem; font-size: 0.85rem }
.inputs h2 { font-size: 1.1rem }
