.ending {
  position: absolute;
  inset: 50% auto auto 50%;
  translate: -50% -50%;
  display: grid;
  gap: 0.7rem;
  width: min(25rem, 86%);
  padding: 1.5rem 1.25rem;
  border: 1px solid var(--team);
  border-radius: 18px;
  background: #120d20eb;
  box-shadow: 0 0 4rem -1rem var(--team);
  text-align: center;
  animation: arrive 0.5s ease-out;
}

.ending[data-team="neither"] { --team: var(--rim) }
h2 { margin: 0; color: var(--team); font-size: 2rem; font-weight: 800; letter-spacing: -0.02em }
p { margin: 0 0 0.4rem }
.row { justify-content: center }

@keyframes arrive { from { opacity: 0; scale: 0.92 } }
