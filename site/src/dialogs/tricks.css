.tricks { display: grid; grid-template-columns: repeat(3, 1fr); gap: 0.6rem }
.solved { color: #7fe0b0 }
p { margin: 0.3rem 0 1rem }

@media (max-width: 36rem) {
  .tricks { grid-template-columns: 1fr 1fr }
}
