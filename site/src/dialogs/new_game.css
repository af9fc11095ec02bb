.rivals, .arenas { display: grid; grid-template-columns: repeat(4, 1fr); gap: 0.6rem }

@media (max-width: 36rem) {
  .rivals, .arenas { grid-template-columns: 1fr 1fr }
}
