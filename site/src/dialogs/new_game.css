.rivals, .arenas { display: grid; grid-template-columns: repeat(4, 1fr); gap: 0.6rem }
.tremors { display: flex; flex-wrap: wrap; gap: 0.2rem 0.6rem; align-items: center; margin: 1rem 0 0 }

@media (max-width: 36rem) {
  .rivals { grid-template-columns: 1fr 1fr }
  .arenas { grid-template-columns: 1fr; gap: 0.4rem }
  .arenas .choice { display: grid; grid-template: auto 1fr / 3.2rem 1fr; gap: 0 0.7rem; padding: 0.45rem }
  .arenas :global(svg) { grid-row: span 2; margin: 0 }
}
