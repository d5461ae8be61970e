.toolbar { display: flex; flex-wrap: wrap; align-items: center; justify-content: space-between; gap: .75rem }
.toolbar input { flex: 0 1 18rem }
.threads { display: grid; grid-template-columns: minmax(0, 1fr); gap: .6rem; margin: 0; padding: 0 }

@media (width < 40rem) {
  .toolbar input { flex-grow: 1 }
}
