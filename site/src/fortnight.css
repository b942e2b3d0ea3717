.days { display: grid; grid-template-columns: repeat(7, minmax(0, 1fr)); gap: 1.25rem .5rem }
.day { display: grid; gap: .375rem; align-content: start }
.day > p { margin: 0 }

@media (width < 48rem) {
  .days { grid-template-columns: minmax(0, 1fr); gap: .375rem }
  .day { grid-template-columns: 5.75rem 1fr 1fr; align-items: center }
}
