form { max-width: none }
.times li { display: grid; grid-template-columns: 1fr 8.5rem auto 8.5rem; align-items: baseline }
.times input { width: 100% }
.times .alert { grid-column: 1 / -1; margin: 0; overflow-wrap: anywhere }
.times small { white-space: normal }

@media (width < 40rem) {
  .times li { grid-template-columns: 1fr auto 1fr }
  .times li > :first-child { grid-column: 1 / -1 }
}
