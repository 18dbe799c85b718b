.pair { display: grid; grid-template-columns: repeat(2, minmax(0, 1fr)); gap: 0.6rem }
.packages { display: grid; grid-template-columns: repeat(3, minmax(0, 1fr)) auto; gap: 0.4rem }
.another { grid-column: 1 / -1; justify-self: start }
.weeks { width: 9rem }
