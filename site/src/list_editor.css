.list-form { max-width: 46rem }
.candidate-fields { display: grid; flex: 1; grid-template-columns: 1fr 1fr auto; gap: .5rem }
.candidate-fields input { width: 100% }
