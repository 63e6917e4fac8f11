.alert { display: flex; flex-wrap: wrap; align-items: center; gap: 0.5rem 1rem }
p { flex: 1 1 14rem }

@media print {
  button { display: none }
}
