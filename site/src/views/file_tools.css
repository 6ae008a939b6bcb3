.alert { display: flex; align-items: center; justify-content: space-between; gap: 1rem; }
.alert p { margin: 0; overflow-wrap: anywhere; }
.alert button { flex: none; }

@media print {
  .alert button { display: none; }
}
