{
  "name": "Eyelet Ridge",
  "designer": "Salme Saar",
  "rows": [
    "k, *yo, k*",
    "*k*"
  ]
}
