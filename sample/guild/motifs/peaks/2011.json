{
  "name": "Haapsalu Peaks",
  "designer": "Linda Mets",
  "rows": [
    "k, *yo, k3, sk2p, k3, yo, k*",
    "k, *(p4, k) x2*"
  ]
}
