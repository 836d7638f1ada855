{
  "name": "Nupp Buds",
  "designer": "Leili Tamm",
  "rows": [
    "k3, *yo, ssk, k3, k2tog, yo, k*, k2",
    "k2, *p*, k2",
    "k3, *k, yo, ssk, nupp, k2tog, yo, k2*, k2",
    "k2, *p4, p7tog, p3*, p, k2",
    "k3, *k2, yo, sk2p, k3*, k2",
    "k2, *p*, k2"
  ]
}
