[
  {
    "id": "E3",
    "author": "Kadri Kuusk",
    "status": "approved",
    "edition": "1998",
    "row": 1,
    "original": "yo, k",
    "replacement": "yo, k2tog"
  },
  {
    "id": "E4",
    "author": "Tiiu Ilves",
    "status": "approved",
    "edition": "1998",
    "row": 1,
    "original": "yo, k",
    "replacement": "ssk, yo"
  }
]
