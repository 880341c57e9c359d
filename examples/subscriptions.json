[
  {
    "id": "R-2",
    "price": 54000,
    "discount": 6000,
    "start": "2027-11",
    "lines": [
      {"product": "training", "quantity": 10, "amount": 20000, "start": "2028-03"},
      {"product": "support", "quantity": 100, "amount": 5000, "months": 3},
      {"product": "software", "quantity": 100, "amount": 25000, "months": 3},
      {"product": "training", "quantity": 5, "amount": 10000}
    ]
  },
  {
    "id": "R-1",
    "price": 1000,
    "lines": [{"product": "software", "quantity": 1, "amount": 1000, "start": "2027-02"}]
  }
]
