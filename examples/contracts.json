[
  {
    "id": "R-1001",
    "price": 113400,
    "lines": [
      {"product": "software", "quantity": 100, "amount": 105000},
      {"product": "support", "quantity": 100, "amount": 20000, "discount": 11600},
      {"product": "training", "quantity": 15, "amount": 30000, "discount": 30000,
        "third_party_cost": 28200}
    ]
  },
  {
    "id": "R-1002",
    "price": 15000,
    "discount": 9000,
    "lines": [
      {"product": "support", "quantity": 20, "amount": 4000},
      {"product": "training", "quantity": 10, "amount": 20000, "third_party_cost": 16000}
    ]
  }
]
