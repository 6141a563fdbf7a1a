{
  "ledger": {
    "customers": {"elm": {"name": "Elm", "email": ""}, "oak": {"name": "Oak", "email": ""}, "ash": {"name": "Ash", "email": ""}},
    "invoices": {
      "a-100": {"id": "a-100", "number": "A-100", "customer": "elm", "due": "2027-01-05", "amount": 70.00, "paid": 0.00, "dispute": ""},
      "a-101": {"id": "a-101", "number": "A-101", "customer": "elm", "due": "2027-01-20", "amount": 100.00, "paid": 30.00},
      "b-201": {"id": "b-201", "number": "B-201", "customer": "oak", "due": "2027-01-20", "amount": 80.00, "paid": 0.00},
      "e-101": {"id": "e-101", "number": "E-101", "customer": "ash", "due": "2027-01-20", "amount": 300.00, "paid": 0.00}
    },
    "receipts": [
      [1, {
        "payment": {"date": "2027-02-27", "payer": "Elm", "reference": "A-101", "amount": 30.00},
        "customers": ["elm"], "shares": [{"invoice": "a-101", "amount": 30.00}], "unapplied": 0.00
      }],
      [2, {
        "payment": {"date": "2027-03-01", "payer": "Oak", "reference": "", "amount": 25.00},
        "customers": [], "shares": [], "unapplied": 25.00
      }]
    ],
    "next_receipt": 3
  },
  "chases": {
    "elm": {"stage": "final_notice", "since": "2027-03-01", "invoices": ["a-101"], "earlier_receipts": [1]},
    "ash": {
      "stage": "promised", "since": "2027-03-01", "promise": {"amount": 100.00, "pay_by": "2027-03-08"},
      "invoices": ["e-101"], "earlier_receipts": []
    }
  },
  "history": {
    "elm": [
      {"date": "2027-03-01", "event": {"moved": "final_notice"}},
      {"date": "2027-03-01", "event": {"letter_sent": ["Final notice", 70.00, ["A-101"]]}}
    ],
    "ash": [{"date": "2027-03-01", "event": {"promised": {"amount": 100.00, "pay_by": "2027-03-08"}}}]
  },
  "letterhead": {"business": "", "sender": "", "how_to_pay": "", "currency": "usd"},
  "is_sample": false
}
