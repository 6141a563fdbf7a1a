{
  "ledger": {
    "customers": {"oak": {"name": "Oak", "email": ""}, "ash": {"name": "Ash", "email": ""}},
    "invoices": {
      "d-1": {"id": "d-1", "number": "D-1", "customer": "oak", "due": "2027-04-01", "amount": 100.00, "paid": 0.00},
      "d-2": {"id": "d-2", "number": "D-2", "customer": "oak", "due": "2027-03-05", "amount": 40.00, "paid": 0.00},
      "e-1": {"id": "e-1", "number": "E-1", "customer": "ash", "due": "2027-01-20", "amount": 300.00, "paid": 120.00}
    },
    "receipts": [[1, {
      "payment": {"date": "2027-02-28", "payer": "Ash", "reference": "", "amount": 120.00},
      "customers": ["ash"], "shares": [{"invoice": "e-1", "amount": 120.00}], "unapplied": 0.00
    }]],
    "next_receipt": 2
  },
  "chases": {
    "oak": {"stage": "final_notice", "since": "2027-03-01", "invoices": ["d-1"], "earlier_receipts": []},
    "ash": {
      "stage": "promised", "since": "2027-03-01", "promise": {"amount": 100.00, "pay_by": "2027-03-06"},
      "invoices": ["e-1"], "earlier_receipts": []
    }
  },
  "history": {
    "oak": [{"date": "2027-03-01", "event": {"moved": "final_notice"}}],
    "ash": [{"date": "2027-03-01", "event": {"promised": {"amount": 100.00, "pay_by": "2027-03-06"}}}]
  },
  "letterhead": {"business": "", "sender": "", "how_to_pay": "", "currency": "usd"},
  "is_sample": false
}
