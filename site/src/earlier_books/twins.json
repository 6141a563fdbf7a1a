{
  "ledger":{
    "customers":{"oak joinery":{"name":"Oak Joinery","email":""},"oak\u00a0joinery":{"name":"Oak\u00a0Joinery","email":""},"elm\u00a0farm":{"name":"Elm\u00a0Farm","email":""},"":{"name":"\u00a0","email":""}},
    "invoices":{
      "inv 101":{"id":"inv 101","number":"INV 101","customer":"oak joinery","due":"2027-01-20","amount":100.00,"paid":0.00,"credited":0.00,"written_off":0.00},
      "inv\u00a0101":{"id":"inv\u00a0101","number":"INV\u00a0101","customer":"oak joinery","due":"2027-01-20","amount":100.00,"paid":0.00,"credited":0.00,"written_off":0.00},
      "inv 102":{"id":"inv 102","number":"INV 102","customer":"oak\u00a0joinery","due":"2027-01-20","amount":75.00,"paid":0.00,"credited":0.00,"written_off":0.00},
      "inv\u00a0103":{"id":"inv\u00a0103","number":"INV\u00a0103","customer":"elm\u00a0farm","due":"2027-01-20","amount":40.00,"paid":0.00,"credited":0.00,"written_off":0.00},
      "inv 104":{"id":"inv 104","number":"INV 104","customer":"","due":"2027-01-20","amount":30.00,"paid":0.00,"credited":0.00,"written_off":0.00}},
    "receipts":[],
    "credit_notes":{"cn\u00a01":{"number":"CN\u00a01","customer":"oak\u00a0joinery","amount":25.00,"shares":[],"refunded":0.00,"left":25.00}},"write_offs":[],"next_receipt":1,"next_write_off":1},
  "chases":{"elm\u00a0farm":{"stage":"reminded","since":"2027-03-01","invoices":["inv\u00a0103"],"earlier_receipts":[]}},
  "history":{"oak\u00a0joinery":[{"date":"2027-03-01","event":{"credit_note":["CN\u00a01",25.00,"added"]}}],"elm\u00a0farm":[{"date":"2027-03-01","event":{"moved":"reminded"}},{"date":"2027-03-01","event":{"letter_sent":["Payment reminder",40.00,["INV\u00a0103"]]}}]},
  "letterhead":{"business":"","sender":"","how_to_pay":"","currency":"usd"},"is_sample":false
}
