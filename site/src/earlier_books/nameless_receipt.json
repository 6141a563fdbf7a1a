{
  "ledger":{
    "customers":{"elm":{"name":"Elm","email":""},"oak":{"name":"Oak","email":""}},
    "invoices":{
      "a-101":{"id":"a-101","number":"A-101","customer":"elm","due":"2027-01-20","amount":100.00,"paid":0.00,"credited":0.00,"written_off":0.00},
      "b-201":{"id":"b-201","number":"B-201","customer":"oak","due":"2027-01-20","amount":100.00,"paid":0.00,"credited":0.00,"written_off":0.00}},
    "receipts":[[1,{"payment":{"date":"2027-02-20","payer":"","reference":"","amount":100.00},"customers":[],"shares":[],"unapplied":100.00}]],
    "credit_notes":{},"write_offs":[],"next_receipt":2,"next_write_off":1},
  "chases":{},
  "history":{},
  "letterhead":{"business":"","sender":"","how_to_pay":"","currency":"usd"},"is_sample":false
}
