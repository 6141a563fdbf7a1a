{
  "ledger":{
    "customers":{"elm":{"name":"Elm","email":""},"oak":{"name":"Oak","email":""},"ash":{"name":"Ash","email":""}},
    "invoices":{
      "a-101":{"id":"a-101","number":"A-101","customer":"ash","due":"2027-01-20","amount":100.00,"paid":0.00,"credited":0.00,"written_off":0.00,"former_customer":"elm"},
      "a-102":{"id":"a-102","number":"A-102","customer":"elm","due":"2027-01-25","amount":80.00,"paid":0.00,"credited":0.00,"written_off":0.00},
      "b-201":{"id":"b-201","number":"B-201","customer":"oak","due":"2027-01-20","amount":50.00,"paid":0.00,"credited":0.00,"written_off":0.00}},
    "receipts":[[1,{"payment":{"date":"2027-02-20","payer":"Elm","reference":"","amount":60.00},"customers":["elm"],"shares":[],"unapplied":60.00}]],
    "credit_notes":{},"write_offs":[],"next_receipt":2,"next_write_off":1},
  "chases":{},
  "history":{"elm":[{"date":"2027-03-01","event":"payment_unmatched"},{"date":"2027-03-01","event":{"reassigned":["A-101","elm","ash"]}}],"ash":[{"date":"2027-03-01","event":{"reassigned":["A-101","elm","ash"]}}]},
  "letterhead":{"business":"","sender":"","how_to_pay":"","currency":"usd"},"is_sample":false
}
