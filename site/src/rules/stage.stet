import time { Date }
import ./amounts { Amount }

// The board's columns. Each is harsher than the one before it.
pub table Stage | harshness: Int | label: Str {
  attention     | 0              | "Needs attention"
  reminded      | 1              | "Reminded"
  called        | 2              | "Called"
  promised      | 3              | "Promised to pay"
  final_notice  | 4              | "Final notice"
}

// What a move to :promised records.
pub data Promise { amount: Amount, pay_by: Date }
