// What has happened in a customer's account.
import json { Json }
import time { Date }
import ./amounts { Money }
import ./invoice { CustomerId }
import ./stage { Promise, Stage }
import ./write_off { Reason }

// What can happen to a credit note.
pub type NoteStep = added | applied | refunded | taken_back | deleted

pub type Event =
  | moved(Stage)
  | promised(Promise)
  | promise_kept(Promise)
  | promise_broken(Promise)
  | cleared
  | put_off
  | payment_unmatched
  | letter_sent(title: Text, total: Money, numbers: List<Text>)
  | note(Text)
  | credit_note(number: Text, amount: Money, step: NoteStep)
  | written_off(number: Text, amount: Money, reason: Reason)
  | write_off_reversed(number: Text, amount: Money, reason: Reason)
  | reassigned(number: Text, from: CustomerId, to: CustomerId)
  | ended_after_reassigning

pub data Entry { date: Date, event: Event }

pub Entry is Json
