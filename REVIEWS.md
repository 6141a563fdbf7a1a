# Reviews

## 8 January 2027, at 1238b42

I read the code and its claims, and drove the built page in Chromium, set to US English. Each case below starts from empty books in US dollars on 1 March 2027.

I tried correcting a customer alongside holds, credit, promises and sent letters, and correcting it back. I also tried odd names, amounts, dates and CSV files, overlapping statements, two tabs, Undo inside a form, damaged backups, printing a 60-invoice letter, a phone's width, and the gaps that README.md names. No sum failed to add up, no disputed invoice reached a letter, and nothing panicked. With 5,000 invoices and 2,500 receipts, each step took under half a second. With 15,000 and 8,000, the slowest took 4 seconds.

### Bugs, worst first

**1. Following the form's advice lets a final notice ask for money that has come in.**

- *Input:* Paste the invoices `A-101,Elm,2027-01-20,100` and `A-102,Elm,2027-01-25,80`, and the receipt `2027-02-20,J Brown,,60`. Keep it on account for Elm, and accept the proposal, which puts it on A-101. Try to change A-101's customer to Ash, and the form says "Unmatch that receipt first". Unmatch it, change the customer, and move Ash to Final notice.
- *Right answer:* Ash is on hold. README.md says that an unmatched receipt holds everyone "whose invoice it has paid", and that one that was matched to a corrected invoice "holds both" customers.
- *What it did:* Only Elm was held. Ash moved, and its final notice asked for $100.00, with no warning above it. An ordinary receipt does the same: match `2027-02-20,Elm,,60` to A-101, unmatch it and correct the customer, and Ash isn't held. Swap those last two steps, and both are held.

**2. A statement that overlaps the last one can add a payment twice, and call it a sure match.**

- *Input:* Paste the invoice `A-101,Elm,2027-01-20,200`. Paste the receipt `03/02/2027,Elm,A-101,100`, and accept it. Later paste the longer statement, which has that same line and `25/02/2027,Oak,,5`. Overrule nothing.
- *Right answer:* Elm's line is skipped, or at least flagged, and Elm still owes $100.00. README.md says "Pasting something twice adds nothing".
- *What it did:* It read the line as 2 March the first time, and as 3 February and "New" the second. "Accept 1 sure match" then made A-101 Paid, with $200 received out of one payment of $100, and Elm left the board. Choosing Day first for the first paste doesn't make it safe: pasting that one line again then offers it as "New", on 2 March.

**3. A no-break space makes a second customer, or a second invoice, that looks just like the first.** Text that's copied from a web page or a PDF often has these. Here `~` stands for U+00A0.

- *Input:* (a) Paste `A-101,Oak Joinery,2027-01-20,100` and `CN-1,Oak~Joinery,,-100`. (b) Paste `INV 101,Elm,2027-01-20,100`, and then `INV~101,Elm,2027-01-20,100`. (c) Paste `A-101,Oak Joinery,2027-01-20,100` and `A-102,Oak~Joinery,2027-01-20,75`. (d) Paste `A-104,~,2027-01-20,30`.
- *Right answer:* README.md says that names are compared "apart from capitals and spacing", and that pasting something twice adds nothing. So (a) Oak Joinery is on hold, (b) the second line is skipped, and (c) there's one card, for $175.00. In (d) the customer is missing, as it is with a plain space. The form that corrects an invoice does refuse that name as blank.
- *What it did:* (a) Nobody was held, To match was empty, and the letter asked for $100.00. (b) The letter listed INV 101 twice, and asked for $200.00. (c) There were two cards called Oak Joinery. (d) It made a card with no name, whose letter began "Dear ,".

**4. A card goes on saying that a promise was paid after the payment has bounced.**

- *Input:* Paste `A-101,Elm,2027-01-20,100` and `A-102,Elm,2027-01-10,80`. Record Elm's promise of $80 by 5 March. Paste the receipt `2027-03-01,Elm,A-102,80`, and accept it. Change A-102's customer to Ash. Then unmatch the receipt, and delete it.
- *Right answer:* Elm's card stops saying that it paid, since the books now have no receipt at all. The project's test "a kept promise stops showing if its payment bounces" asks for that where no customer is corrected.
- *What it did:* The card still said "Paid the $80.00 promised", and Elm's history had nothing about the unmatching.

### For the owner to decide

I saw each of these. They follow README.md or fall in a gap that it leaves, but could hurt.

1. **Should credit that's left under the old name hold the new one?** Start from the ticket's case 1, and keep a $75 receipt from OAK JOINERY on account for Oak Joinery, who is then on hold. Change A-102 to Oak Joinery Ltd. The hold goes, To match is empty, and a final notice asks for all $375.00 with no warning. The $75 stays under a name that has no invoices. So a firm that has paid is chased, in just the case that the ticket is about.
2. **Should applied credit go over with its invoice?** This is README.md's open question, and the way around it has the same trap. With a $20 credit note on A-102, the form says to take it back first. After that and the correction, the letter asks for $375.00 where $355.00 is owed, and nothing holds it. Pasting the note under the new name is flagged while the old one is in the books.
3. **Should a correction be able to break a promise that was paid?** Elm owes $100 on A-101 and $80 on A-102, promises $100, and pays $80 on A-102. Change A-102 to Ash by mistake, and then back to Elm. Elm pays the other $20 in time, and yet gets a Missed payment letter, saying that its payment "hasn't reached us in full". So does a firm that paid part of its promise on an invoice under its other name. README.md's cure is to unmatch and match again, but the page doesn't suggest it.
4. **Should there be a way to mend a name's capitals?** Once `oAK jOINERY` is saved, it stays on the card and the letters. Typing `Oak Joinery` changes nothing, even by way of another name, or after deleting the invoice and pasting it again.
5. **Should a letter still count as sent once an invoice has joined it?** Mark a final notice for $300 as sent, and give that customer another's overdue $75 invoice. The card shows $375.00 and "Letter sent", and that day the new letter already says "Sent today".
6. **Should any of these pastes get a warning?** None does, though the preview shows each sum.
   - Under `Invoice,Customer,Due date,Total,Due`, the line `A-1,Elm,2027-01-20,100,0` is chased for $100.00. A balance that's headed "Owing" is passed over too.
   - Under `Invoice,Customer,Due date,Amount,Notes`, the line `A-1,Elm,2027-01-20,1,250.00` is read as $1.00.
   - A positive amount whose Type is "Credit note" is read as a debt. A bank's positive amount whose Type is "DR" is read as money in.
   - An amount under "Amount (GBP)", or beside a Currency of EUR, is read as dollars.

The three limits that the owner has already chosen to leave behave as README.md says.
