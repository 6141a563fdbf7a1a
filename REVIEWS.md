# Reviews

Bugs 1, 2, 3, 5 and 7 have since been fixed, and questions 1 and 2 answered, as has the part of 6 about "DR". README.md has the rest among its limits.

## 8 January 2027, at 1238b42

I read the code and its claims, and drove the built page in Chromium, set to US English. Each case below starts from empty books in US dollars on 1 March 2027.

I tried correcting a customer alongside holds, credit, promises and sent letters, and correcting it back. I also tried odd names, amounts, dates and CSV files, overlapping statements, two tabs, Undo inside a form, damaged backups, printing a 60-invoice letter, a phone's width, and the gaps that README.md names. No sum failed to add up, no disputed invoice reached a letter, and nothing panicked. With 5,000 invoices and 2,500 receipts, each step took under half a second. With 15,000 and 8,000, the slowest took 4 seconds.

### Bugs, worst first

**1. Following the form's advice lets a final notice ask for money that has come in.**

- *Input:* Paste the invoices `A-101,Elm,2027-01-20,100` and `A-102,Elm,2027-01-25,80`, and the receipt `2027-02-20,J Brown,,60`. Keep it on account for Elm, and accept the proposal, which puts it on A-101. Try to change A-101's customer to Ash, and the form says "Unmatch that receipt first". Unmatch it, change the customer, and move Ash to Final notice.
- *Right answer:* Ash is on hold. README.md says that an unmatched receipt holds everyone "whose invoice it has paid", and that one that was matched to a corrected invoice "holds both" customers.
- *What it did:* Only Elm was held. Ash moved, and its final notice asked for $100.00, with no warning above it. An ordinary receipt does the same: match `2027-02-20,Elm,,60` to A-101, unmatch it and correct the customer, and Ash isn't held. Swap those last two steps, and both are held.

**2. A statement that overlaps the last one can add a payment twice, and call it a sure match.**

- *Input:* Paste the invoice `A-101,Elm,2027-01-20,200`. Paste the receipt `03/02/2027,Elm,A-101,100`, and accept it. Later paste the longer statement, which has that same line and `25/02/2027,Oak,,5`. Overrule nothing.
- *Right answer:* Elm's line is skipped, or at least flagged, and Elm still owes $100.00. README.md says "Pasting something twice adds nothing".
- *What it did:* It read the line as 2 March the first time, and as 3 February and "New" the second. "Accept 1 sure match" then made A-101 Paid, with $200 received out of one payment of $100, and Elm left the board. Choosing Day first for the first paste doesn't make it safe: pasting that one line again then offers it as "New", on 2 March.

**3. A no-break space makes a second customer, or a second invoice, that looks just like the first.** Text that's copied from a web page or a PDF often has these. Here `~` stands for U+00A0.

- *Input:* (a) Paste `A-101,Oak Joinery,2027-01-20,100` and `CN-1,Oak~Joinery,,-100`. (b) Paste `INV 101,Elm,2027-01-20,100`, and then `INV~101,Elm,2027-01-20,100`. (c) Paste `A-101,Oak Joinery,2027-01-20,100` and `A-102,Oak~Joinery,2027-01-20,75`. (d) Paste `A-104,~,2027-01-20,30`.
- *Right answer:* README.md says that names are compared "apart from capitals and spacing", and that pasting something twice adds nothing. So (a) Oak Joinery is on hold, (b) the second line is skipped, and (c) there's one card, for $175.00. In (d) the customer is missing, as it is with a plain space. The form that corrects an invoice does refuse that name as blank.
- *What it did:* (a) Nobody was held, To match was empty, and the letter asked for $100.00. (b) The letter listed INV 101 twice, and asked for $200.00. (c) There were two cards called Oak Joinery. (d) It made a card with no name, whose letter began "Dear ,".

**4. A card goes on saying that a promise was paid after the payment has bounced.**

- *Input:* Paste `A-101,Elm,2027-01-20,100` and `A-102,Elm,2027-01-10,80`. Record Elm's promise of $80 by 5 March. Paste the receipt `2027-03-01,Elm,A-102,80`, and accept it. Change A-102's customer to Ash. Then unmatch the receipt, and delete it.
- *Right answer:* Elm's card stops saying that it paid, since the books now have no receipt at all. The project's test "a kept promise stops showing if its payment bounces" asks for that where no customer is corrected.
- *What it did:* The card still said "Paid the $80.00 promised", and Elm's history had nothing about the unmatching.

### For the owner to decide

I saw each of these. They follow README.md or fall in a gap that it leaves, but could hurt.

1. **Should credit that's left under the old name hold the new one?** Start from the ticket's case 1, and keep a $75 receipt from OAK JOINERY on account for Oak Joinery, who is then on hold. Change A-102 to Oak Joinery Ltd. The hold goes, To match is empty, and a final notice asks for all $375.00 with no warning. The $75 stays under a name that has no invoices. So a firm that has paid is chased, in just the case that the ticket is about.
2. **Should applied credit go over with its invoice?** This is README.md's open question, and the way around it has the same trap. With a $20 credit note on A-102, the form says to take it back first. After that and the correction, the letter asks for $375.00 where $355.00 is owed, and nothing holds it. Pasting the note under the new name is flagged while the old one is in the books.
3. **Should a correction be able to break a promise that was paid?** Elm owes $100 on A-101 and $80 on A-102, promises $100, and pays $80 on A-102. Change A-102 to Ash by mistake, and then back to Elm. Elm pays the other $20 in time, and yet gets a Missed payment letter, saying that its payment "hasn't reached us in full". So does a firm that paid part of its promise on an invoice under its other name. README.md's cure is to unmatch and match again, but the page doesn't suggest it.
4. **Should there be a way to mend a name's capitals?** Once `oAK jOINERY` is saved, it stays on the card and the letters. Typing `Oak Joinery` changes nothing, even by way of another name, or after deleting the invoice and pasting it again.
5. **Should a letter still count as sent once an invoice has joined it?** Mark a final notice for $300 as sent, and give that customer another's overdue $75 invoice. The card shows $375.00 and "Letter sent", and that day the new letter already says "Sent today".
6. **Should any of these pastes get a warning?** None does, though the preview shows each sum.
   - Under `Invoice,Customer,Due date,Total,Due`, the line `A-1,Elm,2027-01-20,100,0` is chased for $100.00. A balance that's headed "Owing" is passed over too.
   - Under `Invoice,Customer,Due date,Amount,Notes`, the line `A-1,Elm,2027-01-20,1,250.00` is read as $1.00.
   - A positive amount whose Type is "Credit note" is read as a debt. A bank's positive amount whose Type is "DR" is read as money in.
   - An amount under "Amount (GBP)", or beside a Currency of EUR, is read as dollars.

The three limits that the owner has already chosen to leave behave as README.md says.

## 8 January 2027, a second look, at 6eaa852

The code hasn't changed since the review above, so its bugs stand, and these are numbered on from them. I drove the built page in Chromium. Each case starts from empty books in US dollars on 1 March 2027, in US English, unless it says otherwise.

I tried other browser languages, a change of time zone, other banks' and ledgers' columns, file encodings and line endings, amounts and years typed into forms, the largest sums, very long references, accented names, the Email link, double clicks, dark mode, full storage, a killed browser, and many customers who owe the same sum. I also took 560 random steps through the page, and after each one checked the cards, letters and holds against the saved books. No sum failed to add up, no disputed invoice reached a letter, and nothing panicked.

### Bugs, worst first

**5. One customer's payment is skipped as a repeat of another's, and they get a final notice.**

- *Input:* Paste the invoices `A-101,Elm,2027-01-20,100` and `B-201,Oak,2027-01-20,100`. Under the header `Transaction Date,Transaction Description,Debit Amount,Credit Amount,Balance`, paste the receipt `2027-02-20,ELM A-101,,100.00,900.00`, and match it to A-101 by hand. Later, under the same header, paste the bank's next line, `2027-02-20,OAK B-201,,100.00,1000.00`. Overrule nothing, and move Oak to Final notice.
- *Right answer:* Oak's line is added, or at least flagged. It has never been pasted, and it names another customer and another invoice.
- *What it did:* It left Payer and Reference at None, with no warning, and skipped Oak's line as "Already in the books". Oak wasn't held, and its final notice asked for $100.00, with no warning above it.

**6. In a browser that's set to German, French or Dutch, dates are read month first, so an invoice is chased before it's due.**

- *Input:* Set the browser's language to de-DE, de-CH, fr-FR or nl-NL, and the currency to EUR. Paste `A-101;Elm;01.04.2027;80,00` and `A-102;Oak;03.02.2027;100,00`. Overrule nothing, and move Elm to Final notice.
- *Right answer:* They're due on 1 April and 3 February, as that browser writes dates, and as the page reads them in en-GB. So Oak has a card and Elm has none. SPEC.md says that a letter lists "only what is really overdue".
- *What it did:* It chose Month first, and read 4 January and 2 March. The preview showed those dates, with no warning. Elm was "56 days late" and got a final notice for €80.00, and Oak had no card.

**7. The very same statement adds its payments twice, if a column was chosen by hand the first time.** This is bug 2's harm, but no date is in doubt.

- *Input:* Paste the invoice `A-101,Elm,2027-01-20,200`. Under `Date,Payer,Reference,Memo,Amount`, paste the receipt `2027-02-20,Elm,TX9,A-101,100`. Choose Memo for Reference, add it, and accept the match. Then paste the same two lines again, and overrule nothing.
- *Right answer:* The line is skipped, or at least flagged, and Elm still owes $100.00. README.md says "Pasting something twice adds nothing".
- *What it did:* The line was "New", and was proposed for A-101 as "Likely", with no doubt shown. Accepting that made the $200 invoice Paid out of one payment of $100, and Elm left the board.

**8. When many customers owe the same fee, each click freezes the page for 13 seconds or more.**

- *Input:* Paste 2,000 invoices of $50, each for its own customer, as `INV-10000,Dutagamo,2027-01-20,50`. Paste receipts from 1,500 of them, as `2027-02-20,STANDING ORDER Dutagamo,,50`. Accept one, reload, open a customer's account, and add a note.
- *Right answer:* A second or two for each, which is what they took when the 2,000 sums all differed.
- *What it did:* Accept took 13 seconds, the reload 13, the account 26 and the note 27. The proposals are only "Likely", so they have to be accepted one at a time, which would take hours. With 1,000 invoices and 800 receipts, Accept took 2 seconds and the account 7. README.md's limit about years is as slow: with 2,000 invoices such as 17/2026 among 500 customers, and 1,000 receipts for "December 2026", Accept took 14 seconds.

**9. A promise is lost if the device's date goes back a day, and the history gives a false reason.**

- *Input:* In Paris, at 00:30 on 2 March, paste `A-101,Elm,2027-03-01,100` and record Elm's promise of $100 by 9 March. Set the device to New York's time, where it's still 1 March, and reload. Paste `B-1,Oak,2027-01-20,5`. Open the page again on 2 March.
- *Right answer:* Elm is in Promised to pay. README.md ends a chase only when its promise is kept, or when a change leaves none of its invoices overdue, and nothing of Elm's was changed.
- *What it did:* Elm was in Needs attention with no promise. Its history said "A due date was put off".

**10. "Try the sample" erases notes and addresses without asking.**

- *Input:* Paste `A-101,Elm,2027-01-20,100,a@elm.example`, add a note to Elm's account, and delete the invoice. The welcome screen comes back. Click "Try the sample", reload, and paste `A-102,Elm,2027-01-20,100`.
- *Right answer:* Elm still has its note and address, or the page asks first, as Erase and Restore do.
- *What it did:* It asked nothing, and both were gone. Undo doesn't outlast the reload.

**11. A name with a zero after its punctuation isn't recognized without that punctuation.**

- *Input:* Paste the invoice `A-101,"10,000 Villages",2027-01-20,100` and the receipt `2027-02-20,10000 VILLAGES,,60`. Move the card to Final notice.
- *Right answer:* It's on hold. README.md says that a payer has a customer's name if the two agree apart from capitals, spaces and punctuation.
- *What it did:* Nobody was held, and the final notice asked for $100.00. It did warn of $60.00 "from someone unknown".

### For the owner to decide

I saw each of these. They follow README.md or fall in a gap that it leaves, but could hurt.

7. **Should a payment that the bank has returned be flagged?** Paste `2027-02-20,Elm,A-101,100` with `2027-02-24,Elm,A-101 RETURNED,-100`. The second is skipped as "No money came in", and the first is a sure match, so Elm leaves the board without having paid. If you unmatch and delete the receipt, the next overlapping statement brings it back as a sure match. If it had kept a promise, that isn't shown as broken once its day has passed.
8. **Should a stranger's payment be a sure match on three digits?** `2027-02-20,Birch Ltd,Flat 101,100` is "Sure" for Elm's $100 invoice A-101, and so goes through with "Accept 1 sure match".
9. **Should a likeness to a customer who has no card silence the warning above letters?** Direct Supplies has an invoice that isn't due yet. The receipt `2027-02-20,DIRECT CREDIT J BROWN,,60` then holds no card, and Elm's final notice has no warning of it.
10. **Should a write-off be offered while the rest of the money is waiting?** Elm pays a $100 invoice as $60 and $40, both quoting it. The first offers "Accept and write off $40.00", and doesn't mention the second, which then has no match.
11. **Should a newer email address be taken, or flagged?** Elm has old@elm.example. A new invoice that's pasted with new@elm.example is just "New", and letters still go to the old address. Also, an open account goes on showing the old address after another tab has changed it, while Email uses the new one. Save address then puts the old one back.
12. **Should any of these pastes get a warning?** None does, though the preview shows what was read.
    - Bank lines of date, description, amount and balance, with no header, add each balance as money in, even for rent that went out.
    - Under `Invoice #,Customer #,Customer name,Due date,Amount`, the customer's number is taken for their name. The letter begins "Dear 4417", and a part payment in their name doesn't hold them.
    - Under `Invoice,Customer,Due date,Amount,Tax,Total`, the sum before tax is chased.
    - Invoice 00123, pasted again as 123 after a spreadsheet has dropped its zeros, is a second invoice, and the letter asks for both.
    - Between commas, a last cell of `"Rush` and, two lines down, one of `Sign 12"` make three lines into one. The two later invoices aren't added, skipped or flagged.
