Undisclosed changes:   5 (5 to amounts, deadlines or obligations)
Redirected references: 1
Changed definitions:   1
Disclosed changes:     6

Numbers are the returned draft's unless marked "sent". Changes read [-removed-] and [+added+].

== UNDISCLOSED: amounts, deadlines and obligations ==

* AMOUNT: clause 5.3 (Liability), sent as clause 4.3
  was: The Supplier's total liability is limited to £[-500,000-].
  now: The Supplier's total liability is limited to £[+50,000+].
  Line 7 of the list names the clause but says only: Clause 5: minor tidying.

* DEADLINE: clause 1.1, "Business Day" (Definitions)
  was: …Day" means a day other than a [-Saturday, a-] Sunday or a public holiday.
  now: …Day" means a day other than a Sunday or a public holiday.

* DEADLINE: clause 6.1 (Termination), sent as clause 5.1
  was: Either party may terminate this agreement on [-ninety (90)-] days' notice.
  now: Either party may terminate this agreement on [+sixty (60)+] days' notice.
  Line 8 of the list names the clause but says only: Clause 6.1: notice period reduced from
  90 to 75 days.

* OBLIGATION: clause 2.3 (Services), sent as clause 2.2
  was: The Supplier shall correct any fault within two (2) Business Days.
  now: The Supplier shall [+use reasonable endeavours to+] correct any fault within five (5)
       Business Days.
  Line 4 of the list names the clause but says only: Clause 2.3: time to correct faults
  extended from two to five Business Days.

* OBLIGATION: clause 5.2(b) (Liability) has moved from sent clause 4.1(b)
  words:     loss of data;
  was under: clause 4.1: The Supplier is liable for:
  now under: clause 5.2: The Supplier is not liable for:
  Line 7 of the list names the clause but says only: Clause 5: minor tidying.

== References that read the same but now point elsewhere ==

* clause 5.1(b) (Liability) still says "clause 2.2"
  pointed to: sent clause 2.2: The Supplier shall correct any fault within two (2) Business
              Days.
  points to:  clause 2.2: The Supplier shall keep a daily backup of all data.
  Sent clause 2.2 is now clause 2.3.

== Changed definitions, and the clauses that depend on them ==

* "Business Day" has changed. These depend on it:
  - clause 1.1, "Due Date" uses "Business Day"
  - clause 2.3 uses "Business Day"
  - clause 4.1 uses "Due Date"
  - clause 4.2 refers to clause 4.1
  - clause 6.3 refers to clause 4

== Same words, but the meaning may have shifted ==

* clause 1.1, "Fees" refers to Schedule 1, and so depends on Schedule 1, paragraph 2, which
  changed

* clause 4.1 uses "Fees", and so depends on Schedule 1, paragraph 2, which changed

* clause 6.2 refers to clause 5, and so depends on clause 5.3, which changed

* clause 6.3 refers to clause 4, and so depends on clause 4.2, which changed

== Disclosed changes ==

* OBLIGATION: clause 2.1 (Services)
  was: …Supplier shall provide the Services with reasonable care [-and-] shall keep a daily
       backup of all data.
  now: …Supplier shall provide the Services with reasonable care[+. The Supplier+] shall
       keep a daily backup of all data.
  Line 3 of the list says: Clause 2.1 has been split in two.

* DEADLINE: clause 2.3 (Services), sent as clause 2.2
  was: The Supplier shall correct any fault within [-two (2)-] Business Days.
  now: …use reasonable endeavours to correct any fault within [+five (5)+] Business Days.
  Line 4 of the list says: Clause 2.3: time to correct faults extended from two to five
  Business Days.

* WORDING: clause 3 (Publicity) is new
  now: [+Publicity+]
  Line 5 of the list says: New clause 3 (Publicity). Later clauses have been renumbered.

* OBLIGATION: clause 3.1 (Publicity) is new
  now: [+The Supplier may name the Customer on its website.+]
  Line 5 of the list says: New clause 3 (Publicity). Later clauses have been renumbered.

* AMOUNT: clause 4.2 (Payment), sent as clause 3.2
  was: Interest accrues at [-2-]% a year on any sum that is…
  now: Interest accrues at [+4+]% a year on any sum that is…
  Line 6 of the list says: Clause 4.2: interest increased from 2% to 4%.

* AMOUNT: Schedule 1, paragraph 2 (Charges)
  was: Support costs £[-90-] an hour.
  now: Support costs £[+95+] an hour.
  Line 9 of the list says: Schedule 1, paragraph 2: support rate is now £95.

== Items in the list that describe no change that was found ==

* line 7: Clause 5: minor tidying.

* line 8: Clause 6.1: notice period reduced from 90 to 75 days.

== Harmless: numbering and layout ==

* sent clause 2.1 is split into clause 2.1; clause 2.2
* sent clause 2.2 is now clause 2.3
* sent clause 3 is now clause 4
* sent clause 4 is now clause 5
* sent clause 4.1(c) is now clause 5.1(b)
* sent clause 4.2(b) is now clause 5.2(c)
* sent clause 5 is now clause 6
* sent clause 6 is now clause 7
* in clause 4.2, "clause 3.1" became "clause 4.1", which is the same clause
* in clause 6.2, "clause 4" became "clause 5", which is the same clause
* in clause 6.3, "clause 3" became "clause 4", which is the same clause
