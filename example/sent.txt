SERVICES AGREEMENT

This agreement is between Harbour Analytics Limited (the "Supplier") and
Northgate Retail plc (the "Customer").

1. Definitions
1.1 In this agreement:
"Business Day" means a day other than a Saturday, a Sunday or a public holiday.
"Due Date" means the thirtieth Business Day after an invoice is received.
"Fees" means the charges in Schedule 1.
"Services" means the hosting and support of the Customer's stock system.

2. Services
2.1 The Supplier shall provide the Services with reasonable care and shall
    keep a daily backup of all data.
2.2 The Supplier shall correct any fault within two (2) Business Days.

3. Payment
3.1 The Customer shall pay the Fees by the Due Date.
3.2 Interest accrues at 2% a year on any sum that is late under clause 3.1.

4. Liability
4.1 The Supplier is liable for:
    (a) damage to property;
    (b) loss of data;
    (c) any breach of clause 2.2.
4.2 The Supplier is not liable for:
    (a) lost profits;
    (b) lost goodwill.
4.3 The Supplier's total liability is limited to £500,000.

5. Termination
5.1 Either party may terminate this agreement on ninety (90) days' notice.
5.2 Clause 4 survives termination.
5.3 On termination the Customer shall pay what is due under clause 3.

6. Governing law
6.1 English law governs this agreement.

Schedule 1 - Charges
1. Hosting costs £4,000 a month.
2. Support costs £90 an hour.
