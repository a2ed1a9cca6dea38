SERVICES AGREEMENT

This agreement is between Harbour Analytics Limited (the “Supplier”) and Northgate Retail plc (the “Customer”).

1. Definitions
1.1 In this agreement:
“Business Day” means a day other than a Sunday or a public holiday.
“Due Date” means the thirtieth Business Day after an invoice is received.
“Fees” means the charges in Schedule 1.
“Services” means the hosting and support of the Customer’s stock system.

2. Services
2.1 The Supplier shall provide the Services with reasonable care.
2.2 The Supplier shall keep a daily backup of all data.
2.3 The Supplier shall use reasonable endeavours to correct any fault within five (5) Business Days.

3. Publicity
3.1 The Supplier may name the Customer on its website.

4. Payment
4.1 The Customer shall pay the Fees by the Due Date.
4.2 Interest accrues at 4% a year on any sum that is late under clause 4.1.

5. Liability
5.1 The Supplier is liable for:
(a) damage to property;
(b) any breach of clause 2.2.
5.2 The Supplier is not liable for:
(a) lost profits;
(b) loss of data;
(c) lost goodwill.
5.3 The Supplier’s total liability is limited to £50,000.

6. Termination
6.1 Either party may terminate this agreement on sixty (60) days’ notice.
6.2 Clause 5 survives termination.
6.3 On termination the Customer shall pay what is due under clause 4.

7. Governing law
7.1 English law governs this agreement.

Schedule 1 - Charges
1. Hosting costs £4,000 a month.
2. Support costs £95 an hour.
