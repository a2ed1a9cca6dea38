# Reviews

Since these were written, bugs 1, 8, 12 and 15 and the gap "Cells that read alike" have been fixed. So has the moved duty in bug 9, but not its order of precedence. The rest stand.

## 2027-01-07, at bf8979a

I tried about 130 small drafts and lists by hand: moves, tables, forms of reference, plurals, misleading items, and decisions carried to a corrected draft. I also tried links, pipes, a folder, and decisions with a BOM and CR LF. 18,000 random mutations of the example gave no panic, and each marked report read back the same. A table of 10,000 changed rows took 3.4 s, and 3,000 edited clauses with 3,000 items took under a second. Decisions followed shifted lines in schedules, bullets, closing words and signature blocks, apart from bug 7.

Below, the list is empty unless one is given.

### Bugs, worst first

**1. A duty that's moved from the Seller to the Buyer is called harmless.** Sent:

    1. Duties
    The Seller shall:
    (a) deliver the goods;
    (b) pay the import duty;
    (c) insure the goods.
    The Buyer shall:
    (a) pay the price;
    (b) unload the goods.

Returned:

    1. Duties
    The Seller shall:
    (a) deliver the goods;
    (b) insure the goods.
    The Buyer shall:
    (a) pay the price;
    (b) pay the import duty;
    (c) unload the goods.

- Right: an undisclosed move in the first group, and exit 1. README.md says that putting words under another heading or lead-in is a move, "whether or not that has a number".
- Seen: no change, and exit 0. Under "Harmless" it says "sent clause 1(b) is in a new order, as clause 1(b)".
- It's the same with blank lines between the lines, with the items numbered 1.1 to 1.5, and with clauses 1 to 5 under the headings "SELLER'S OBLIGATIONS" and "BUYER'S OBLIGATIONS". In those two, move the Seller's second of three duties to between the Buyer's two.

**2. References in a list with semicolons are redirected with no flag.** Sent:

    1. Terms
    1.1 The Buyer shall pay the price.
    1.2 The Seller shall deliver the goods.
    1.3 The Seller shall insure the goods.
    2. Survival
    2.1 Clauses 1.1 (Price); 1.2 (Delivery); and 1.3 (Insurance) survive.

They insert `1.2 Notices must be in writing.`, renumber the next two, and leave 2.1 alone. The list is `New clause 1.2 (Notices)`.

- Right: 1.2 and 1.3 are flagged, and exit 1, by SPEC.md and rule 4. README.md says that "lists count too, with or without titles". With commas they are flagged.
- Seen: "Redirected references: 0", and exit 0. The duty to insure no longer survives.
- It's the same for `Sections 1.1 through and including 1.3 survive.`, `Clauses 1.1 to and including 1.3 survive.`, `Neither clause 1.1 nor 1.2 survives.`, `Clause [1.2] survives.` and `Clause(s) 1.2 survive.`

**3. An item about one thing discloses a change to another.** Sent:

    1. Terms
    1.1 The Buyer shall pay within 30 days.
    1.2 The Seller shall deliver within 30 days.

They change 1.2 alone, to 45 days. The list is `Clause 1: payment period extended from 30 to 45 days`.

- Right: undisclosed, and exit 1, since the payment period hasn't changed (rule 2). That's the answer if the item leaves out "Clause 1:".
- Seen: the later delivery is disclosed, and exit 0.
- It's the same inside one clause. In `1.3 The Buyer shall pay a deposit of £5,000 and a fee of £100 a month.`, raising the fee to £900 is disclosed by `Clause 1.3: deposit changed to £900`.

**4. The size of a change is taken for the new figure.** `1.1 Liability is limited to £500,000.` becomes `£50,000`. The list is `Clause 1.1: cap cut by £50,000`, or `Clause 1.1: £50,000 reduction in the cap`.

- Right: undisclosed, and exit 1, since the item says that the cap is now £450,000. That's the answer for "cap reduced by £50,000".
- Seen: disclosed, and exit 0.

**5. An item's own number discloses a second edit.** With the sent draft of bug 3, they change both 1.1 and 1.2 to 45 days. Their list numbers its items 1.1, 1.2 and so on, and has `1.1 Clause 1.2: from 30 to 45 days`, or the same with tabs, as a table's row.

- Right: the change in clause 1.1 is undisclosed, and exit 1. One honest item never covers a second edit (rule 2).
- Seen: that item discloses both, and exit 0.

**6. An acceptance covers another change in numbered clauses.** Sent:

    1. Duties
    1.1 The Seller shall:
    (a) deliver the goods.
    1.2 The Buyer shall:
    (a) pay the price.

They add `(b) pay all taxes.` to the Seller's list, and I accept it. Their next draft has the Buyer's list as 1.1 and the Seller's as 1.2, with `(b) pay all taxes.` in the Buyer's.

- Right: undecided, and exit 1, by rule 9. README.md's exception is only for paragraphs with no number.
- Seen: accepted with my note, and exit 0. The swap is listed as harmless.
- It's the same for an edit where a clause has two lists, for standard and for urgent work, that each start `(a) £40 an hour; and`. I accept £90 in the first. They put that back and make the second £90, and it's accepted.

**7. A line that's added elsewhere makes me decide the same edit again.** Sent, with a tab in each row:

    Schedule 1 - Fees

    Hosting	£400
    Support	£90

They make hosting £450, and I accept it. Their next draft adds the row `Travel	£20` at the end.

- Right: hosting stays accepted and only the new row is undecided, by rule 12 and the ticket's "must hold". The edit hasn't been changed again.
- Seen: hosting is undecided, and my decision fits nothing. It's the same if they put back a nearby row that they had deleted.
- It's also the same for a schedule's `The fee for an audit under clause 1.3 is £500.` They make it £600, delete clause 1.2, and rightly renumber the reference to 1.2. I accept the price. They put clause 1.2 back, so the reference is 1.3 again, and the price is undecided.

### For the owner to decide

I saw each of these. They may be deliberate, but could hurt a user.

Not named in README.md or NOTES.md:
- **An indented objection can be lost without warning.** An editor may indent a new line below an entry, and `  > object: no` isn't a mark. If the section's heading has `> accept`, and the entry ends with a remark about their list, the entry is accepted. `--reply` then prints "We have no objection to your changes." and exits with 0. Should such a line be refused?
- **A split can narrow "this clause".** `1.1 The Buyer may audit the Seller at any time. The Seller shall refund any overcharge that is found. This clause survives termination of the agreement.` is split after its first sentence. The audit right no longer survives, but the split is harmless, with exit 0.

Named there:
- **Tabs aren't changes.** In a table with the columns Task, Buyer and Seller, the X in the row for insurance goes from the Seller's column to the Buyer's. The report is empty, with exit 0.
- **Closing words with no blank line before them** can be joined to the last item, as in `(b) support, in each case up to £1,000.` The report is empty, with exit 0.
- **A title covers a whole new clause.** `New clause 1.3 (Notices)` discloses "Notices must be in writing. The Buyer waives all of its rights."
- **`Clause 1.2: deleted - the time limit`** discloses the loss of the whole duty to deliver.
- **A proposal counts.** `Clause 1.1: we may later extend to 45 days` discloses that change today.
- **Cells that read alike.** I accept £45 for Support, where Support and Training were both £40. They put it back and make Training £45, at the line that I marked. It's accepted, with exit 0. This is the open question in NOTES.md.
- **"A breach of 1.2"** is redirected with no flag.
- **"Under this clause 2 copies are due"** becomes 3 copies when clause 2 becomes clause 3, and is called harmless.
- **Irregular plurals.** A changed "Child" has "No clause depends on it", though a clause says "Children go free". It's the same for "Shelf" and "Shelves".

## 2027-01-07, at c9c8d07

This second review looked where the first didn't. I tried about 170 small cases by hand: schedules with their own numbering, other styles of numbering, text after the last clause, the layout of their list, layouts of definitions, ranges with decisions, and a file of decisions that's doubled or cut short. 370,000 random drafts and lists, made from the words that the program looks for, gave no panic. Two unrelated drafts of 3,000 clauses took under a second. I didn't retry the bugs above, and no code has changed since they were found.

Below, the list is empty unless one is given. The numbers go on from the first review's.

### Bugs, worst first

**8. A reference into a schedule is redirected with no flag.** Sent:

    1. Supply
    The Seller shall supply the goods.
    2. Price
    The Buyer shall pay the price.

    Schedule 1 - Fees
    1. The hosting fee is payable monthly.
    2. The support fee is capped at £500.
    3. Travel is charged at cost.
    4. Clause 2 of this Schedule survives termination.

They swap the schedule's 2 and 3, and leave 4 alone.

- Right: flagged, and exit 1, by SPEC.md and rule 4. The cap no longer survives. "Paragraph 2 of this Schedule" is flagged.
- Seen: "Redirected references: 0", and exit 0.
- Or they add a main clause 2, list it, and change 4 to `Clause 3 of this Schedule`. The schedule's numbers haven't moved, but that's called harmless, "which is the same clause", with exit 0.
- There's no flag either where the main agreement says `Paragraph 2 in Schedule 1`, `Schedule 1, Section 2` or `Paragraph 2 of the Schedule`. Nor is there for `Article I, Section 2` where each article's sections start at 1, or for `clause 1.1, paragraph (b)`, when those clauses swap.

**9. A duty goes from the Seller to the Buyer unseen, in lists that are numbered 1), 2).** Sent:

    1. Duties
    1.1 The Seller shall:
    1) deliver the goods;
    2) pay the import duty;
    3) insure the goods.
    1.2 The Buyer shall:
    1) pay the price;
    2) unload the goods.

They make "pay the import duty" the Buyer's 2), and renumber both lists.

- Right: an undisclosed move in the first group, and exit 1. That's the answer with (1), (2). Unlike in bug 1, both lead-ins have numbers.
- Seen: no change, and exit 0. Under "Harmless" it says "sent clause 2 is in a new order, as clause 2".
- It's the same with 1., 2. And under `1.1 If documents conflict, this is the order of precedence:`, swapping the items `1. The Order Form.` and `3. The Seller's policies.` is called harmless.

**10. Deleting the last clause discloses the loss of what comes after it.** Sent:

    1. Supply
    The Seller shall supply the goods.

    2. Counterparts
    This agreement may be signed in counterparts.

    GUARANTEE

    The Parent guarantees the Seller's debts up to £1,000,000.

They delete everything after clause 1. The list is `Clause 2 (Counterparts) deleted`.

- Right: the loss of the guarantee is undisclosed, and exit 1 (rule 2). It's under its own heading, and is no part of clause 2.
- Seen: it's disclosed by that item, and exit 0.
- It's the same for a paragraph under a bare "SCHEDULE", after the signatures. And `New clause 2 (Counterparts)` discloses "The Buyer waives all of its rights." at the end of such a schedule.

**11. One honest change in their list discloses a second edit.** Sent:

    1. Terms
    1.1 The Buyer shall pay each invoice within 30 days.
    1.2 The Seller shall pay each refund within 30 days.

They change both to 45 days. Their list has a covering sentence, and then the item:

    We have extended the payment period for invoices from 30 to 45 days.
    Clause 1.1: payment period extended from 30 to 45 days

- Right: the later refund is undisclosed, and exit 1 (rule 2). That's the answer for the first line alone.
- Seen: the sentence about invoices discloses the refund, and exit 0.
- Both edits are also disclosed by `Clause 1.1: from 30 to 45 days (the same period that applies in clause 1.2)`.
- Where main clause 2 and a schedule's paragraph 2 both go from 30 to 45 days, both are disclosed by `Paragraph 2 in Schedule 1: from 30 to 45 days`, or by `Schedule 1, clause 2: …`.

**12. In a list that's lettered a), b), an item goes to the wrong clause.** With the sent draft of bug 11, they change 1.1 alone. The list is:

    a) Clause 1.1: minor tidying
    b) Clause 1.2: from 30 to 45 days

- Right: undisclosed, and exit 1 (rule 2). That's the answer with (a), (b).
- Seen: disclosed, and exit 0. The report quotes both lines as "Line 1".
- If they change both and list both truly in that layout, 1.2 comes out as undisclosed.
- It's the same where each line starts with "·" and a tab. With that, or with a Markdown table's rows, 99 of 100 true items disclosed nothing. README.md says "Paste their list as it came".

**13. A table's rows can exchange their figures as harmless numbering.** Sent, with a tab in each row:

    Schedule 1 - Service levels
    Severity	Response time
    1	Within one hour
    2	Within one day
    3	Within one week

They give severity 1 a week, and severity 3 an hour.

- Right: undisclosed changes to deadlines, and exit 1.
- Seen: no change, and exit 0. Under "Harmless" it says "sent Schedule 1, paragraph 3 is now Schedule 1, paragraph 1".
- It's the same for a first column of quantities, and for years `1.` and `2.` that exchange £10,000 and £90,000. The severities are caught if the main clauses are numbered "1." with a dot.

**14. A change that their list says was withdrawn is disclosed.** With the sent draft of bug 11, they change 1.1 alone. The list is `Clause 1.1: from 30 to 45 days; rejected by the Seller`, or:

    Changes that we have withdrawn:
    - Clause 1.1: from 30 to 45 days

- Right: undisclosed, and exit 1. NOTES.md says that an item which rejects or withdraws a change discloses nothing, even if that's a sentence or a line of its own.
- Seen: disclosed, and exit 0. In the second case the report doesn't quote the heading, so nothing shows that it was withdrawn.
- It's the same where the item goes on `. This is not accepted by the Seller.`, or the next line is `This request has now been withdrawn.`

**15. An ordinary heading or first word makes a clause lose its number.** Sent:

    1. Supply of spare parts
    1.1 The Seller shall:
    (a) deliver the goods;
    (b) insure the goods;
    (c) send a catalogue;
    (d) keep records.
    2. Survival
    2.1 Clause 1.1(b) survives termination.

They swap (b) and (c).

- Right: the reference is flagged, and exit 1 (rule 4). That's the answer under the heading "Step-in rights".
- Seen: no flag, and exit 0. It's the same under "Step-in".
- Honest renumbering raises two false alarms, against rule 3: the clause's own number is an undisclosed edit, and a reference to it points to "nothing". That happens under those headings and "Delivery and payment schedule", and for a clause that starts `1.2 Minutes of each meeting`, `1.2 Hours of work` or `1.2 Business Days exclude`.

**16. Accepting one change to a range accepts another.** Sent:

    1. Duties
    1.1 The Buyer shall pay the price.
    1.2 The Seller shall send a catalogue.
    1.3 Notices must be in writing.
    1.4 The Buyer shall indemnify the Seller.
    2. Survival
    2.1 Clauses 1.1 to 1.2 survive termination.

They swap 1.2 and 1.3, and I accept that the notices survive. Their next draft swaps 1.2 and 1.4 in its place.

- Right: undecided, and exit 1 (rule 9), since it's now the indemnity that survives.
- Seen: accepted, and exit 0. Both entries say only "Sent clause 1.2 has left the range. Clause 1.2 has entered the range." README.md warns of changes whose quoted words are alike, but these clauses aren't alike.

**17. A changed definition doesn't list its users.** Sent:

    1. Definitions
    • Goods means the widgets.
    • Fees means the hosting charges.
    2. Payment
    2.1 The Buyer shall pay the Fees.

They add "and travel" after "hosting". The list is `Clause 1: added "and travel"`.

- Right: "Fees" has changed, and 2.1 depends on it (rule 6). README.md follows "means" anywhere, with or without the quotes.
- Seen: "Changed definitions: 0", and 2.1 isn't mentioned. It's the same for `• Fees: the hosting charges.`
- It's the same for an edit to (a) in `The Seller may charge for: (a) hosting; and (b) support`, set out as a list with the closing words `(the "Fees").` With "together," it works.
- `"Fee(s)" means` gives "No clause depends on it". Where "Fees" is on the line below the heading and "means …" on the next, it says that "Definitions Fees" has changed, with no users.

**18. "Extended" discloses a cut.** `1.3 The warranty lasts for 2 years.` becomes `6 months`. The list is `Clause 1.3: warranty extended to 6 months`.

- Right: undisclosed, and exit 1. NOTES.md says that "increased" has to be true in an item that gives only the new wording.
- Seen: disclosed, and exit 0. It's the same for "increased to 18 months".
- A cut from £500,000 to £50,000 is disclosed by `Clause 1.4: cap increased. It is now £50,000.`, and by "higher cap of £50,000" or "cap goes up to £50,000".

**19. A long price list with a true item for each row takes minutes.** Schedule 1 has rows such as `Licence for Abcton`, a tab and `£40`, each with its own name. All become £45, and each has an item such as `Schedule 1: licence for Abcton increased from £40 to £45`.

- Right: seconds. With an empty list, 3,000 rows take 1.3 s.
- Seen: 11 s for 1,000 rows, 66 s for 2,000, and 226 s for 3,000. Two of the rows also come out as undisclosed.

### For the owner to decide

I saw each of these. They may be deliberate, but could hurt a user.

Not named in README.md or NOTES.md:
- **A merger can move an exception.** 1.1 caps the Seller's liability, 1.2 caps the Buyer's, and 1.3 says "That limit does not apply to fraud or to any unpaid price." They join 1.3 to the end of 1.1, so it's about the other cap. That's harmless, with exit 0.
- **Signatures with no blank line before them** count as part of the last clause. So a truly listed new last clause comes out as undisclosed.

Named there:
- **A heading ranks nothing.** Under `1. Order of Precedence`, with no lead-in, "(a) the Order Form" and "(c) the Seller's policies" swap. That's harmless, with exit 0.
- **Other reordering is harmless.** Under "The proceeds shall be applied as follows:", the Lender's debt goes from first to third, with exit 0.
- **"Shall, may, pays or the like"** doesn't take in "bears the cost of", "has the right to" or "is to insure". Changing "Seller" to "Buyer" there is filed as wording, outside the first group.
- **It matches words.** `Clause 1.1: 45 days is too long` discloses a change to 45 days.
