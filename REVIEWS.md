# Reviews

## 2027-01-07, at bf8979a

I tried about 130 small drafts and lists by hand: moves, tables, forms of reference, plurals, misleading items, and decisions carried to a corrected draft. I also tried links, pipes, a folder, and decisions with a BOM and CR LF. 18,000 random mutations of the example gave no panic, and each marked report read back the same. A table of 10,000 changed rows took 3.4 s, and 3,000 edited clauses with 3,000 items took under a second. Decisions followed shifted lines in schedules, bullets, closing words and signature blocks, apart from bug 7.

Below, the list is empty unless one is given.

### Bugs, worst first

**1. A duty that's moved from the Seller to the Buyer is called harmless.** Sent:

    1. Duties
    The Seller shall:
    (a) deliver the goods;
    (b) pay the import duty;
    (c) insure the goods.
    The Buyer shall:
    (a) pay the price;
    (b) unload the goods.

Returned:

    1. Duties
    The Seller shall:
    (a) deliver the goods;
    (b) insure the goods.
    The Buyer shall:
    (a) pay the price;
    (b) pay the import duty;
    (c) unload the goods.

- Right: an undisclosed move in the first group, and exit 1. README.md says that putting words under another heading or lead-in is a move, "whether or not that has a number".
- Seen: no change, and exit 0. Under "Harmless" it says "sent clause 1(b) is in a new order, as clause 1(b)".
- It's the same with blank lines between the lines, with the items numbered 1.1 to 1.5, and with clauses 1 to 5 under the headings "SELLER'S OBLIGATIONS" and "BUYER'S OBLIGATIONS". In those two, move the Seller's second of three duties to between the Buyer's two.

**2. References in a list with semicolons are redirected with no flag.** Sent:

    1. Terms
    1.1 The Buyer shall pay the price.
    1.2 The Seller shall deliver the goods.
    1.3 The Seller shall insure the goods.
    2. Survival
    2.1 Clauses 1.1 (Price); 1.2 (Delivery); and 1.3 (Insurance) survive.

They insert `1.2 Notices must be in writing.`, renumber the next two, and leave 2.1 alone. The list is `New clause 1.2 (Notices)`.

- Right: 1.2 and 1.3 are flagged, and exit 1, by SPEC.md and rule 4. README.md says that "lists count too, with or without titles". With commas they are flagged.
- Seen: "Redirected references: 0", and exit 0. The duty to insure no longer survives.
- It's the same for `Sections 1.1 through and including 1.3 survive.`, `Clauses 1.1 to and including 1.3 survive.`, `Neither clause 1.1 nor 1.2 survives.`, `Clause [1.2] survives.` and `Clause(s) 1.2 survive.`

**3. An item about one thing discloses a change to another.** Sent:

    1. Terms
    1.1 The Buyer shall pay within 30 days.
    1.2 The Seller shall deliver within 30 days.

They change 1.2 alone, to 45 days. The list is `Clause 1: payment period extended from 30 to 45 days`.

- Right: undisclosed, and exit 1, since the payment period hasn't changed (rule 2). That's the answer if the item leaves out "Clause 1:".
- Seen: the later delivery is disclosed, and exit 0.
- It's the same inside one clause. In `1.3 The Buyer shall pay a deposit of £5,000 and a fee of £100 a month.`, raising the fee to £900 is disclosed by `Clause 1.3: deposit changed to £900`.

**4. The size of a change is taken for the new figure.** `1.1 Liability is limited to £500,000.` becomes `£50,000`. The list is `Clause 1.1: cap cut by £50,000`, or `Clause 1.1: £50,000 reduction in the cap`.

- Right: undisclosed, and exit 1, since the item says that the cap is now £450,000. That's the answer for "cap reduced by £50,000".
- Seen: disclosed, and exit 0.

**5. An item's own number discloses a second edit.** With the sent draft of bug 3, they change both 1.1 and 1.2 to 45 days. Their list numbers its items 1.1, 1.2 and so on, and has `1.1 Clause 1.2: from 30 to 45 days`, or the same with tabs, as a table's row.

- Right: the change in clause 1.1 is undisclosed, and exit 1. One honest item never covers a second edit (rule 2).
- Seen: that item discloses both, and exit 0.

**6. An acceptance covers another change in numbered clauses.** Sent:

    1. Duties
    1.1 The Seller shall:
    (a) deliver the goods.
    1.2 The Buyer shall:
    (a) pay the price.

They add `(b) pay all taxes.` to the Seller's list, and I accept it. Their next draft has the Buyer's list as 1.1 and the Seller's as 1.2, with `(b) pay all taxes.` in the Buyer's.

- Right: undecided, and exit 1, by rule 9. README.md's exception is only for paragraphs with no number.
- Seen: accepted with my note, and exit 0. The swap is listed as harmless.
- It's the same for an edit where a clause has two lists, for standard and for urgent work, that each start `(a) £40 an hour; and`. I accept £90 in the first. They put that back and make the second £90, and it's accepted.

**7. A line that's added elsewhere makes me decide the same edit again.** Sent, with a tab in each row:

    Schedule 1 - Fees

    Hosting	£400
    Support	£90

They make hosting £450, and I accept it. Their next draft adds the row `Travel	£20` at the end.

- Right: hosting stays accepted and only the new row is undecided, by rule 12 and the ticket's "must hold". The edit hasn't been changed again.
- Seen: hosting is undecided, and my decision fits nothing. It's the same if they put back a nearby row that they had deleted.
- It's also the same for a schedule's `The fee for an audit under clause 1.3 is £500.` They make it £600, delete clause 1.2, and rightly renumber the reference to 1.2. I accept the price. They put clause 1.2 back, so the reference is 1.3 again, and the price is undecided.

### For the owner to decide

I saw each of these. They may be deliberate, but could hurt a user.

Not named in README.md or NOTES.md:
- **An indented objection can be lost without warning.** An editor may indent a new line below an entry, and `  > object: no` isn't a mark. If the section's heading has `> accept`, and the entry ends with a remark about their list, the entry is accepted. `--reply` then prints "We have no objection to your changes." and exits with 0. Should such a line be refused?
- **A split can narrow "this clause".** `1.1 The Buyer may audit the Seller at any time. The Seller shall refund any overcharge that is found. This clause survives termination of the agreement.` is split after its first sentence. The audit right no longer survives, but the split is harmless, with exit 0.

Named there:
- **Tabs aren't changes.** In a table with the columns Task, Buyer and Seller, the X in the row for insurance goes from the Seller's column to the Buyer's. The report is empty, with exit 0.
- **Closing words with no blank line before them** can be joined to the last item, as in `(b) support, in each case up to £1,000.` The report is empty, with exit 0.
- **A title covers a whole new clause.** `New clause 1.3 (Notices)` discloses "Notices must be in writing. The Buyer waives all of its rights."
- **`Clause 1.2: deleted - the time limit`** discloses the loss of the whole duty to deliver.
- **A proposal counts.** `Clause 1.1: we may later extend to 45 days` discloses that change today.
- **Cells that read alike.** I accept £45 for Support, where Support and Training were both £40. They put it back and make Training £45, at the line that I marked. It's accepted, with exit 0. This is the open question in NOTES.md.
- **"A breach of 1.2"** is redirected with no flag.
- **"Under this clause 2 copies are due"** becomes 3 copies when clause 2 becomes clause 3, and is called harmless.
- **Irregular plurals.** A changed "Child" has "No clause depends on it", though a clause says "Children go free". It's the same for "Shelf" and "Shelves".
