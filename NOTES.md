# Notes

## Rules that must always hold
1. Every word that they added or removed is in my report, as disclosed or as undisclosed.
2. An edit is only called disclosed by an item that describes it, in that clause. One honest item never covers a second edit beside it.
3. A reference that was renumbered, and still points to the same clause, raises no alarm.
4. A reference that reads the same, and now points elsewhere, is always flagged, whatever their list says. That holds whatever the heading above its clause says. A range is a reference, and points to every clause in it.
5. An amount is never passed off as a renumbered reference. But a number with a dot that's listed after a reference with a dot is a reference, unless a known unit follows it.
6. When a definition changes, I'm shown every clause that depends on it, even through other definitions and references, in any layout that README.md gives.
7. Undisclosed changes to amounts, deadlines and obligations come before everything else, unless I've accepted them.
8. Closing words never join or leave an item as harmless layout.
9. A decision never covers a change or a paragraph other than the one I marked, and nothing that the other side writes can count as a mark. One gap is accepted: a redirected reference or a new paragraph is known by its returned line alone, so one that reads alike and takes its place at that line gets its decision.
10. Deciding hides nothing: every change, redirected reference and dependent clause is still in the report.
11. The reply has every objection that fits, and never a note on something I accepted. There's no reply while anything is undecided.
12. Lines that they add or remove elsewhere in their draft don't make me decide the same edit twice, unless that would break rule 9.
13. Words that go under another heading or lead-in are never called harmless.

## Other rules
- Naming a clause doesn't disclose what was done to it. A false alarm costs a minute, and a false all-clear may cost the deal.
- A Word or PDF file is refused, with advice on how to save it as text.
- "New clause 5 (Notices)" covers any new clause 5 that mentions a notice, apart from its figures, and "half" and "a tenth" aren't figures. "Clause 3: deleted - the fee" covers all of clause 3, since it has the shape of "deleted - not needed".
- If an item quotes a new clause, the quotation has to be complete. If it gives one of its figures with a currency, a percentage or a unit of time, that has to be the right one.
- Renumbering and splitting in place aren't edits, apart from a list's closing words.
- A list's items are lettered or bulleted, or numbered under a lead-in. Its closing words may have a capital, and go on through further paragraphs up to a heading. It's also a move if they get a letter of their own, or if an item passes them. Running a whole list into one paragraph isn't one.
- A move of closing words is at least a change to an obligation. Its item has to say "moved", and give both ends. "Closing words" is one, so "Closing words moved into clause 1(c)" will do.
- A paragraph with no number is a heading or a table's cell if it ends in a colon, or has up to eight words and no full stop. It's a move when a paragraph passes one of those, or when cells change order, even by whole rows.
- A heading or lead-in with no number is over the numbered clause or item after it, and over the rest of that list, up to the next one. A move past it is at least a change to an obligation, apart from a bullet's.
- It's surely one if it's the sentence before a list that starts again at (a), or if it comes after a whole sentence and straight before the list's next number, and ends in a colon or is a short title. A title that isn't a paragraph of its own has to be in capitals or Title Case. A sure one is no part of the clause before it, and adding or deleting it moves the clauses under it.
- Any other line that starts with a capital and looks like a heading or lead-in only counts as one for a clause or paragraph that passes it. A table's cells don't, where a figure comes after them, unless they're in capitals.
- A list is ranked if its lead-in has "order", "priority", "precedence" or "respectively" in either draft, or its closing words have "respectively". Closing words after a list that ends an outer list rank both. The lead-in may end in a full stop if the items are lettered or bulleted. A heading ranks nothing. A move in a ranked list is at least a change to an obligation.
- Spacing, tabs, line breaks other than the blank line before closing words, Markdown's `#` and `**`, soft hyphens, and the style of quotes and dashes aren't changes. Capitals and punctuation are.
- A clause's number isn't one of its words, so a new number is listed as harmless. A number that's out of order counts as a word. So does one after a gap, unless the next number follows on from it, or it skips fewer than ten and comes after a whole sentence or a heading.
- A line may end like a wrapped sentence and still be a heading, as "Spare parts" and "Step-in" are. The next number in order is then a clause's if two of these hold: it's straight under that line's clause; its line starts with a capital or ends in a colon; the line above reads as a heading, or the number after it bears it out. A heading has a capital, and no colon, no verb such as "shall" or "is", and no "of" or the like at its end. The number isn't a clause's if the one after it is the same or earlier.
- A number before a unit with a capital, as in "1.2 Hours of work", is a clause's if it's in order and comes after a whole sentence or a heading, or if the number after it bears it out. A line with nothing but figures and units needs the sentence or a numbered heading. A number with no dot has to be borne out, so "2 Business Days" is a figure.
- A number in brackets that starts a line is a figure, and no item's mark, if it follows a number in words or has a known unit after it. With only one of those, it's a mark if it's in sequence with the items beside it, unless it repeats the number before it in mid-sentence.
- Page numbers, running headers and a table of contents are compared like any other text.
- A draft with no text in it is refused.
- A line of their list starts an item if it has a bullet, a letter or numeral such as "(a)", "a)" or "iv.", or any one letter or symbol before a tab. Inside an open quotation or bracket, "a)" and "a." only do so if a clause is cited next.
- A row of a Markdown table is an item, and reads as "first cell: second - third". A first cell that's a letter is left out, and so is a whole number if another cell opens with a clause. The row above the rule is a header, unless it has a figure or a quotation.
- An item may use either draft's numbers, or those of a clause above. A deleted clause goes by its sent number, and a new one by its returned number.
- An item that names no clause covers one edit, and if it has a subject, such as "payment period", only in a clause that mentions it.
- If the sentence, or the part between commas, that describes a change cites a clause of its own, the change is in that clause and not in one that was mentioned earlier. "But", "we" and a colon start a part too. That doesn't go for an item that opens with a label such as "Clause 1.1:", or for a paragraph that's cited after its schedule. After "In clause 1.1,", the other clause has to be what's "changed" or "deleted".
- A label gives way to a later sentence that opens with a clause of its own, as in "Clause 1.1: agreed. Clause 1.2: from 30 to 45 days". A semicolon ends a sentence too, and the clause may come after a word such as "In" or "New", or be in a label. It doesn't give way to "We have changed clause 1.2", or to a paragraph that's cited after its schedule. A bare number with a dot that opens a sentence is a clause, unless a known unit follows it.
- Otherwise an item's words apply to the first clause that it cites, to those listed with it, and to those after "in", "also" or "change to". They don't apply to one that's cited for comparison, as in "to match clause 2", "as in clause 2" or "see clause 2", or to the rest of a clause that's cited along with a part of it.
- An item covers one edit in each clause that it names. It covers as many as it says with "twice", "in three places" or "both instances", and any number with "throughout", "references to" or a range of clauses. "Throughout the Term" doesn't count, and "throughout" doesn't reach a change that's listed after it.
- `Deleted "x" and inserted "y"` covers one replacement, or a deletion and an insertion, but not all three.
- "Deleted", "added", "moved" and "split" have to be said of the clause or sentence itself, so "the fee in clause 7 is deleted" doesn't cover the loss of clause 7.
- In their list, brackets straight after a clause or a sentence hold its title, whatever their case, unless they cite a clause. The title of what's deleted has to share a word with it or with a heading above it, so "Deleted clause 7 (not needed)" raises an alarm.
- A move to another heading or lead-in is only disclosed by an item that gives both ends, by number or in words. The clause's own number, or a definition's term, is one end. "Up", "down" and a heading that's above both places aren't ends. An end in words needs a word that its heading or lead-in has and the other's hasn't. In a ranked list, "moved" is enough.
- A move's ends have to be the right way round, and it doesn't cover a move the other way. When two neighbors in a ranked list swap, either may be named. A definition's move doesn't cover that of one item out of it.
- An item that denies, rejects or withdraws a change discloses nothing, even if "Not accepted" is a sentence or a line of its own. Nor does one that says a figure "remains" or is "as before".
- An item that gives only the new wording covers no more old words than it replaces, unless it quotes the words on both sides. If it says "increased" or "reduced", or gives an old figure in passing, that has to be true. So does `before "x"` or `after "x"`.
- A word that gains or loses its capital inside a described edit has to be given as it's now written, unless it starts a sentence.
- Articles and punctuation inside a described edit needn't be given. A change of punctuation alone has to be quoted, or called that by an item that names the clause. "Comma added" covers one added comma.
- A capital A in mid-sentence isn't an article, as in "Class A" and "100 A Shares". An item that goes on from a lead-in starts in mid-sentence.
- The point of ".5" and the minus of "-5" are part of the amount, and not punctuation.
- "Forty-five (45)", "45" and "45th" are one figure in a list, as are "1.5m" and "1,500,000". Between the drafts, respelling a figure is an edit.
- A reference is also redirected if its clause was deleted, lost a piece in a split or gained one in a merger, or now shares its number. "The preceding clause" and "the next clause" are references.
- A range covers the numbered clauses under its clauses too, and a piece of one that's split off or merged in. If no clause has the number at one end, it covers those that there are, and a change to that number is an edit.
- A range may be stretched over a new clause. If they add 1.4 and change "clauses 1.1 to 1.3" to "1.1 to 1.4", the new number is harmless. The new clause still has to be disclosed, and the clause with the range is listed among those whose meaning may have shifted. A range that keeps none of its clauses is an edit.
- If "clauses 2 and 3" is moved within its clause and honestly becomes "clauses 3 and 4", the 3 reads the same and points elsewhere, so it's flagged. If a clause is deleted and a new one cites the same number in other words, that's a new reference, and isn't flagged.
- "1.2 above the Buyer may …" has the shape of "1.2 above the Bank rate". Unless the words around it settle the matter, as "a breach of" does, renumbering it comes out as an undisclosed amount.
- "Clause 1 to clause 3" may be a range or two references, so it's flagged if either reading changes.
- If a range's change of number is an edit, an end that reads the same and points elsewhere is flagged as well.
- "Section 5 of the Companies Act" isn't a reference. "Section 5 of the Lease" may be, so it's flagged if our section 5 moves, and renumbering it is an edit.
- "£1.2 above", "1.2 above base rate", "under 1.2 tonnes" and "in good condition 2 days later" are figures. "Art. 28 GDPR" isn't a reference.
- The known units are those of time and money, "per", and common measures such as tonnes and miles. So the 1.2 of "clause 1.1 and 1.2 days" is a figure, and that of "clause 1.1 and 1.2 hectares" is a reference.
- "Clause 4 and 5 copies" has the shape of "clause 4 and 5 bind", and "under 1.2 hectares" that of "under 1.2 notice is due". Such a number is only a sure reference if punctuation or a common word such as "shall", "the" or "applies" comes next, so some honest renumbering raises a false alarm. A bare "under 1.2" or "at 1.2 above" also needs a word such as "due", "rights" or "described" before it.
- An amount can pass where its wording is just that of a common reference: "under this clause 2 copies are due" in clause 2 itself, and "clause 1 or 2.1, whichever is more".
- "Schedules 1-3" and "Exhibits A-C" are ranges, but "Schedule 1-3" and "Exhibits 1-2 and 1-3" have hyphens in their numbers.
- A line such as "Schedule 1 (Fees)" is a heading, unless it goes on from the line above or is in a list.
- An item that's lettered inside a paragraph is known by its first words, or by as many as tell it from its neighbors. A reference to it is flagged if those change.
- "Condition 4" and "Art. 4" can head a clause, and can name one in their list.
- In a schedule, "paragraph 2" and "Condition 2" mean the schedule's own and "clause 2" the main agreement's, where they have one. "Of this Schedule" and "of this Part" keep any number inside that. "The Schedule" stands for every schedule, even one that's headed by the bare word. If the draft has none, a change to the number is an edit.
- "Schedule 1, Section 2" and "clause 2 in Schedule 1" mean the one inside, if there is one. They also mean what the clause would alone, where the words could be a list ("Schedule 1, clause 2 and clause 3"), or the comma could end an opening phrase ("Subject to Schedule 1, clause 2 applies"), or a clause or section that's "in" something doesn't start its phrase. It's flagged if either reading changes, and renumbering it is an edit unless both stay the same.
- A definition has changed if it's new, gone or edited, or has a redirected reference. For a term that's defined in passing, any edit to that clause counts.
- Two words with the same plural, such as "Base" and "Basis", count as one term.
- If several clauses define one term, each that has the term is listed as depending on it.
- A clause depends on the terms that it uses, the clauses that it refers to, the lead-in that it continues, and whatever those depend on.
- Any change of words in a sentence with "shall", "may", "pays" or the like is a change to an obligation, unless it touches an amount or a deadline. A sentence is followed for 1,000 words each way, and doesn't end at "Ltd." or "e.g."
- A shift in meaning that follows from disclosed changes is reported, but doesn't change the exit code.
- A decision fits the change or reference whose entry reads the same, apart from spacing, line breaks and the remark about their list. An edited clause may have a new number, if it's the same sent clause. An edited paragraph with no number may have a new line, and the clause above it a new number, if it's the same sent paragraph. A section that they add or remove just above it may put it under another heading, so the heading may differ too if either entry says that the paragraph was sent under another number. Entries that read alike are matched in order, but only if there are as many as before.
- A new paragraph, a new clause, a move or a redirected reference has to be decided again if it has another line or number. So do new paragraphs or redirected references that read alike, if any of them has come, gone or changed its line.
- An entry's words are in several paragraphs if each would be quoted in the same way, down to any "…". So a cell of "£40" isn't like "Support costs £40". The reply gives the sent line wherever the report does.
- An edit to a reference's number keeps its decision when a paragraph that the reference points to, or pointed to, is at another line.
- When a clause has the same redirected reference twice, or the same edit in the same words, a saved report only shows which is which by their order. Accepting one, or their list disclosing one, moves it to another section and loses that order. It's worked out again from the entries around them, taking a disclosed one for the first. Two that are side by side may still exchange decisions. Where the order that's found disagrees with the file, or they have several numbers and those have changed, they have to be decided again.
- The style of quotes and dashes makes no difference to a decision, but words that are run together don't read the same as words that are apart. What looks like a remark is compared like the rest if it's on a line that's laid out as a quotation, since their draft could say it.
- There may be blank lines between an entry and its mark, but not between a heading and its mark. A mark inside an entry is refused, and so is one whose note runs on to another line.
- A heading's mark also goes to an entry that's marked `undecided`, and its note goes with it.
- Decisions that fit nothing aren't read back, but a wrong mark among them is still refused, as is one below their heading.
