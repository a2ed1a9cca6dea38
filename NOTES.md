# Notes

## Rules that must always hold
Where the program falls short of a rule today, that's said beside it. The [known limits](README.md#known-limits) have the cases.

1. Every word that they added or removed is in my report, as disclosed or as undisclosed. *Known limit: a figure that's read as a clause's number can pass as renumbering.*
2. An edit is only called disclosed by an item that describes it, in that clause. One honest item never covers a second edit beside it. *Known limit: an item can cover too much, in several ways.*
3. A reference that was renumbered, and still points to the same clause, raises no alarm. *Known limit: it does if it could be a figure, or has several readings.*
4. A reference that reads the same, and now points elsewhere, is always flagged, whatever their list says and whatever the heading above its clause says. A range is a reference, and points to every clause in it. *Known limit: only the forms below are followed, and some lists only in part.*
5. An amount is never passed off as a renumbered reference. But a number with a dot that's listed after a reference with a dot is a reference, unless a known unit follows it. *Known limit: an amount can pass where its wording is just that of a common reference.*
6. When a definition changes, I'm shown every clause that depends on it, even through other definitions and references, in any layout that's given below. *Known limit: a few cases of those layouts are missed, and so are most irregular plurals.*
7. Undisclosed changes to amounts, deadlines and obligations come before everything else, unless I've accepted them. *Known limit: some wordings of a duty aren't recognized.*
8. Words that go under another heading or lead-in, and closing words that join or leave an item, are never called harmless. *Known limit: some headings aren't recognized, and closing words need a blank line before them.*
9. A decision never covers a change or a paragraph other than the one I marked, and nothing that the other side writes can count as a mark. *Known limit: a decision can reach another entry that reads alike, such as a redirected reference or a new paragraph that takes its place at the same line.*
10. Deciding hides nothing: every change, redirected reference and dependent clause is still in the report.
11. The reply has every objection that fits, and never a note on something I accepted. There's no reply while anything is undecided. *Known limit: an indented objection isn't a mark, and can be lost.*
12. Lines that they add or remove elsewhere in their draft don't make me decide the same edit twice, unless that would break rule 9. *Known limit: they do if they change the words that its entry quotes.*

Where these leave a choice, raise the alarm. A false alarm costs a minute, and a false all-clear may cost the deal.

## Other rules

### Reading a draft
- A Word or PDF file is refused, with advice on how to save it as text. A draft with no text in it is refused too.
- Spacing, tabs, line breaks other than the blank line before closing words, Markdown's `#` and `**`, soft hyphens, and the style of quotes and dashes aren't changes. *Known limit: a blank line below a heading can be one.* Capitals and punctuation are changes, and so is respelling a figure. The point of ".5" and the minus of "-5" are part of the amount, and not punctuation.
- Page numbers, running headers and a table of contents are compared like any other text.
- A clause's number isn't one of its words. But a number that's out of order counts as a word. So does one after a gap, unless the next number follows on from it, or it skips fewer than ten and comes after a whole sentence or a heading.
- A line may end like a wrapped sentence and still be a heading, as "Spare parts" and "Step-in" are. The next number in order is then a clause's if two of these hold: it's straight under that line's clause; its line starts with a capital or ends in a colon; the line above reads as a heading, or the number after it bears it out. A heading has a capital, and no colon, no verb such as "shall" or "is", and no "of" or the like at its end. The number isn't a clause's if the one after it is the same or earlier.
- A number before a unit with a capital, as in "1.2 Hours of work", is a clause's if it's in order and comes after a whole sentence or a heading, or if the number after it bears it out. A line with nothing but figures and units needs the sentence or a numbered heading. A number with no dot has to be borne out, so "2 Business Days" is a figure.
- A number in brackets that starts a line is a figure, and no item's mark, if it follows a number in words or has a known unit after it. With only one of those, it's a mark if it's in sequence with the items beside it, unless it repeats the number before it in mid-sentence.
- A line such as "Schedule 1 (Fees)" is a heading, unless it goes on from the line above or is in a list. "Condition 4" and "Art. 4" can head a clause, and can name one in their list.

### Moves
- Splitting or merging clauses in place is no edit, apart from a list's closing words.
- A heading or lead-in with no number is any line or last sentence that ends in a colon, any line of up to eight words that starts with a capital and has no full stop, a sentence of its own with "following" or "follows", or whatever comes before a list that starts again. One with a full stop has to be a paragraph of its own, in capitals or Title Case. It's over the numbered clause or item after it, and over the rest of that list, up to the next one.
- It's surely one if it's the sentence before a list that starts again at (a), or if it comes after a whole sentence and straight before the list's next number, and ends in a colon or is a short title. A title that isn't a paragraph of its own has to be in capitals or Title Case. A sure one is no part of the clause before it, and adding or deleting it moves the clauses under it. Any other only counts for a clause or paragraph that passes it. A table's cells don't, where a figure comes after them, unless they're in capitals.
- A paragraph with no number is a heading or a table's cell if it ends in a colon, or has up to eight words and no full stop. It's a move when a paragraph passes one of those, or when cells change order, even by whole rows. *Known limit: rows that start with a number may be read as clauses.*
- A list's items are lettered or bulleted, or numbered under a lead-in. Its closing words are a paragraph with no number, after its last item and a blank line. They may have a capital, and go on through further paragraphs up to a heading. It's a move if they join an item, are split off one, get a letter of their own, or are passed by an item. Running a whole list into one paragraph isn't one.
- A list is ranked if its lead-in has "order" in lower case, or "priority", "precedence" or "respectively", in either draft, or if its closing words have "respectively". Closing words after a list that ends an outer list rank both. The lead-in may end in a full stop if the items are lettered or bulleted. A heading ranks nothing. *Known limit: items that start again at "1." or "1)" inside a clause aren't ranked.*

### What's at stake
- Any change of words in a sentence with "shall", "may", "pays" or the like is a change to an obligation, unless it touches an amount or a deadline. A sentence is followed for 1,000 words each way, and doesn't end at "Ltd." or "e.g."
- A move is at least a change to an obligation if it's in a ranked list, is of closing words, or passes a heading or lead-in with no number. That last doesn't go for a bullet's move.

### The items of their list
- A line starts an item if it has a bullet, a letter or numeral such as "(a)", "a)" or "iv.", or any one letter or symbol before a tab. Inside an open quotation or bracket, "a)" and "a." only do so if a clause is cited next.
- A row of a Markdown table reads as "first cell: second - third". A first cell that's a letter is left out, and so is a whole number if another cell opens with a clause. The row above the rule is a header, unless it has a figure or a quotation.
- An item that denies, rejects or withdraws a change discloses nothing, even if "Not accepted" is a sentence or a line of its own. Nor does one that says a figure "remains" or is "as before". *Known limit: a longer refusal, or one in a heading, is missed.*

### Which clause an item is about
- An item may use either draft's numbers, or those of a clause above. A deleted clause goes by its sent number, and a new one by its returned number.
- An item's words apply to the first clause that it cites, to those listed with it, and to those after "in", "also" or "change to". They don't apply to one that's cited for comparison, as in "to match clause 2", "as in clause 2" or "see clause 2", or to the rest of a clause that's cited along with a part of it. *Known limit: some comparisons with "in" are taken for a second change.*
- But if the sentence, or the part between commas, that describes a change cites a clause of its own, the change is in that clause and not in one that was mentioned earlier. So "Further to our call on clause 1.1, we have changed clause 1.2 from 30 to 45 days" discloses nothing in 1.1. "But", "we" and a colon start a part too. After "In clause 1.1,", the other clause has to be what's "changed" or "deleted".
- An item that opens with a label such as "Clause 1.1:" is about that clause, until a sentence opens with a clause of its own, as in "Clause 1.1: agreed. Clause 1.2: from 30 to 45 days". "We have changed clause 1.2" doesn't. A semicolon ends a sentence too, and the clause may come after a word such as "In" or "New", or be in a label. A bare number with a dot that opens a sentence is a clause, unless a known unit follows it.
- A paragraph that's cited after its schedule is in that schedule, and takes over from neither a mention nor a label.

### What an item covers
- An item covers one edit in each clause that it names. If it names none it covers one edit, and if it has a subject, such as "payment period", only in a clause that mentions it. It covers as many as it says with "twice", "in three places" or "both instances", and any number with "throughout", "references to" or a range of clauses. "Throughout the Term" doesn't count, and "throughout" doesn't reach a change that's listed after it. *Known limit: a sentence that repeats an item can cover a second edit.*
- `Deleted "x" and inserted "y"` covers one replacement, or a deletion and an insertion, but not all three.
- An item that gives only the new wording covers no more old words than it replaces, unless it quotes the words on both sides. If it says "increased" or "reduced", or gives an old figure in passing, that has to be true. So does `before "x"` or `after "x"`. *Known limit: the direction isn't checked across units, or in other wordings.*
- "Forty-five (45)", "45" and "45th" are one figure in a list, as are "1.5m" and "1,500,000".
- Articles and punctuation inside a described edit needn't be given. But a capital A in mid-sentence isn't an article, as in "Class A" and "100 A Shares", and a clause's item that goes on from a lead-in starts in mid-sentence. A word that gains or loses its capital has to be given as it's now written, unless it starts a sentence.
- A change of punctuation alone has to be quoted, or called that by an item that names the clause. "Comma added" covers one added comma.
- "Deleted", "added", "moved" and "split" have to be said of the clause or sentence itself, so "the fee in clause 7 is deleted" doesn't cover the loss of clause 7. *Known limit: "Clause 7: deleted - the fee" does.*
- Brackets straight after a clause or a sentence hold its title, whatever their case, unless they cite a clause. The title of what's deleted has to share a word with it or with a heading above it, so "Deleted clause 7 (not needed)" raises an alarm. "New clause 5 (Notices)" covers any new clause 5 that mentions a notice, apart from its figures.
- If an item quotes a new clause, the quotation has to be complete. If it gives one of its figures with a currency, a percentage or a unit of time, that has to be the right one.
- An item for a move has to say "moved" and give both ends, by number or in words, the right way round. It doesn't cover a move the other way. The clause's own number, a definition's term or "closing words" is one end, so "Closing words moved into clause 1(c)" will do. "Up", "down" and a heading that's above both places aren't ends. An end in words needs a word that its heading or lead-in has and the other's hasn't. A definition's move doesn't cover that of one item out of it.
- In a ranked list, "moved" is enough, and when two neighbors swap, either may be named.

### Which references are followed
- A number is followed after clause, section, paragraph (or their sub- forms), cl., sec., para., §, Article, Art., Condition, Part, Schedule, Exhibit, Annex, Appendix or Attachment. Plurals and lists count too, with or without titles. *Known limit: a list with semicolons or "nor" is only read in part.*
- So is a number with a dot before "above" or "below", or after "under", "see", "subject to", "pursuant to", "in accordance with" or "set out in". So is the preceding, previous, following or next clause, section or paragraph.
- So is a range, such as "clauses 1.1 to 1.3", "Section 1.1 through Section 1.3", "Schedules 1-3" or "Exhibits A-C". But a schedule or the like may have a hyphen with no spaces in its number, as "Schedule 1-3" and "Exhibits 1-2 and 1-3" do, and Exhibit A-1 isn't Exhibit A.
- So is an item that's lettered inside a paragraph. It's known by its first words, or by as many as tell it from its neighbors, and a reference to it is flagged if those change.
- So is a number inside a schedule, part, article or clause that's cited with it: "paragraph 2 of Schedule 1", "paragraph 2 in Schedule 1", "Schedule 1, Section 2", "Article I, Section 2", "clause 1.1, paragraph (b)", "clause 2 of this Schedule" and "paragraph 2 of the Schedule".
- In a schedule, "paragraph 2" and "Condition 2" mean the schedule's own and "clause 2" the main agreement's, where they have one. "Of this Schedule" and "of this Part" keep any number inside that. "The Schedule" stands for every schedule, even one that's headed by the bare word. If the draft has none, a change to the number is an edit.
- "Schedule 1, Section 2" and "clause 2 in Schedule 1" mean the one inside, if there is one. They also mean what the clause would alone, where the words could be a list ("Schedule 1, clause 2 and clause 3"), or the comma could end an opening phrase ("Subject to Schedule 1, clause 2 applies"), or a clause or section that's "in" something doesn't start its phrase. "Clause 1 to clause 3" may be a range or two references. Each of these is flagged if any reading changes, and renumbering it is an edit unless all stay the same.
- "Section 5 of the Companies Act" and "Art. 28 GDPR" aren't references. "Section 5 of the Lease" may be, so it's flagged if our section 5 moves, and renumbering it is an edit.

### A reference or a figure
- "£1.2 above", "1.2 above base rate", "under 1.2 tonnes" and "in good condition 2 days later" are figures.
- Wording that could be either is flagged if it's redirected, and a change to its number is an edit. "1.2 above the Buyer may …" has the shape of "1.2 above the Bank rate", unless words such as "a breach of" settle the matter.
- The same goes for a number that could count the next word, whatever that is, as in "clause 4 and 5 copies", "under this clause 5 copies" and "under 1.2 hectares". It's only a sure reference if punctuation or a common word such as "shall", "the" or "applies" comes next. A bare "under 1.2" or "at 1.2 above" also needs a word such as "due", "rights" or "described" before it. *Known limit: "this clause 2 copies" is a sure reference in clause 2 itself.*
- The known units of rule 5 are those of time and money, "per", and common measures such as tonnes and miles. So the 1.2 of "clause 1.1 and 1.2 days" is a figure, and that of "clause 1.1 or 1.2 limits" or "clause 1.1 and 1.2 hectares" is a reference.

### When a reference is redirected
- A reference is also redirected if its clause was deleted, lost a piece in a split or gained one in a merger, or now shares its number.
- A reference is followed into an edit, where its clause was rewritten around it or it was carried to another clause with the words beside it. So if "clauses 2 and 3" is moved within its clause and honestly becomes "clauses 3 and 4", the 3 reads the same and is flagged. If a clause is deleted and a new one cites the same number in other words, that's a new reference, and isn't flagged.
- A range covers the numbered clauses under its clauses too, and a piece of one that's split off or merged in. If it reads the same and covers other clauses, it's flagged with those that left and entered. If no clause has the number at one end, it covers those that there are.
- A change to a range's numbers is an edit if a clause that's in both drafts left or entered it, if it keeps none of its clauses, or if no clause had the number. An end that reads the same and points elsewhere is then flagged as well. So a range may be stretched over a new clause: if they add 1.4 and change "clauses 1.1 to 1.3" to "1.1 to 1.4", the new number is harmless. The new clause still has to be disclosed, and the clause with the range is listed among those whose meaning may have shifted.

### Definitions
- These define a term anywhere: `"Goods" means …` (or "shall mean", "has the meaning" and the like, with or without the quotes), `"Affiliate" of a party means …`, `"Goods": …`, and `… (the "Goods")` if the term has a capital. Under a heading or lead-in that announces definitions, so does `Goods: …`. In a table that was pasted as text, a tab does what a colon does. *Known limit: a term with no quotes is missed after a bullet, and so are a few other layouts.*
- A term with no quotes is in capitalized words, and may also have a number, "of", "and", "for" or "&", as in `Phase 1`.
- A term is followed into its plural and its possessive. That includes -is to -es, as in "Analyses", and -ex or -ix to -ices, as in "Indices". Two words with the same plural, such as "Base" and "Basis", count as one term.
- A definition has changed if it's new, gone or edited, or has a redirected reference. For a term that's defined in passing, any edit to that clause counts.
- A clause depends on the terms that it uses, the clauses that it refers to, the lead-in that it continues, and whatever those depend on. If several clauses define one term, each that has the term depends on it.
- A shift in meaning that follows from disclosed changes is reported, but doesn't change the exit code.

### Marks
- The file of decisions may be empty. A mark may be in capitals or not. `undecided` takes no note and is the same as no mark, so a heading's mark goes to that entry too, with its note.
- There may be blank lines between an entry and its mark, but not between a heading and its mark. An unknown mark, a second decision, a mark inside an entry or anywhere else, and a note that runs on to another line are refused with exit code 2, and the line is named.
- Decisions that fit nothing aren't read back, but a wrong mark among them is still refused, as is one below their heading.

### Fitting a decision
- Two entries read the same apart from spacing, line breaks, the style of quotes and dashes, and the remark about their list. But words that are run together don't read the same as words that are apart. What looks like a remark is compared like the rest if it's on a line that's laid out as a quotation, since their draft could say it.
- An edited clause may have a new number, if it's the same sent clause. An edited paragraph with no number may have a new line, and the clause above it a new number, if it's the same sent paragraph. A section that they add or remove just above it may put it under another heading, so the heading may differ too if either entry says that the paragraph was sent under another number. An edit to a reference's number keeps its decision when a paragraph that the reference points to, or pointed to, is at another line. The report and the reply give today's line.
- If the words that an edit's entry quotes are in several paragraphs with no number, under one sent clause or schedule or before clause 1, the report and the reply give the sent line too: "Schedule 1 at line 16, sent as Schedule 1 at line 12". The decision follows that sent paragraph and fits no other, and an entry with no sent line fits none of them. Each has to be quoted in the same way, down to any "…", so a cell of "£40" isn't like "Support costs £40".
- I decide again on an edit that's been changed again, and on a new paragraph, a new clause, a move or a redirected reference that has another line or number. I also decide again on all the new paragraphs or redirected references that read alike, if any of them has come, gone or changed its line.
- Entries that read alike are matched in order, but only if there are as many as before. Accepting one, or their list disclosing one, moves it to another section and loses that order. It's worked out again from the entries around them, taking a disclosed one for the first. *Known limit: two that are side by side may still exchange decisions.* Where the order that's found disagrees with the file, or they have several numbers and those have changed, they have to be decided again.
