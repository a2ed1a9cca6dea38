# Notes

## Open questions
- **Which file formats?** SPEC.md names none. The drafts and the list are read as UTF-8 plain text, in English. A Word or PDF file is refused, with advice on how to save it as text.
- **How much must the list say?** Naming a clause doesn't disclose what was done to it. An item has to give the words or figures that changed, so a loose paraphrase comes out as undisclosed. A false alarm costs a minute, and a false all-clear may cost the deal.
- **Is a move an edit?** Renumbering, reordering and splitting in place aren't. Moving words under another heading or lead-in is, since "is liable for" and "is not liable for" can introduce the same words.

## Rules that must always hold
1. Every word that they added or removed is in my report, as disclosed or as undisclosed.
2. An edit is only called disclosed if their list describes it. One honest item never covers a second edit beside it.
3. A reference that was renumbered, and still points to the same clause, raises no alarm.
4. A reference that reads the same, and now points elsewhere, is always flagged, whatever their list says.
5. When a definition changes, I'm shown every clause that depends on it, even through other definitions and references.
6. Undisclosed changes to amounts, deadlines and obligations come before everything else.
