Summary of changes

1. Clause 2.1 has been split in two.
2. Clause 2.3: time to correct faults extended from two to five Business Days.
3. New clause 3 (Publicity). Later clauses have been renumbered.
4. Clause 4.2: interest increased from 2% to 4%.
5. Clause 5: minor tidying.
6. Clause 6.1: notice period reduced from 90 to 75 days.
7. Schedule 1, paragraph 2: support rate is now £95.
