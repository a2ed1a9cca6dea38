#!/bin/sh
# Runs the built program on five large inputs. The first is a long contract, with decisions and a
# reply. Each of the others has many of one thing, and a time limit that it would miss if the time
# grew with the square of their number.
set -eu

# 1. A contract of 5,000 clauses, or some 300 pages. A new first clause renumbers all the others,
# every tenth has a new deadline, and the list gives half of those.
awk 'BEGIN {
  print "1. Notices\n1.1 Notices go by post." > "returned"
  print "New clause 1." > "list"
  for (section = 1; section <= 500; section++) {
    print section ". Lot" section > "sent"
    print section + 1 ". Lot" section > "returned"
    for (clause = 1; clause <= 10; clause++) {
      text = "The Supplier shall deliver batch" section "x" clause " to the Customer in good order" \
        " and at its own cost, subject to clause %d.1, within %d days of a written request.\n"
      cited = section % 500 + 1
      days = clause == 10 ? 45 : 30
      printf "%d.%d " text, section, clause, cited, 30 > "sent"
      printf "%d.%d " text, section + 1, clause, cited + 1, days > "returned"
    }
    if (section % 2 == 0) print "Clause " section + 1 ".10: from 30 to 45 days." > "list"
  }
}'

code=0
"$PROGRAM" sent returned list > out || code=$?
test "$code" = 1
head -n 4 out > summary
diff - summary <<END
Undisclosed changes:   250 (250 to amounts, deadlines or obligations)
Redirected references: 0
Changed definitions:   0
Disclosed changes:     252
END

# Object to what's undisclosed and accept the rest. The report that gives can be used in turn.
awk '{ print } /^== UNDISCLOSED/ { print "> object: No." } /^== Disclosed/ { print "> accept" }' out > marked
"$PROGRAM" sent returned list --decisions marked > decided || test $? = 1
"$PROGRAM" sent returned list --decisions decided --reply > reply
test "$(grep -c '^  No\.$' reply)" = 250

# 2. A draft of 40,000 paragraphs with no numbers.
awk 'BEGIN { for (at = 1; at <= 40000; at++) print "The Supplier shall deliver batch" at ".\n" }' > plain
: > empty
timeout 20 "$PROGRAM" plain plain empty > out

# 3. Decisions on 20,000 redirected references that read alike.
awk 'BEGIN {
  print "1. We deliver pumps.\n2. You pay." > "sent"
  print "1. Notices go by post.\n2. We deliver pumps.\n3. You pay." > "returned"
  for (at = 1; at <= 20000; at++) {
    print "See clause 1." > "sent"
    print "See clause 1." > "returned"
  }
}'
"$PROGRAM" sent returned empty --decisions empty > out || test $? = 1
sed 's/^> undecided$/> accept/' out > marked
timeout 20 "$PROGRAM" sent returned empty --decisions marked > out
test "$(grep -c '^> accept$' out)" = 20001

# 4. Decisions on a schedule of 10,000 edited paragraphs that's pushed down. Half read alike.
awk 'BEGIN {
  print "Schedule 1" > "sent"
  print "Schedule 1" > "returned"
  for (at = 1; at <= 10000; at++) {
    text = "\nLot" at (at % 2 == 0 ? "" : " comes with all the usual parts and papers and") " costs £%d.\n"
    printf text, 40 > "sent"
    printf text, 42 > "returned"
  }
}'
"$PROGRAM" sent returned empty --decisions empty > out || test $? = 1
sed 's/^> undecided$/> accept/' out > marked
{ printf '\n\n'; cat returned; } > lower
timeout 20 "$PROGRAM" sent lower empty --decisions marked > out
test "$(grep -c '^> accept$' out)" = 10000

# 5. 10,000 lists whose lead-ins have no number, each with a reference into a schedule.
awk 'BEGIN {
  print "1. Duties"
  for (at = 1; at <= 10000; at++) {
    print "Party" at " shall:\n(a) pack lot" at ";\n(b) obey Schedule 1, Section 1."
  }
  print "Schedule 1\n1. Crates are sealed."
}' > sent
sed -e '/^(a) pack lot1;$/d' -e 's/^(a) pack lot2;$/&\n(b) pack lot1;/' sent |
  awk 'NR == 3 { sub(/\(b\)/, "(a)") } NR == 7 { sub(/\(b\)/, "(c)") } { print }' > returned
printf '| Clause | Change |\n|---|---|\n| 1(a) | moved from the Party1 list to the Party2 list |\n' > list
timeout 20 "$PROGRAM" sent returned list > out
grep -q '^Disclosed changes:     1$' out
