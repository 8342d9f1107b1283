# Reviews

Of the bugs below, 2, 4, 5, 8, 10 and 11 are still open, and so is the default list that `apply` leaves
out in 3. The rest are fixed, within the limits that README.md gives.

## 2027-01-08, of acc966d

Tried on a real disk, as root, with example/outline.txt: names that resemble tenants', apartments'
and buildings', hints across buildings, links, access lists, names that aren't UTF-8, an outline that's
piped or kept in a building, and changes between a run and its `undo`. Also 300 buildings with 3,000
answers, a merge of 20,000 files and folders 400 deep, each of which took under 9 s. In 150 runs with
kills sent at random to `apply` and `undo`, the next `undo` always restored the buildings. About 38,000
drawn buildings, half with drawn answers, were checked for lost files and an exact `undo`, and the
other half also against their plans and a second run. Only bug 5 came of that. Not tried: other
users, and a disk that ignores case.

### Bugs, worst first
Each input is the files of one building. There are no answers, and every command reports success.

**1. An apartment with two letters is moved to another number.**
- Input: `Apt 5-LL/Lease/a.pdf` and `Units/Unit 5LL/Lease/b.pdf`. Run `apply`.
- Right: it goes to Unit 5LL, or waits. SPEC.md says that nothing moves from one apartment number to
  another, and README.md that two letters are asked about if there's another sort of that number.
- Seen: `move    Apt 5-LL -> Units/Unit 5`, unasked, and the LL is gone from the path. "Apt 5 LL"
  does the same. So does "Apt 12-PH", which becomes Unit 12 while "Apt 12-A" and "Apt 12-B" beside it
  become 12A and 12B. Even `Units/Unit 4-AB` is renamed `Units/Unit 4`.

**2. Several apartments' leases are filed under an apartment that doesn't exist.**
- Input: `Units/100 series/101 Lease/a.pdf`, `Units/100 series/102 Lease/a.pdf` and
  `Units/Unit 102/Photos/a.jpg`. Run `apply`.
- Right: "100 series" is asked about. NOTES.md says that of a bare number that may hold other
  apartments, and rule 2 keeps 102's lease out of Unit 100.
- Seen: `move    Units/100 series/102 Lease -> Units/Unit 100/Lease/102 Lease`, and the same for 101.
  Unit 102 gets an empty Lease, and the next `plan` calls the building in shape. A plain `Units/100`
  does the same.

**3. `undo` opens a private folder to its whole group, if it had an access list.**
- Input: `Finances/pay.xlsx` and `Finances/Bills/a.pdf`. Finances has the group staff, and is shared
  with just one colleague: `user::rwx user:1234:rwx group::--- mask::rwx other::---`, which is what
  `chmod 700` and `setfacl -m u:1234:rwx` give. Run `apply`, and then `undo`.
- Right: Finances returns with its list, or the files are held. NOTES.md's rules 9 and 11 promise no
  more open place, and exactly the old permissions. README.md does say that access lists aren't looked
  at for holds, but here the program itself removes one.
- Seen: `apply` gives Financials the list. `undo` removes Financials, and puts both files in a Finances
  that has mode 770 and no list. That lets all of staff in, and drops the colleague's entry, with no
  warning. A default access list on Finances is lost sooner, by `apply`, though NOTES.md says that a
  replaced folder keeps its permissions.

**4. A tenant's name lifts the hold on another building's folder.**
- Input: `Apt 17 Tower East (Smith)/Lease/a.pdf`, in Oak. Tower East is a building too. Run `apply`.
- Right: "it may be another building's", as the program says of "Apt 18 Tower East" and
  "Apt 19 (Smith) Tower East". NOTES.md says that a name that may mean a building is held.
- Seen: `move    Apt 17 Tower East (Smith) -> Units/Unit 17`. The lease now passes for that of Oak's
  apartment 17, and its path no longer says Tower East. "Apt 19 Bldg AA (Smith)" is planned alike.

**5. A second run moves what the first said would stay.** This one is rare and does little harm.
- Input: `Pics/Financials/Lease/a.pdf` and `Pics/Financials/Lease/Apt 101 lease/b.pdf`. Run `apply`
  twice.
- Right: the second run changes nothing, as README.md says. None of NOTES.md's exceptions applies.
- Seen: the first prints `leave   Pics/Financials/Lease`. The second moves Pics again, and takes a.pdf
  to `Photos/Financials/Lease`.

### For the owner to decide
Each of these was seen, may be deliberate, and could hurt a user.

Named in README.md or NOTES.md:
- **Two apartments are merged if an unlisted word tells them apart.** That goes well beyond Loft and
  Cottage: "Apt 3 Bsmt" with "Apt 3", "Apt 12 bis" with "Apt 12", "Apt 5 First Flr" with
  "Apt 5 Second Flr", and "Apt 7 (Maple House)" with "Apt 7 (Cedar House)". The leases end as lease.pdf
  and "lease (2).pdf". A hint does the same to Cottage/Apt 3. Should such a merge always be asked about?
- Any note passes for a tenant. "Apt 104 water damage/Photos" becomes that apartment's plain Photos,
  and "Units/750 sqft/Photos" makes a Unit 750.
- A move carries along what would be held elsewhere. `Leases/Apt 4/Apt 5` ends in
  `Units/Unit 4/Lease/Apt 5`, and `Finances/Bills/Building B` goes with Bills, with no line about either.
- An answer reaches other tenants, give or take typos. After "in Insurance" for an "Apt 1 (Martin)" that
  held one claim, another building's "Apt 7 (Marvin)" went into Insurance, with its Lease.
- A merge can open files with no hold. Policies, whose access list shuts out its group, was merged into
  an Insurance at 770. One at 711 was merged into one at 755, where anyone can list its files.
- If a building is renamed, `undo` lists its files as gone and exits with 0. Renaming it back then
  gives "Nothing to undo".
- Every visible folder is a building, so lost+found at the top of a drive gets all the sections.
- A relative link in a folder that moves deeper breaks, with no warning.

Not named there:
- reshape-answers.jsonl was created with mode 644, and has paths from inside private folders, such as
  "Oak/Repairs/Eviction of Smith" with Repairs at 700. The run's record has mode 600.
- A real word that's near a synonym is merged unasked, and loses its name. `Police/report.pdf` became
  `Insurance/report (2).pdf`. The plan sends Litter to Correspondence, and "Bill's stuff" to Invoices.
- An answer that's deleted from the file while `apply` waits at a question returns with the next answer.
- If OUTLINE is a link inside BUILDINGS to a file outside, it's refused, with advice to edit package.stet.

## 2027-01-08, a second review, of bcd2ddd

The code is the same, so bugs 1 to 5 stand and the numbers go on from there. Tried, as root: answers
that bear on each other, more ways to write numbers and dates, other outlines (numbered, with years,
with no apartments, not in English), documents that are folders, odd names, times and command lines, and
an edited answers file. Also Ctrl-C, kills and disk errors followed by a second `apply`, and one building
of 1,000 apartments, whose 10,000 moves took under 4 s in memory.

20,000 drawn buildings, on seven outlines, each had up to three runs and then their undos, many with
private folders, answers or edits in between. No file was lost or opened to more people, nothing
panicked, and `undo --plan` always agreed with `undo`. About 360 still had moves to make after a run.
All but two of those had answers, and only eleven were looked at. Not tried: other users, and a disk
that ignores case.

### Bugs, worst first
Each input is the files of the building Oak, with example/outline.txt, unless it says otherwise. Every
`apply` that runs to its end reports success.

**6. An apartment whose number repeats is merged into another apartment.**
- Input: `Apt 2_1/Lease/lease.pdf`, `Apt 2_2/Lease/lease.pdf` and `Units/Unit 2/Lease/lease.pdf`. Run
  `apply`.
- Right: "Apt 2_2" is held, as "Apt 2_1" is. SPEC.md says that nothing moves from one apartment number
  to another, and README.md calls it proved that a name with a second number is marked as unclear.
- Seen: `move    Apt 2_2 -> Units/Unit 2`, unasked. Its lease is now Unit 2's "lease (2).pdf".
  "Apt 2 - 2" goes to Unit 2 even beside a Unit 2-2, and "Apt 4–4", with an en dash, to Unit 4.

**7. The answer about a folder is dropped, and the folder goes somewhere else.** There are three ways.
- Inputs:
  - (a) `101 pics/a.jpg` and `Lease 101/a.pdf`. Run `apply`, and answer `in Insurance` and then `1`.
  - (b) `Vendors/a.pdf` in Elm and `Vendors/a.xlsx` in Oak. Run `apply`, and answer `Insurance` for Elm's
    and `k` for Oak's. Add `Vendors/b.pdf` to Oak, and run `apply --no-questions`.
  - (c) `Repairs/101/a.pdf`. Run `apply`, and answer `Units/Unit 101`.
- Right: "101 pics" goes into Insurance, Oak's Vendors stays, and 101 becomes Unit 101. NOTES.md says
  that an answer is remembered (rule 7), and that the answer about a folder itself comes before any hint.
- Seen:
  - (a) `move    101 pics -> Units/Unit 101/Photos`, with no word about the answer. `k` is overruled too.
    If the second question is skipped, the first answer is followed.
  - (b) Oak's Vendors is merged into Insurance, and the line says "as answered".
  - (c) The same question comes again, with the menu numbered differently. If it's skipped, 101 stays.

**8. After Ctrl-C, the next `apply` locks an apartment's files away from their manager.**
- Input: `Apt 4/Lease/a.pdf` and `Apt 4/Pics/a.jpg`, in folders at 775 that belong to 1234:50. Stop `apply`
  just after it makes Unit 4, as `strace -f -e inject=fchown:signal=KILL reshape apply …` does. Run
  `apply` again. Ctrl-C at a random moment did it in 5 of 59 tries, with 24 such apartments at 755.
- Right: Unit 4 ends with Apt 4's mode, owner and group, or the run says that it doesn't. NOTES.md says
  that a folder that's replaced by a new section keeps its permissions.
- Seen: the second run puts both files in a Unit 4 that's root's, at 700, with no warning. `plan` then
  calls the building in shape. `undo` holds both files, as "moving it would open it to more people".

**9. Dates become apartments.** There are two ways.
- Inputs:
  - (a) `7/Lease/a.pdf` in Elm. In Oak, `2019/5/Photos/roof.jpg`, `Q1/Photos/a.jpg`,
    `05-2019/Photos/a.jpg` and `Units/Unit 5/Lease/a.pdf`. Run `apply`, and answer `1`, for Elm's Unit 7.
  - (b) `Leases/12-31-23/a.pdf`, `Leases/01152019/a.pdf` and `Units/6-15-23 walkthrough/Photos/a.jpg`.
    Run `apply`, with no answers.
- Right: they're asked about. NOTES.md says that a date, Q1, or a 1 to 12 right under a year is never an
  apartment unless someone says so, and nobody said so of any date. TICKET.md rules out dates too.
- Seen:
  - (a) May's photos are filed under the real apartment 5, by
    `move    2019/5/Photos -> Units/Unit 5/Photos/2019  (the standard name)`. Oak also gets a Unit Q1 and
    a Unit 05-2019. It works in reverse too: answering `Financials/Reports` for Elm's `Q1/a.pdf` sends
    Oak's folder 5, with its Lease and Photos, to `Financials/Reports/5`.
  - (b) They become Unit 12-31-23, Unit 01152019 and Unit 6-15-23, and "walkthrough" is dropped.
    Leases/12-31-2023 is asked about.

**10. An apartment's photos lose their number if they hold a dated folder.**
- Input: `Apt 2/Lease/a.pdf`, `1 Lease/a.pdf` and `2 Photos/05-2019/a.jpg`. Run `apply --no-questions`.
- Right: "2 Photos" is asked about as a tie, as it is with 2019 in place of 05-2019. NOTES.md says that
  even in a numbered list, "2 Photos" keeps its number if the building has an apartment 2.
- Seen: `move    2 Photos -> Photos`. The file is `Photos/05-2019/a.jpg`, with nothing left of the 2.

**11. Outside the Latin alphabet, a different word passes for a typo.** It needs such an outline.
- Input: the outline `계약서` (contracts), and `계산서/a.pdf` (invoices). Or the outline `Вода` (water), and
  `Года/a.pdf` (years). Run `apply`.
- Right: they're asked about. src/spelling.stet says that a short word, or one with another first
  letter, is no typo, as with "rent" and "rest".
- Seen: `move    계산서 -> 계약서` with spelling 80, and `move    Года -> Вода` with 90, both unasked.

### For the owner to decide
Each of these was seen, may be deliberate, and could hurt a user.

Named in NOTES.md:
- **A tie can move in the next run, though nobody chose.** With "1 Bills", "1 Reports" and "2 Photos",
  `plan` lists "2 Photos" as a tie. `apply` neither moves it nor lists it as waiting, and a second `apply`
  makes it Photos. NOTES.md allows that for a spoiled list, but SPEC.md makes no exception.
- Leases filed by initial become apartments. `Leases/B/Baker/lease.pdf` goes unasked into the real
  Unit B's Lease, and `Leases/S/Smith` makes a Unit S. Units/2BR and Leases/W-9 make units too.
- If the outline has a section called "2 Photos", `Apartments/2 Photos` is moved into it unasked, though
  there's an Apt 2 and `Apartments/1 Photos` is asked about.
- **A merge mixes two documents that are folders.** Of two called 2024.numbers, in Budgets and
  Financials/Budgets, one is left, with Index.zip and "Index (2).zip" in it. No line names it. `undo`
  parts them again.

Not named there:
- Sections that are made from nothing belong to whoever runs `apply`, with their umask. In a building
  that was all 2775 and a manager's, Units, Insurance and the rest were root's at 2755, which lets the
  manager add nothing to them.
- Skipping a folder doesn't keep it in place. After Enter for 2019/Reports, the answer about
  2020/Reports moved both.
- "Apartment 2024 photos" makes a Unit 2024, and "Suite 1" is merged with Unit 1, both unasked.
- A saved web page's Invoice_files becomes Financials/Invoices, and Invoice.html stays behind.
- A comment at the end of an outline's line becomes part of the name, so `apply` creates
  "Photos  # one for each building". Indenting with no-break spaces makes a top-level section whose name
  starts with them, and Financials/Invoices is moved there.
